# hostrange

Expands compact patterns into hostnames, one per line, or folds those names back into patterns.

    $ hostrange 'web[01-05/2].[east,west]' '!web03.east'
    web01.east
    web01.west
    web03.west
    web05.east
    web05.west

Build it with `stet release -o out/hostrange`, and run it as

    hostrange [--limit N] [--exclude PATTERN]... [--short] [--fold [--steps]] [PATTERN...]

Put patterns in single quotes, to keep the shell away from `[` and `!`. If the arguments are only
exclusions, or there are none, patterns are read from standard input. Otherwise it's read only if
you ask for it with a dash:
- An argument that's exactly `-` stands for all of standard input. Its patterns take that
  argument's place in the order, and its exclusions apply to the whole run.
- `-x -` reads every word of standard input as an exclusion, with or without `!`.

Standard input serves one purpose in a run, so it's a mistake to name it twice, or to give `-x -`
when the patterns would be read from there. It can't be a terminal. There and in an argument,
whitespace separates patterns, and a word that starts with `#` begins a comment.

## Patterns

| Pattern | Names | |
|-|-|-|
| `[web,db]1` | web1 db1 | choices |
| `n[8-10,15]` | n8 n9 n10 n15 | a range is one kind of choice |
| `n[1-6/2]` | n1 n3 n5 | a step |
| `n[008-010]` | n008 n009 n010 | numbers are padded to the width of the first |
| `[db,web[1-2]]` | db web1 web2 | brackets nest |
| `db[,-old]` | db db-old | a choice may be empty |
| `n[1-5] !n[2-4]` | n1 n5 | an exclusion |

Only numbers make a range, so `[web2-web4]` and `[10.0.0.1-10.0.0.9]` are mistakes. Write `web[2-4]`
and `10.0.0.[1-9]`. That's caught only in a choice with no bracket inside it, where a dash joins two
names that differ in nothing but their final digits and their case. So `[rack01-03]`, `[sw1-fw2]`
and `[sw1[-]sw2]` are each one name, and so is `web2-web4` outside a bracket.

No name can start with a dash, since the next tool would take it for an option. A pattern or an
exclusion that stands for even one such name is a mistake, as `[,a]-b` is.

Names come in the order written, with the rightmost bracket changing fastest. One that comes up
again isn't printed again. `web007` and `web7` are different machines, while `WEB7` and `web7` are
the same one.

An exclusion, written `!PATTERN` or `-x PATTERN`, applies to every pattern in the run, wherever it
stands. It can be of any size, and doesn't count toward the limit. To exclude the hosts in a file,
run `hostrange 'web[1-99]' -x - < down.txt`.

`!` covers one word, and `-x` covers every word of the one argument that follows it. So
`'web[1-3]' -x 'web1 web2 db9'` prints only `web3`, while `'web[1-3]' '!web1 web2 db9'` prints
`web2`, `web3` and `db9`.

## Short names

`--short` (`-s`) prints each name without its first dot and all that follows.

    $ hostrange -s 'node[07-09].dc1.example.com' '!node08.dc1.example.com'
    node07
    node09

- An address, which is a name with only digits and dots, is printed whole. So is a name that starts
  with a dot.
- A short name is printed once, however many names share it. They all count toward the limit.
- You can exclude a name by its full name or by its short one, so `!node08` would do above too.
- An exclusion with a domain removes only that name. So `-s 'n1.[east,west]' '!n1.east'` still
  prints `n1`, for `n1.west`. To be sure that `n1` isn't printed, write `!n1`.
- With `--fold`, the short names are folded, so `-s -f 'n[1-2].east' 'n[3-4].west'` gives `n[1-4]`.

## Folding

`--fold` (`-f`) takes the names that the run would have printed, and prints patterns for them
instead, one per line. To fold a list, run `hostrange -f < failed.txt`.

    $ hostrange -f 'rack[1-4]-node[01-40]' '!rack[2,4]-node07'
    rack[1,3]-node[01-40]
    rack[2,4]-node[01-06,08-40]

Given back to the command, the lines print those same names, though perhaps in another order. The
form is fixed, so that you can compare one run with another. It isn't always the shortest possible.
- **Families.** A number is a whole run of digits, and names that differ only in their numbers are a
  family. Case counts here, so `WEB1 web2 web3` gives `WEB1` and `web[2-3]`. Only numbers fold, so
  `n1.east` and `n1.west` stay apart.
- **Lines.** A family starts with a line for each name. Lines that are alike except in the last
  number's place are merged, and then the same is done for each earlier place, once. Lines are alike
  in a place if they have exactly the same numbers there, padding included.
- **Brackets.** A place with one number has no bracket. Otherwise its numbers are ordered by how
  many digits they have, and then by value. The first unused one starts a range, which goes on while
  the next number up, padded to the first one's width, is there and unused. So 8, 9, 08, 09 and 10
  give `[8-10,08-09]`.
- **Steps.** There are none unless you add `--steps`, which is a mistake without `--fold`. Then
  three or more lone numbers in a row that one stepped range gives are written as that range,
  working from the left and making each as long as it can be. So `[1,3,5-6,10,20,30,40,45,50]`
  becomes `[1,3,5-6,10-40/10,45,50]`.
- **Order.** Families come in the order in which each would first have been printed. A family's
  lines are ordered by their first names, comparing the numbers from the left in the order above.

A million names fold in a few seconds. They're all kept in memory, at about 500 bytes for a short
one, and nothing is printed until they've been folded.

## The limit

The size is the number of names in all the patterns, before exclusions and repeats are taken out.
It's worked out before any name is made. If it's over `--limit` (`-l`), which is 1,000,000 unless
you set it, no names are printed.

    $ hostrange --limit 1000 'dc[1-4]-rack[1-400]-node[1-40]'
    hostrange: column 13: this bracket pushes the size over the limit of 1,000
      dc[1-4]-rack[1-400]-node[1-40]
                  ^^^^^^^
    The full size is 64,000 names, before exclusions. --limit sets the limit.

A size of more than 30 digits is shown as a lower bound. Counting stops at 10^1000, so the time that
a refusal takes grows about in step with the length of the patterns.

Read the patterns from left to right, counting the names so far. The bracket that's shown is the
innermost one that's open when the count passes the limit. If the earlier patterns have used up the
limit exactly, the whole of the next pattern is shown.

The exit code is 0 for success, 1 for a size over the limit, 2 for a mistake in a pattern or an
option or for unreadable input, and 101 if the output couldn't be written.

## Time and memory

A million names take a few seconds, even with wide exclusions, long lists in them, or hundreds of
thousands of them. Two kinds stay slow in a large run, if they have too many names to expand:
- **Many different steps at the same place in the name,** as in `n[1-99999999/501]`,
  `n[2-99999999/502]` and so on. Each 100 different steps add about a second for a million names.
  Any number of exclusions can share one step.
- **Many exclusions that overlap one another, each differently, in two or more places,** such as
  `rack[5-700]-node[30-90]` and `rack[200-950]-node[60-400]`, or the same with a list in each
  bracket. For a million names, 5,000 with two such ranges take about 5 s, 5,000 with three about
  15 s, and 200 with two lists of 300 numbers about 12 s. If the names come from a list in no order,
  it can take many minutes, so sort that list first.

Memory goes to three things:
- **Printed names** are remembered, at about 60 bytes for a short one, so a very high limit needs
  memory to match.
- **Patterns and exclusions** are all kept, even in a run that's refused. A plain name costs about
  250 bytes, so a list of a million takes about 300 MB in all. One with a range in it costs about
  1,000 bytes, and one with two about 2,000. A choice in a bracket costs about 200 bytes, or 600 in
  an exclusion. A wide range costs no more than a narrow one.
- **Finding excluded names quickly** takes up to about 200 MB more, for expanding the smaller
  exclusions. The second slow kind above can take as much again.

## What's proved, and what's tested

These are proved about the names that are printed:
- No name is printed that you excluded, by `!` or by `-x`. An exclusion on standard input counts if
  there's a `-` or a `-x -`, or the patterns come from there. Then nothing is printed until the
  input has ended.
- Without `--short`, every other name that your patterns stand for is printed, once and in the order
  above, and no other name is.
- With `--short`, the short forms of those names are printed instead, each once, except any that you
  excluded by its short name. Excluding a full name doesn't remove a short name that another shares.
- A short name is what comes before the first dot, spelled and padded the same. An address, or a
  name that starts with a dot, is never cut.
- No printed name starts with a dash, and no line is empty.
- If the number of names before exclusions and repeats is over the limit, by however much, no name
  is printed. Nor is any if the parser refuses a pattern or an exclusion.

With `--fold`, those rules apply to the names that the lines stand for, apart from their order, and
they hold because they're checked on every run. Before anything is printed, the command reads the
lines back. It's proved that this check passes only if each line is one valid pattern, and together
they stand for exactly the names that the run prints without `--fold`, each once and spelled the
same. If it failed, the command would crash with 101 and print no lines. That it never fails is only
tested.

These are proved about patterns and errors:
- A pattern that's accepted is read as the table above says. A range has the ends and the step that
  you wrote, and its numbers are padded to the width of the first. `[web2-web4]` is never read as a
  name, though other slips, such as `[web2-4]`, are.
- A pattern stands for the same names when it's an exclusion, with the same padding, whether it's
  expanded or not.
- Once the options are read, a run is refused only if it's over the limit, if the parser refuses a
  pattern or an exclusion, or if standard input has two purposes, is a terminal or can't be read. A
  refused run doesn't exit with 0.
- Over the limit, the size that's worked out is exact, up to 10^1000. The bracket that's blamed is
  the innermost one that's open when the count passes the limit, and it always has more than one
  name. A whole pattern is blamed only if the earlier ones used up the limit exactly.
- That error's column is the bracket's place in its pattern, plus the pattern's place in its line.
  Finding the pattern's place is only tested.

The proofs trust Stet's library to read the options and the lines of input, and to print. They say
nothing of time or memory, and don't rule out a crash or a run that never ends. Even such a run
prints no name that matches an exclusion, nothing after a mistake or over the limit, and, without
`--fold`, no name twice. The depth of nesting is checked at run time, and so are indexes and
arithmetic where the compiler can't see that they're safe.

These are only tested:
- That the parser accepts every valid pattern. It's compared with a model on every text of up to six
  of the characters `a1-[],`, on every choice of up to nine of `a1-`, and on generated patterns.
- That an error is printed, and its line number, underline and wording, the size that it shows, and
  its exact exit code.
- The options' names, the default limit, and that `--steps` needs `--fold`.
- The form and the order of folded lines. They're compared with a model that follows the rules
  above, and test/fold.sh folds a million names.
- Speed, and which exclusions are expanded. test/large.sh tries a million names, and patterns that
  are astronomically large. test/refusal.sh checks how a refusal's time grows with the pattern's
  length. test/exclusions.sh tries long lists of exclusions and wide ones, and
  test/exclusion_kinds.sh writes the same exclusions in 80 ways. test/short.sh shortens a million
  names.

The figures for memory, and the times of the slow kinds of exclusion, were measured by hand.

The whole command is also compared with a slow model, on generated patterns, exclusions, comments
and limits.
