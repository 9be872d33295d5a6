# hostrange

hostrange is a command for naming many machines at once. You give it a short pattern, and it prints
the hostnames that the pattern stands for, one per line. It can leave some of them out, and it can
fold a list of names back into patterns.

## Getting started

Build it with the Stet toolchain, and put it on your path:

    stet release -o out/hostrange
    export PATH="$PWD/out:$PATH"

This names every other web server in two data centers, except one:

    $ hostrange 'web[01-05/2].[east,west]' '!web03.east'
    web01.east
    web01.west
    web03.west
    web05.east
    web05.west

Put patterns in single quotes, to keep the shell away from `[` and `!`. `hostrange --help` lists the
options. The exit code is 0 for success, 1 for too many names, 2 for a mistake or unreadable input,
and 101 if the output couldn't be written.

## Patterns

| Pattern | Names | What it shows |
|-|-|-|
| `[web,db]1` | web1 db1 | A bracket holds choices. |
| `n[8-10,15]` | n8 n9 n10 n15 | A choice can be a range. |
| `n[1-6/2]` | n1 n3 n5 | A range can have a step. |
| `n[008-010]` | n008 n009 n010 | Numbers are padded to the width of the first. |
| `[db,web[1-2]]` | db web1 web2 | Brackets nest. |
| `db[,-old]` | db db-old | A choice can be empty. |

Names come in the order written, with the rightmost bracket changing fastest, and each is printed
once. `web007` and `web7` are different machines, while `WEB7` and `web7` are the same one.
Whitespace separates patterns, and a word that starts with `#` begins a comment.

Only numbers make a range, so write `web[2-4]`. `[web2-web4]` is a mistake, like any choice with no
inner bracket whose dash joins two names that differ only in their final digits and their case. But
`[rack01-03]`, `[sw1-fw2]` and a bare `web2-web4` are each one name.

No name can start with a dash, since the next tool would take it for an option. A pattern or an
exclusion that stands for even one such name is a mistake, as `[,a]-b` is.

### Leaving names out

An exclusion is written `!PATTERN` or `-x PATTERN`, and applies to every pattern in the run,
wherever it stands. `!` covers one word, and `-x` covers every word of the one argument after it. So
`'web[1-3]' -x 'web1 web2'` prints only `web3`, while `'web[1-3]' '!web1 web2'` prints `web2` too.

### Reading standard input

If the arguments are only exclusions, or there are none, the patterns are read from standard input.
Otherwise it's read only if you ask for it with a dash:

- An argument that's exactly `-` stands for all of standard input, in that place in the order.
- `-x -` takes every word of it as an exclusion, as in `hostrange 'web[1-99]' -x - < down.txt`.

Standard input can serve only one of these three purposes in a run, once, and can't be a terminal.

## The limit

Before it makes any name, hostrange works out how many all of the patterns stand for, counting
repeats and ignoring exclusions. If that's over `--limit` (`-l`), which is 1,000,000 unless you set
it, no names are printed. An exclusion can be of any size.

    $ hostrange --limit 1000 'dc[1-4]-rack[1-400]-node[1-40]'
    hostrange: column 13: this bracket pushes the size over the limit of 1,000
      dc[1-4]-rack[1-400]-node[1-40]
                  ^^^^^^^
    The full size is 64,000 names, before exclusions. --limit sets the limit.

Names are counted from left to right, and the error shows the innermost bracket that's open when the
count passes the limit. If earlier patterns used up the limit exactly, it shows the whole of the
next one. A size of more than 30 digits is shown as a lower bound, and counting stops at 10^1000.

## Short names

`--short` (`-s`) prints each name without its first dot and all that follows.

    $ hostrange -s 'node[07-09].dc1.example.com' '!node08.dc1.example.com'
    node07
    node09

- An address, which is a name with only digits and dots, is printed whole. So is a name that starts
  with a dot.
- A short name is printed once, however many names share it. They all count toward the limit.
- You can exclude a name by its full name or by its short one, so `!node08` would do above too.
- An exclusion with a domain removes only that name. So `-s 'n1.[east,west]' '!n1.east'` still
  prints `n1`, for `n1.west`.

## Folding

`--fold` (`-f`) prints patterns in place of the names, or of the short names if you add `--short`.
To fold a list, run `hostrange -f < failed.txt`.

    $ hostrange -f 'rack[1-4]-node[01-40]' '!rack[2,4]-node07'
    rack[1,3]-node[01-40]
    rack[2,4]-node[01-06,08-40]

Given back to the command, the lines are ordinary patterns for the same names, perhaps in another
order. They aren't always the shortest possible, but their form is fixed, so you can compare runs:

1. Names that differ only in their numbers, which are whole runs of digits, are a family. Case
   counts here, so `WEB1 web2 web3` gives `WEB1` and `web[2-3]`.
2. A family starts with a line for each name. Lines that are exactly alike except in the last
   number's place are merged, and then the same is done for each earlier place, once.
3. A place with one number has no bracket. Otherwise its numbers are ordered by how many digits they
   have, and then by value. The first unused one starts a range, which goes on while the next number
   up, padded to the same width, is there and unused. So 8, 9, 08, 09 and 10 give `[8-10,08-09]`.
4. With `--steps`, which needs `--fold`, three or more lone numbers in a row become a stepped range
   if one gives them. Each is made as long as it can be, from the left, so
   `[1,3,5-6,10,20,30,40,45,50]` becomes `[1,3,5-6,10-40/10,45,50]`.
5. Families come in the order in which each would first have been printed. A family's lines are
   ordered by their first names, comparing the numbers from the left as in rule 3.

## Time and memory

A million names take a few seconds, even if they're folded, or there are wide exclusions or hundreds
of thousands of them. Two kinds of exclusion stay slow if they have too many names to expand:

- Many different steps at one place in the name are slow, as in `n[1-99999999/501]`,
  `n[2-99999999/502]` and so on. Each 100 different steps add about a second for a million names.
- Many exclusions that overlap, each differently, in two or more places are slow, such as
  `rack[5-700]-node[30-90]` and `rack[200-950]-node[60-400]`. For a million names, 5,000 with two or
  three such ranges take 5 to 15 s, and 200 with two lists of 300 numbers about 12 s. If the names
  come from a list in no order, it can take many minutes, so sort that list first.

All patterns and exclusions are kept in memory, even in a run that's refused, so a list of a million
plain names takes about 300 MB. A wide range costs no more than a narrow one.

| What's kept | About how much it takes |
|-|-|
| A printed name | 60 bytes, or 500 with `--fold`, which prints nothing until it has them all |
| A pattern or an exclusion | 250 bytes for a plain name, 1,000 with one range and 2,000 with two |
| A choice in a bracket | 200 bytes, or 600 in an exclusion |
| The names of the smaller exclusions | Up to 200 MB, and the second slow kind can double that |

## What's proved, and what's only tested

Stet's prover has checked these for every input:

- No name is printed that you excluded, by `!` or by `-x`. If standard input is read, nothing is
  printed until it has ended.
- Every other name that your patterns stand for is printed, once and in order, and nothing else is.
  With `--short`, their short names are printed in the same way, by the rules above.
- No printed name starts with a dash, and no line is empty.
- Nothing is printed if the patterns are over the limit, or the parser refuses a pattern or an
  exclusion. Once the options are read, the only other reason to refuse a run is that standard input
  has two purposes, is a terminal or can't be read. A refused run doesn't exit with 0.
- A pattern that's accepted is read as the table of patterns says, with the ends, the step and the
  padding that you wrote, and it stands for the same names when it's an exclusion. `[web2-web4]` is
  never read as a name, though other slips, such as `[web2-4]`, are.
- Over the limit, the size is worked out exactly, up to 10^1000. The bracket that's blamed is the
  one described above, and has more than one name. The error's column is that bracket's place in its
  pattern, plus the pattern's place in its line. Finding the pattern's place is only tested.

Folded lines are checked on every run, by reading them back before any is printed. It's proved that
this check passes only if they're valid patterns for exactly the names that the run prints without
`--fold`, each once. If it failed, the command would crash with 101 and print nothing.

The proofs trust Stet's library to read the options and the input, and to print. They don't rule out
a crash or a run that never ends, but even then no excluded name is printed, nothing is printed
after a mistake or over the limit, and, without `--fold`, no name is printed twice.

The rest is only tested, in part by comparing the command with slow models on generated input:

- The parser accepts every valid pattern.
- An error is printed, with the right wording, line number, underline, size and exit code.
- The options have the names and the defaults above, and `--steps` needs `--fold`.
- Folded lines pass their check, and have the form and the order above.
- A million names, long lists of exclusions and astronomically large patterns are handled quickly.

The figures for memory and for the slow kinds of exclusion were measured by hand. To check the rest,
run `stet prove` and `stet test --scripts`. AGENTS.md says where things are in the code.
