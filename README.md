# hostrange

Expands compact patterns into hostnames, one per line.

    $ hostrange 'web[01-05/2].[east,west]' '!web03.east'
    web01.east
    web01.west
    web03.west
    web05.east
    web05.west

Build it with `stet release -o out/hostrange`, and run it as

    hostrange [--limit N] [--exclude PATTERN]... [PATTERN...]

Put patterns in single quotes, to keep the shell away from `[` and `!`. If the arguments are only
exclusions, or there are none, patterns are read from standard input. Either way, whitespace
separates them, and a word that starts with `#` begins a comment.

## Patterns

| Pattern | Names | |
|-|-|-|
| `[web,db]1` | web1 db1 | choices |
| `n[8-10,15]` | n8 n9 n10 n15 | a range is one kind of choice |
| `n[1-6/2]` | n1 n3 n5 | a step |
| `n[008-010]` | n008 n009 n010 | numbers are padded to the width of the first |
| `[db,web[1-2]]` | db web1 web2 | brackets nest |
| `db[,-old]` | db db-old | a choice may be empty |
| `n[1-5] !n[2-4]` | n1 n5 | an exclusion |

Names come in the order written, with the rightmost bracket changing fastest. One that comes up
again isn't printed again. `web007` and `web7` are different machines, while `WEB7` and `web7` are
the same one.

An exclusion, written `!PATTERN` or `-x PATTERN`, applies to every pattern in the run, wherever it
stands. It's never expanded, so it can be of any size. To exclude the hosts in a file, pass
`-x "$(cat down.txt)"`.

## The limit

The size is the number of names in all the patterns, before exclusions and repeats are taken out.
It's worked out before any name is made. If it's over `--limit` (`-l`), which is 1,000,000 unless
you set it, no names are printed.

    $ hostrange --limit 1000 'dc[1-4]-rack[1-400]-node[1-40]'
    hostrange: column 13: this bracket pushes the size over the limit of 1,000
      dc[1-4]-rack[1-400]-node[1-40]
                  ^^^^^^^
    The full size is 64,000 names, before exclusions. --limit sets the limit.

Read the patterns from left to right, counting the names so far. The bracket that's shown is the
innermost one that's open when the count passes the limit. If the earlier patterns have used up the
limit exactly, the whole of the next pattern is shown.

Printed names are remembered, at about 60 bytes for a short one, so a very high limit needs memory
to match.

The exit code is 0 for success, 1 for a size over the limit, 2 for a mistake in a pattern or an
option or for unreadable input, and 101 if the output couldn't be written.

## What's proved, and what's tested

These are proved, for the patterns as they were parsed:
- No name that an exclusion stands for is printed, and no name is printed twice.
- The filter drops a name for no other reason.
- The size is exact, however large. The size check refuses a run just when that's over the limit,
  and no name is printed unless it passes. It finds the right pattern to blame.
- A range's first number comes out exactly as written, and the others are padded to its width. A
  range in an exclusion matches only numbers with that padding.

These are only tested, by examples and against a slow model on generated patterns:
- Parsing, and sorting the input into patterns and exclusions.
- That all of a pattern's names are made, with no others, and in the order above.
- Which bracket of the pattern is blamed, and the wording of errors.

test/large.sh tries a million names, and patterns that are astronomically large.
