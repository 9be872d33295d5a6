# Reviews

## 2027-01-06, at 5f0fc68

I found one bug, of speed, and no wrong answer or crash.

### Bug: a few hundred wide exclusions make a large run take minutes

This leaves out nodes 1 to 500 of every rack, with a wide range for "any rack":

    seq -f 'rack[1-99999]-node%.0f' 500 | hostrange 'rack[1-1000]-node[1-1000]' -x -

It should take seconds. The run is within the default limit, README.md says that an exclusion can be
of any size, and test/exclusions.sh says that a run mustn't take time in proportion to its names
times its exclusions, however they're written. README.md warns only of "thousands of very large
ones". The program took 133 s to print what it prints in 0.7 s if the ranges fit exactly.

| Pattern | Exclusions | Time |
|-|-|-|
| `rack[1-1000]-node[1-1000]` | `rack[1-1000]-nodeN`, for N from 1 to 500 | 0.7 s |
| the same | `rack[1-9999]-nodeN` | 91 s |
| the same | `rack[1-99999]-nodeN` | 133 s |
| `10.[0-14].[0-255].[0-255]` | `10.[0-14].[0-255].N`, for N from 1 to 200 | 0.9 s |
| the same | `10.[0-255].[0-255].N` | 64 s |

It takes a large run to show. With 100 racks, the second row takes 7 s.

### For the owner to decide

These follow README.md or NOTES.md, so they aren't counted as bugs. But each prints a name that the
user probably didn't want, with no warning and exit code 0.

1. **Should an exclusion that matches nothing get a warning?** Some slips in a range are read as one
   name, and so exclude nothing. `'web[1-5]'` prints all five names with `'![web2-4]'`,
   `'![web2..web4]'` or `'!web2-web4'`. The same goes for `'![web2.east-web4.east]'` and
   `'![10.0.0.1-2]'`. A final dot does it too: `'n[1-3].a.' '!n2.a'` prints `n2.a.`.
2. **With `--short`, should excluding a full name remove its short name?** NOTES.md asks this about
   two domains, but it also comes up with one. `-s n1 n1.east '!n1.east'` prints `n1`, and
   `-s 'n[1-3]' '!n2.a.com'` prints `n2`.
3. **Should `-x` guard against these slips?** `'xen[1-3]' -xen1` prints `xen1`, since it excludes
   `en1`. `'web[1-3]' -x web1 web2 db9`, as an unquoted `-x $(cat down.txt)` would give, prints
   `web2` and even `db9`.
4. **Should piped input that isn't read get a warning?** `echo '!n1' | hostrange 'n[1-2]'` prints
   `n1`, since there's no `-`.
5. **Should `--short` keep an address that has a domain after it?** `-s '10.0.0.[7-8].example'`
   prints a single `10` for the two machines.

### What I tried

- About 60,000 generated runs, against a model of my own that follows README.md. They mixed nesting,
  steps, padding, case, numbers past 2^64, exclusions by `!`, `-x`, `-x -` and `-`, comments, line
  ends, `--short`, `--fold`, `--steps`, and limits at and beside the size. All outputs and exit codes
  agreed: about 34,000 successes, 6,000 over the limit and 20,000 mistakes.
- By hand: the bracket that's blamed and its column, odd options, byte order marks, UTF-16, control
  characters and bytes that aren't text.
- Standard input that's closed, a terminal, a folder, a link, a removed or partly read file, or the
  command's own output. Pipes that don't block, or stall for 70 s. Output that's full or closed.
- A million names, plain, shortened, folded and all on one line. A million plain exclusions, a
  million brackets, a number of a million digits, and nesting 1,000 and 1,001 deep. Each took under
  4 s.
