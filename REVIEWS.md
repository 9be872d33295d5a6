# Reviews

## 2027-01-06, at 5f0fc68

I found one bug, of speed, and no wrong answer or crash.

### Bug: a few hundred wide exclusions make a large run take minutes

This leaves out nodes 1 to 500 of every rack, with a wide range for "any rack":

    seq -f 'rack[1-99999]-node%.0f' 500 | hostrange 'rack[1-1000]-node[1-1000]' -x -

It should take seconds. The run is within the default limit, README.md says that an exclusion can be
of any size, and test/exclusions.sh says that a run mustn't take time in proportion to its names
times its exclusions, however they're written. README.md warns only of "thousands of very large
ones". The program took 133 s to print what it prints in 0.7 s if the ranges fit exactly.

| Pattern | Exclusions | Time |
|-|-|-|
| `rack[1-1000]-node[1-1000]` | `rack[1-1000]-nodeN`, for N from 1 to 500 | 0.7 s |
| the same | `rack[1-9999]-nodeN` | 91 s |
| the same | `rack[1-99999]-nodeN` | 133 s |
| `10.[0-14].[0-255].[0-255]` | `10.[0-14].[0-255].N`, for N from 1 to 200 | 0.9 s |
| the same | `10.[0-255].[0-255].N` | 64 s |

It takes a large run to show. With 100 racks, the second row takes 7 s.

### For the owner to decide

These follow README.md or NOTES.md, so they aren't counted as bugs. But each prints a name that the
user probably didn't want, with no warning and exit code 0.

1. **Should an exclusion that matches nothing get a warning?** Some slips in a range are read as one
   name, and so exclude nothing. `'web[1-5]'` prints all five names with `'![web2-4]'`,
   `'![web2..web4]'` or `'!web2-web4'`. The same goes for `'![web2.east-web4.east]'` and
   `'![10.0.0.1-2]'`. A final dot does it too: `'n[1-3].a.' '!n2.a'` prints `n2.a.`.
2. **With `--short`, should excluding a full name remove its short name?** NOTES.md asks this about
   two domains, but it also comes up with one. `-s n1 n1.east '!n1.east'` prints `n1`, and
   `-s 'n[1-3]' '!n2.a.com'` prints `n2`.
3. **Should `-x` guard against these slips?** `'xen[1-3]' -xen1` prints `xen1`, since it excludes
   `en1`. `'web[1-3]' -x web1 web2 db9`, as an unquoted `-x $(cat down.txt)` would give, prints
   `web2` and even `db9`.
4. **Should piped input that isn't read get a warning?** `echo '!n1' | hostrange 'n[1-2]'` prints
   `n1`, since there's no `-`.
5. **Should `--short` keep an address that has a domain after it?** `-s '10.0.0.[7-8].example'`
   prints a single `10` for the two machines.

### What I tried

- About 60,000 generated runs, against a model of my own that follows README.md. They mixed nesting,
  steps, padding, case, numbers past 2^64, exclusions by `!`, `-x`, `-x -` and `-`, comments, line
  ends, `--short`, `--fold`, `--steps`, and limits at and beside the size. All outputs and exit codes
  agreed: about 34,000 successes, 6,000 over the limit and 20,000 mistakes.
- By hand: the bracket that's blamed and its column, odd options, byte order marks, UTF-16, control
  characters and bytes that aren't text.
- Standard input that's closed, a terminal, a folder, a link, a removed or partly read file, or the
  command's own output. Pipes that don't block, or stall for 70 s. Output that's full or closed.
- A million names, plain, shortened, folded and all on one line. A million plain exclusions, a
  million brackets, a number of a million digits, and nesting 1,000 and 1,001 deep. Each took under
  4 s.

## 2027-01-06, at ff4d0ca

This is a second look at the same code, in places that the review above left out. I found two more
ways for exclusions to make a run take minutes, and no wrong answer or crash. They may share a cause
with the bug above, but neither needs a wide range, so try a fix on all three.

### Bug: one exclusion with a long list in it makes 100,000 names take minutes

This leaves out the odd nodes of 60 sites. The exclusion is a single line of the command's own
`--fold`, `n[1,3,5,...].dc[1-60]`:

    hostrange -l 3000000 -f 'n[1-100000/2].dc[1-60]' > down
    hostrange 'n[1-100000].dc1' -x - < down

The second command should take about a second. It has a tenth of the default limit, and README.md
says that an exclusion can be of any size, and warns only of "thousands of very large ones". It took
151 s to print the right names. The same output takes 0.7 s with `dc[1-50]` in the first command,
and 0.1 s if the same exclusion is written `!n[1-100000/2].dc[1-60]`.

### Bug: a long list of small exclusions takes minutes, even if it only repeats itself

This leaves out every other rack, by a list that's given five times. Each line has just 40 names:

    seq -f 'rack%.0f-node[01-40].dc1.example.com' 1 2 25000 > down
    cat down down down down down | hostrange 'rack[1-25000]-node[01-40].dc1.example.com' -x -

It should take about a second, as it does with one to four copies (0.7 to 0.9 s). The fifth excludes
nothing new, and none of the exclusions is large. It took 181 s to print the same names.

Lists with no repeats do it too:

| Pattern | Exclusions | Time |
|-|-|-|
| as above | one copy of the list, with `dc[1-4]` for `dc1` | 1.3 s |
| the same | with `dc[1-6]` | 106 s |
| `10.[0-3].[0-255].[0-255]` | 10,000 subnets `172.A.B.[0-255]`, none of which matches | 0.9 s |
| the same | 20,000 of them | 78 s |

### For the owner to decide

These go on from the five above. They also follow the documents, and exit with 0 and no warning.

6. **Should `!` in front of a quoted list be refused?** With web1, web2 and db9 in down.txt,
   `'web[1-3]' -x "$(cat down.txt)"` prints only `web3`. But `'web[1-3]' '!'"$(cat down.txt)"`
   prints `web2`, `web3` and even `db9`, since `!` covers one word. The help says that `-x` works
   "as !PATTERN does".
7. **Should an empty `-x -` get a warning?** If the command before it fails, nothing is excluded.
   `hostrange -l 1 'web[1-2]' | hostrange 'web[1-3]' -x -` shows the first command's error, but then
   prints all three names, and the pipeline succeeds.
8. **Should a range in hex, or of two letters, be a mistake, as `[a-f]` is?** `oss[0a-0f]` prints the
   one name `oss0a-0f`, and `r[aa-ac]` prints `raa-ac`. So `!oss[0a-0f]` doesn't remove `oss0a`.
9. **Should an argument that's just `#` be refused?** A comment ends with its argument. So if a file
   has the line `# web2 is retired`, an unquoted `hostrange $(cat hosts)` prints `web2`, `is` and
   `retired`.

### What I tried

All of it was on the release build. The times are from up to four runs at once, on four cores.

- About 17,700 generated runs over the limit, with the whole error compared to a model of my own:
  the line, the column, the bracket, the underline and the size. All agreed.
- 6,000 stepped exclusions and 6,000 stepped folds, with numbers of up to 5,760 bits, and their
  products, chosen to stress carries and long division. All agreed with Python's arithmetic.
- 16,000 patterns with stray brackets, control characters and other scripts put into them. None
  crashed, printed names along with an error, or got an escape or a direction mark into the error.
- Other spellings of a limit, and options that are repeated, joined or missing a value. 100,000
  arguments, and 50,000 uses of `-x`, took 0.2 s at most.
- Stopping and continuing the command as it prints, which lost nothing. Killing it as it reads
  exclusions, which printed nothing, and as it writes a file, which left no half name. Output to a
  terminal, errors that can't be written, and nesting 1,000 deep under `ulimit -s 64`.
- Memory. README.md's figures are about right, but leave out the patterns themselves, at about 230
  bytes for a plain name. So a list of a million takes 295 MB, and refusing ten million takes 2.3 GB.
- Folding a million UUIDs, a million instance ids, and every name with 19 places of 0 or 1. Each
  took under 3 s.
