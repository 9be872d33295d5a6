# Notes

## Open questions about the spec
None.

## Rules that must always hold
1. A name that I excluded is never printed, also when the exclusion came through `-` or `-x -`.
   That holds however many exclusions there are, and however they're written.
   With `--short`, a name is left out if I excluded either its full name or its short one.
2. Every other name that my patterns stand for is printed, and nothing else is. With `--short`, it's
   printed as its short name.
3. No name is printed twice, even if it's short for several, and the same patterns always give the
   same order.
4. Zero padding comes out as I wrote it, and `web007` is never taken for `web7`.
5. If my patterns are over the limit, I get no names, and I'm told at once, however large they are.
   If they're within it, they aren't refused for their size.
6. The error for a pattern that's too large points to the bracket that pushed it over.
7. A mistake in any pattern gets me an error and no names.
8. No printed name starts with a dash.
9. Given back to the command, the lines of `--fold` print exactly the names that the run prints
   without it, spelled and padded the same. They never stand for a name twice.
10. No folded line stands for a name that I excluded.
11. After a mistake, or over the limit, no folded line is printed.
12. What `--short` leaves of a name is spelled and padded as I wrote it.
13. An address is never cut, and no empty line is printed.

## Other rules
- A name has only ASCII letters, digits, `-`, `.` and `_`, and can't be empty or start with a
  dash. Nothing else about it is checked, such as its length. `web1.` isn't `web1`.
- An argument that starts with a dash and a letter is read as options, unless it comes after `--`.
  So `-web2` gets the error for an unknown option, and `-xen1` means `-x en1`.
- Names that differ only in case are one machine. The first is printed, as it was written.
- A range can't run backward or have a step of 0, and both of its ends have to be able to come out
  as written. So `[08-100]` is fine, and `[1-010]` and `[001-10]` are mistakes.
- A choice that starts with digits and then `-` or `..`, or is like `a-f` or `web2-web4`, has to be
  a valid range, so that a slip doesn't become a name. To mean the text, bracket the dash:
  `[1[-]a,2[-]b]`.
- `[]` is a mistake, and so are a comma outside a bracket and a `!` inside a pattern.
- Brackets nest up to 1,000 deep, which keeps the stack from overflowing.
- The limit is 1,000,000 unless it's set, to a number from 1 to 2^63 - 1. It covers all of a run's
  patterns together.
- A run that's left with no names succeeds, and so does an exclusion that matches nothing.
- An argument that's empty, or only a comment, is a list of no patterns, so standard input isn't
  read without a `-`. That doesn't go for `-x`.
- A comment ends at a line feed or a carriage return. Only line feeds count for an error's line
  number, as in grep.
- An error's column is counted in bytes from the start of the line or the argument. Only standard
  input has line numbers.
- With no pattern and a terminal for standard input, the command asks for one and exits with 2.
- Only the first mistake is reported. Two purposes for standard input come first, then the words of
  `-x`, and then the others.
- A size of more than 30 digits is shown rounded down to three figures, and to no more than 10^1000.
- Standard input is read to its end before the size is checked, so that a mistake in it is reported
  ahead of the size. Behind a slow pipe, "at once" means as soon as the input ends.
- `--steps` without `--fold` is a mistake in the options, so it's reported before any pattern or
  standard input is read.
- Folded lines that are given back count toward the limit as any patterns do. So a run that needed a
  higher limit may need it again.
- A short name that several names share takes the place and the spelling of the first of them that
  isn't excluded. Each of them counts toward the limit.
- An exclusion is never cut, so with `--short`, `!n1.west` doesn't remove `n1` or `n1.east`.
- Only a whole name can be an address, so `--short` cuts `10.0.0.7.example` to `10`.
- An exclusion that matches nothing gets no warning, and nor does an empty `-x -` or piped input
  that isn't read.
- A range in hex or of two letters isn't a mistake, so `[0a-0f]` and `[aa-ac]` are each one name.
- A comment ends with its argument, so an argument that's just `#` doesn't hide the next ones.
- Apart from the slow kinds that README.md names, twice as many exclusions, or a list that's twice
  as long, take no more than about twice the time.
