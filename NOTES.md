# Notes

## Open questions about the spec
None.

## Rules that must always hold
1. A name that I excluded is never printed, and no folded line stands for one. That holds however
   many exclusions there are, however they're written, and also when they came through `-` or
   `-x -`. With `--short`, a name is left out if I excluded either its full name or its short one.
2. Every other name that my patterns stand for is printed, and nothing else is, not even an empty
   line. With `--short`, it's printed as its short name, but an address is never cut.
3. No name comes out twice, whether it's short for several or is in folded lines, and the same
   patterns always give the same order.
4. A name, or what `--short` leaves of it, is spelled and padded as I wrote it, and `web007` is
   never taken for `web7`.
5. If any pattern has a mistake, or my patterns are over the limit, I get an error, and no names or
   folded lines. Over the limit, I'm told at once, however large they are. If they're within it,
   they aren't refused for their size.
6. The error for a pattern that's too large points to the bracket that pushed it over.
7. No printed name starts with a dash.
8. Given back to the command, the lines of `--fold` print exactly the names that the run prints
   without it, spelled and padded the same.

## Other rules
- A name has only ASCII letters, digits, `-`, `.` and `_`, and can't be empty. Its length and its
  dots aren't checked, and `web1.` isn't `web1`.
- Of the names that differ only in case, or that share a short name, the first that isn't excluded
  gives the place and the spelling.
- A range can't run backward or have a step of 0, and both of its ends have to be able to come out
  as written. So `[08-100]` is fine, and `[1-010]` and `[001-10]` are mistakes.
- A choice that starts with digits and then `-` or `..`, or is two single letters with a dash
  between them, has to be a valid range. So `[1-a]` and `[a-f]` are mistakes, while `[1[-]a]`,
  `[0a-0f]` and `[aa-ac]` are each one name.
- `[]` is a mistake, and so are a comma outside a bracket, a `!` inside a pattern, and brackets that
  nest more than 1,000 deep.
- An argument that starts with a dash and a letter is read as options, unless it comes after `--`.
  So `-web2` gets the error for an unknown option, and `-xen1` means `-x en1`.
- A comment ends at a line feed, a carriage return or the end of its argument.
- An argument that's empty, or only a comment, is a list of no patterns, so standard input isn't
  read without a `-`. That doesn't go for `-x`.
- With no pattern and a terminal for standard input, the command asks for one and exits with 2.
- A run succeeds, with no warning, even if no name is left, an exclusion matches nothing, `-x -`
  gets no words, or piped input isn't read.
- The limit can be set to any number from 1 to 2^63 - 1.
- Only the first mistake is reported. One in the options, such as `--steps` without `--fold`, comes
  first, then two purposes for standard input, then the words of `-x`, and then the others.
- Standard input is read to its end before the size is checked, so that a mistake in it is reported
  ahead of the size. Behind a slow pipe, "at once" means as soon as the input ends.
- An error's column is counted in bytes from the start of the line or the argument. Only standard
  input has line numbers, and only line feeds count for them, as in grep.
- The lower bound that's shown for a huge size is rounded down to three figures.
- Apart from the slow kinds that README.md names, twice as many exclusions, or a list that's twice
  as long, take no more than about twice the time.
