# Notes

## Open questions about the spec
- Is there a limit if the user sets none? We assume so, 1,000,000, so that a typo gets an error and
  doesn't fill the memory. `--limit` raises it.
- Is the limit for each pattern, or for the whole run? We count all of a run's patterns together.
- Are `WEB1` and `web1` one machine? We assume so, as DNS does, since printing an excluded machine
  is the worse mistake.

## Rules that must always hold
1. A name that I excluded is never printed.
2. Every other name that my patterns stand for is printed, and nothing else is.
3. No name is printed twice, and the same patterns always give the same order.
4. Zero padding comes out as I wrote it, and `web007` is never taken for `web7`.
5. If my patterns are over the limit, I get no names, and I'm told at once, however large they are.
   If they're within it, they aren't refused for their size.
6. The error for a pattern that's too large points to the bracket that pushed it over.
7. A mistake in any pattern gets me an error and no names.
