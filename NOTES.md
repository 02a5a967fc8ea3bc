# Notes

## Open questions about the spec
- **What is a route's "declared cost"?** Here each converter declares a whole number, and a route
  costs their sum. So "least lossy" is only as true as those numbers. What a converter loses
  counts only through `--keep`, and to break a tie.
- **Is a converter that failed worth another try behind a different one?** Here it isn't: it's left
  out of every later route for that file. If the real culprit was an earlier converter, whose bad
  output passed its check, the user has to leave that one out with `--without`.

## Rules that must always hold
1. My document never goes through a converter that's declared to lose something that I require.
2. Of the routes that are left, the cheapest is tried first, and I'm only told that there's no
   route when there's none.
3. I never get output from a chain in which any stage failed.
4. When a converter fails, that one is planned around, and not the ones that it dragged down.
5. Every result comes with a note that lists everything that its route is declared to lose.
6. None of my files is overwritten, and a result is whole or absent.
