# Notes

## Open questions about the spec
- **How hard a push must a piece resist?** The spec names no force and no standard, so there's no
  default. Each description has to give one.
- **Can a likely load be relied on?** Taken as no, since books get taken off a shelf. A load counts
  against an edge that it overhangs, and is left out for the others.
- **Does a piece pass if it slides before it tips?** Taken as no, since a foot can catch on a rug.
- **How many combinations are too many?** Taken as more than 65,536, which is 16 parts with no
  interlock.
- **Do part-open positions matter?** The spec says open and shut, so only those two are checked.

## Rules that must always hold
1. Every allowed combination of open and shut parts is checked exactly once.
2. A piece with too many combinations is refused, and is never half checked.
3. Interlocked drawers are never opened together.
4. No combination tips over any edge with a smaller push than the one that's reported, whichever
   loads are taken off.
5. The footprint is never drawn larger than the feet make it.
6. Suggested ballast passes all the combinations, and fits inside the space provided.
7. Suggested wider feet pass all the combinations.
