# Notes

## Open questions about the spec
The first can pass a piece that tips.
- **Do part-open positions matter?** The spec says open and shut, so only those two are checked.
  That covers a drawer, but a leaf can be worst part way, mostly where it swings over a slanted
  edge. A three-footed stand with a child on its door passes with 54.7 N, and tips at 32.0 N with
  the door half open. The alternative is to check each leaf's worst angle for each edge, which would
  also let a door that folds right back be checked in one run.
- **Which loads count for sliding?** Just the worst arrangement's overhanging ones. A piece that
  "slides first" like that may tip first, at a higher push, with a load just inside the edge. The
  alternative is to say that it slides first only if it does with every choice of loads.
- **How hard a push must a piece resist?** The spec names no force and no standard, so there's no
  default. Each description has to give one.
- **Can a likely load be relied on?** Taken as no, since books get taken off a shelf. A load counts
  against an edge that it overhangs, and is left out for the others.
- **Does a piece pass if it slides before it tips?** Taken as no, since a foot can catch on a rug.
- **How many combinations are too many?** Taken as more than 65,536, which is 16 parts with no
  interlock.

## Rules that must always hold
1. Every allowed combination of open and shut parts is checked exactly once.
2. A piece with too many combinations is refused, and is never half checked.
3. Interlocked drawers are never opened together.
4. No combination tips over any edge with a smaller push than the one that's reported, whichever
   loads are taken off.
5. The footprint is never drawn larger than the feet make it.
6. Suggested ballast passes all the combinations, and fits inside the space provided, whether the
   builder goes by its printed weight or by its printed depth.
7. Suggested wider feet pass all the combinations, when they're built as printed.

## Other rules
- A tipping push is rounded down to 0.1 N, and has to be more than the push to resist. A tie fails.
- If combinations tie, the one reported has no part open that needn't be. If edges tie, it's the
  first in the outline, which runs anticlockwise from the front.
- If sliding and tipping take the same push, the piece tips first.
- A `when open` load is on its part whenever that's open, so a child on each of two drawers is two
  children.
- Ballast is the least that passes, in steps of 100 g, spread over the whole floor of its space.
- If ballast won't fit, the "At least" figure would pass, given room for it at the space's centre.
  If it would tip the piece another way, the report says that no amount will do.
- Ballast's depth is rounded up to a millimetre. If that much would tip the piece another way, no
  depth is given, and the builder is told to weigh it. The push that it then takes is for the
  weight.
- Wider feet extend every foot, by up to 10,000 mm toward each side. No one side could be shorter.
- A board in the ballast's space is refused, whether its part is shut, fully open, or half way
  through a half turn.
- The ballast's space is refused if it's in or on a shut part: it's over one of the part's boards,
  with no fixed board between, and starts no higher than the part's top.
- A leaf is refused if it doesn't point the way that its swing starts, or if a board is through the
  floor when it's fully open or half way through a half turn. It points the way that its boards'
  centre of weight lies furthest from the hinge's line.
- If a part opens through several boards, the error names the first in the description.
- A half turn that passes through a level position, such as a door that folds right back, is
  refused. It sticks out furthest half way, so the builder is told to check each half of the swing.
- A line with a control character other than a tab is refused, even in a comment.
- Feet that are all in one line are refused.
- Numbers are refused beyond 10,000 mm, 10,000 N, 25,000 kg/m3, friction of 2, or 10,000 kg for the
  piece with all its loads. That catches slips of unit, and keeps the exact sums from overflowing.
