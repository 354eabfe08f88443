# Notes

## Open questions about the spec
- Should a drawer's floor have to be a board? A fitting is only a point, so if a tray is described
  as one, a ballast space in that drawer is accepted unless it's over or around the tray's centre,
  or over another of the drawer's boards or fittings. That follows the rule for fittings, but can
  defeat rule 13. README.md warns of it.

## Rules that must always hold
1. Every allowed combination of open and shut parts is checked exactly once.
2. A piece with too many combinations is refused, and is never half checked.
3. Interlocked drawers are never opened together.
4. Anchored or not, no combination tips in any direction with a smaller push than the one that's
   reported, at any angle of any leaf, however far any drawer is open, and whichever loads are taken
   off.
5. The footprint is never drawn larger than the feet make it.
6. Suggested ballast passes all the combinations, however far open, and fits inside the space
   provided, whether the builder goes by its printed weight, its printed depth or its number of
   bags.
7. Suggested wider feet pass all the combinations, however far open, when they're built as printed.
8. A suggested anchor passes all the combinations, however far open, when it's fixed as printed.
9. No remedy reaches past the wall.
10. The wall alone holds nothing, and an anchor never holds a piece along its wall.
11. The weight that's printed for bags is exactly that many bags, and one bag fewer would fail.
12. A bag's weight changes nothing in the report but the ballast that's suggested.
13. Ballast is never suggested in or on a shut part.
14. No anchor is counted or suggested below half the push's height.

## Other rules
- A tipping push is rounded down to 0.1 N, and has to be more than the push to resist. A tie fails.
- If combinations tie, the one reported has no part open that needn't be. If edges tie, it's the
  first in the table: the outline anticlockwise from the front, and then an anchored piece's
  corners, left before right and front before back.
- A corner's row counts as an edge for the verdict, the worst arrangement and every remedy. "The
  outline becomes" still lists each corner once.
- "Without its anchor" gives the worst push of the same description with no anchor line, so it
  leaves out the corners' rows.
- Where a leaf is worst part way, a tipping push may be low by as much as if the leaf reached 0.01%
  further. It's never too high.
- Of a leaf's angles that tie, the widest is reported.
- A leaf at any angle is simply open, for interlocks, the count of combinations and their limit.
- A load is never relied on. It counts against an edge that it overhangs, with its part at its
  worst for that edge, and is left out for the others.
- Each part has its own `when open` loads, so a child on each of two drawers is two children.
- Sliding counts just the worst arrangement's overhanging loads. If sliding and tipping take the
  same push, the piece tips first.
- Sliding first doesn't pass a piece, since a foot can catch on a rug.
- The line about sliding is left out where the anchor adds to the worst edge.
- There's no default push. Each description has to give one.
- Ballast is the least that passes, in steps of 100 g or in whole bags, spread over the whole floor
  of its space.
- If whole bags would both overfill the space and tip the piece, the report says that they won't
  fit.
- If ballast won't fit, the "At least" figure would pass, given room for it at the space's centre.
  If it would tip the piece another way, the report says that no amount will do. Both go by loose
  ballast, even if it comes in bags.
- Loose ballast's depth is rounded up to a millimetre. If that much would tip the piece another way,
  no depth is given, and the builder is told to weigh it. The push that it then takes is for the
  weight.
- Wider feet extend every foot, by up to 10,000 mm toward each side. No one side could be shorter.
  Toward a wall, they all stop when the nearest foot touches it. With a wall, however far away, feet
  that can't be enough get "No feet that stop at the wall will do."
- A suggested anchor replaces any that's described. It goes at the top of the highest fixed board
  within 50 mm of the wall, or at 10,000 mm if that's lower. Its rating is the least that passes, in
  steps of 10 N. If 10,000 N fails, the report names the side that's then worst. If the anchor would
  be too low, the report says just that, even if a higher anchor wouldn't do either.
- The wall and the anchor may come anywhere outside a part, in either order. So "past the wall",
  "nothing to fix" and "too low" give no line, and a piece with several of them gets the first.
- A board in the ballast's space is refused, whether its part is shut, fully open, or half way
  through a half turn.
- A fixed board comes between a part and the ballast's space if its top is above the part's board or
  fitting, and no higher than the space's floor. Its edges count toward what it covers.
- A part's fitting that touches the floor of the ballast's space is under it, so that's refused.
- A leaf is refused if it doesn't point the way that its swing starts, or if a board is through the
  floor when it's fully open or half way through a half turn. It points the way that its boards'
  centre of weight lies furthest from the hinge's line.
- If several of a part's `when open` loads are on its shut boards, the error names the first. It
  gives the line of the part's `end`, since a board may come after the load.
- If a part opens through several boards, the error names the first in the description. It gives no
  line, since the board may come before the part or after it.
- A line with a control character other than a tab is refused, even in a comment.
- Feet that are all in one line are refused.
- Numbers are refused beyond 10,000 mm, 10,000 N, 25,000 kg/m3, friction of 2, or 10,000 kg for the
  piece with all its loads. That catches slips of unit, and keeps the exact sums from overflowing.
