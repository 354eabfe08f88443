# Notes

## Open questions about the spec
None.

## Rules that must always hold
1. Every allowed combination of open and shut parts is checked exactly once, and interlocked parts
   are never opened together. A piece with too many is refused, and is never half checked.
2. Anchored or not, no combination tips in any direction with a smaller push than the one that's
   reported, at any angle of any leaf, however far any drawer is open, and whichever loads are taken
   off.
3. The footprint is never drawn larger than the feet make it.
4. Each suggested remedy passes all the combinations, however far open, when it's built as printed.
   Ballast also fits inside the space provided. Both hold whether the builder goes by its weight,
   its depth or its number of bags.
5. No remedy reaches past the wall.
6. The wall alone holds nothing, and an anchor never holds a piece along its wall.
7. No anchor is counted or suggested below half the push's height.
8. The weight that's printed for bags is exactly that many bags, and one bag fewer would fail. A
   bag's weight only affects the ballast that's suggested.
9. Ballast is never suggested in or on a shut part's boards or fittings. A fitting is only a point,
   and a drawer's floor needn't be a board.

## Other rules
The verdict and the table:
- Sliding first doesn't pass a piece, since a foot can catch on a rug.
- If combinations tie, the one reported has no part open that needn't be. Of a leaf's angles that
  tie, it's the widest. If rows tie, it's the first in the table: the outline anticlockwise from the
  front, and then an anchored piece's corners, left before right and front before back.
- A corner's row counts as an edge for the verdict, the worst arrangement and every remedy. "Without
  its anchor" is for the same description with no anchor line, so it leaves out those rows.
- A load counts against an edge that it overhangs, with its part at its worst for that edge, and is
  left out for the others. Each part has its own `when open` loads, so a child on each of two
  drawers is two children.
- Sliding counts just the worst arrangement's overhanging loads. If sliding and tipping take the
  same push, the piece tips first. The line about sliding is left out where the anchor adds to the
  worst edge.

Remedies:
- Loose ballast is the least that passes, in steps of 100 g, spread over the whole floor of its
  space. Its depth is rounded up to a millimetre. If that much would tip the piece another way, no
  depth is given, and the builder is told to weigh it.
- If loose ballast won't fit, the "At least" figure would pass, given room for it at the space's
  centre. If it would tip the piece another way, the report says that no amount will do. Both go by
  loose ballast, even if it comes in bags.
- If whole bags would both overfill the space and tip the piece, the report says that they won't
  fit.
- Wider feet extend every foot, by up to 10,000 mm toward each side. No one side could be shorter.
  Toward a wall, they all stop when the nearest foot touches it. With a wall, however far away, feet
  that can't be enough get "No feet that stop at the wall will do."
- A suggested anchor goes no higher than 10,000 mm, and its rating is in steps of 10 N. If 10,000 N
  fails, the report names the side that's then worst. If the anchor would be too low, the report
  says just that, even if a higher anchor wouldn't do either.

Refusals:
- A line with a control character other than a tab is refused, even in a comment.
- Numbers are refused beyond 10,000 mm, 10,000 N, 25,000 kg/m3, friction of 2, or 10,000 kg for the
  piece with all its loads. That catches slips of unit, and keeps the exact sums from overflowing.
- Feet that are all in one line are refused.
- A leaf is refused if it doesn't point the way that its swing starts. It points the way that its
  boards' centre of weight lies furthest from the hinge's line.
- A board that's through the floor or in the ballast's space is refused, whether its part is shut,
  fully open, or half way through a half turn.
- A fixed board comes between a part and the ballast's space if its top is above the part's board or
  fitting, and no higher than the space's floor. Its edges count toward what it covers. A part's
  fitting that touches the space's floor is under the space, so that's refused.
- If a part opens through several boards, or several of its `when open` loads are on its shut
  boards, the error names the first. For a load, it gives the line of the part's `end`.
- The wall and the anchor may come anywhere outside a part, in either order. "Would open through the
  board", "past the wall", "nothing to fix" and "too low" give no line, and a piece with several of
  them gets the first of those.
