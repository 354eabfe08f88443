# tipcheck

Finds the smallest push that tips a piece of furniture, over every combination of open drawers and
leaves. It says which arrangement is worst and whether it slides or tips first. If the piece fails,
it sizes ballast, wider feet and, if it has a wall, an anchor. Any one of them is enough.

It assumes a rigid piece, a hard, level floor and a steady, level push. It isn't a test to any
safety standard, and it's no reason to leave tall furniture unanchored.

An open drawer may stand anywhere from its shut place to fully open, and its `when open` loads slide
with it. Each edge or corner is checked with it at its worst, for the verdict and every remedy. The
report says `tray (ajar)` if that's its shut place, and just `tray` if it's fully open, or if the
two tie. However far it's out, it's simply open, for interlocks and the count of combinations.

Likewise, an open leaf may stand at any angle of its swing. The report gives the worst angle from
shut, to the nearest 15 degrees, as `door (30 degrees)`. It says `door (ajar)` if that rounds to 0,
and just `door` if it rounds to fully open.

A `when open` load is placed with its part fully open, though everything else is placed shut. To
catch that slip, it's refused if, seen from above, it lies on one of its own part's shut boards,
edges included. That's so even if it really is there when the part is open. A misplaced load that's
clear of the shut boards is missed, which can pass a piece that tips.

Boards may overlap at a joint, and both are then weighed in full, which can make a piece seem
steadier than it is. The limit is half: a board is refused if more than half its volume is inside
one other board, where both are fixed or both belong to the same part.

A part is refused if it would open through a fixed board: one of its boards overlaps that board when
it's fully open, or half way through a half turn. Touching is fine, and so is a board that the part
already overlaps when it's shut. This can miss a part that's said to open the wrong way, and so pass
a piece that tips. Parts aren't checked against each other, so a door may swing in through a drawer.
Nor is a part refused if it opens into empty space, or only meets a board on the way. Check each
direction by eye.

## Running it

    stet release -o out/tipcheck
    out/tipcheck examples/chest.txt

The exit code is 0 if the piece passes, 1 if it fails, 2 if it can't be checked, and 3 if the report
couldn't be written, or 141 if that's because a pipe was closed. For the chest, the report ends like
this:

    Worst arrangement
      Open: top, bottom
      Overhanging loads: clothes, clothes, toddler
      It falls to the front with no push at all.

    To pass with ballast
      Fix 18.9 kg of dry sand in the plinth, spread evenly, 81 mm deep.
      The space holds 33.0 kg. It then takes 45.1 N to tip, to the front.

    To pass with wider feet
      Extend the feet 119 mm to the front.
      The outline becomes (0, -119), (800, -119), (800, 450), (0, 450).
      It then takes 45.1 N to tip, to the front.

## Describing a piece

Copy [the chest](examples/chest.txt) or [the play table](examples/play-table.txt), and change it.

Lengths are whole millimetres. Stand in front of the piece, and measure from any spot on the floor,
such as its front left corner: X to the right, Y to the back and Z up. A size is width x depth x
height. It's placed `at` its front, left, bottom corner, with every part shut. `#` starts a comment.

| Line | What it says |
|-|-|
| `piece: Toy chest` | The report's title. Optional. |
| `push: 45 N at 900` | The push to resist, from any side. 10 N is about 1 kg. Without `at`, it's as high as any board reaches, shut or fully open. |
| `friction: 0.4` | How well the feet grip the floor. It's 0.4 if left out. |
| `material pine: 510 kg/m3` | The density of a timber or of ballast. It comes before its first use. |
| `foot: 45 x 45 at 0 0` | A patch that touches the floor. It weighs nothing, so a leg is a board as well. A castor is `0 x 0`, placed where it's swivelled furthest in. |
| `board top: pine 800 x 450 x 19 at 0 0 800` | A piece of timber. |
| `fitting runners: 2.4 kg at 400 225 480` | Something that's always there, placed by its centre. |
| `load books: 20 kg at 400 200 900` | Something that may be there, placed by its centre. It's never relied on to hold the piece down. |
| `drawer top: slides 350 to front` | Starts a drawer, which slides to `front`, `back`, `left` or `right`. |
| `leaf flap: hinge at 0 0 480 swings down to left` | Starts a leaf, a lid or a door. Give any point on the hinge, and the way the leaf points from it when shut and when open. A top that flips over `swings right to up to left`, and a door that folds right back `swings right to front to left`. |
| `load child: 15 kg at 400 -340 385 when open` | A load that's only on a part when it's open. Give its place with the part fully open. It slides with a drawer. It swings with a door, meaning a leaf whose hinge is upright, and may be on it at any angle. On any other leaf, it's only there when that's fully open. |
| `end` | Ends a drawer or a leaf. The boards, fittings and loads since its start move with it. |
| `interlock: top, middle` | Only one of these parts can be open at a time. It comes after them. |
| `ballast the plinth: dry sand 762 x 200 x 140 at 19 243 39` | The one empty space where ballast may go, and its material. It has to stay put, so it can't be in a drawer or on a leaf. Optional. |
| `ballast the plinth: dry sand 762 x 200 x 140 at 19 243 39 in 5 kg bags` | The same, for ballast that comes in bags. A bag weighs from 0.1 to 100 kg, to one place at most. |
| `wall: back at 320` | The one wall that it stands against: its side, and its Y (`front`, `back`) or X (`left`, `right`). Optional. |
| `anchor: 200 N at 1750` | One rigid bracket to that wall, with its rating and its height. It needs a fixed board that's 50 mm or less from the wall and spans that height, ends included. The height has to be at least half the push's. Optional. |

## Where ballast may go

Ballast has to stay put, so a space that's in or on a shut drawer or leaf is refused. That's a space
over one of the part's boards, with no fixed board between, that starts no higher than the part's
top. A fixed board only comes between if, seen from above, that one board covers all of their
overlap. So a runner isn't enough, and nor is a shelf that's described as several slats.

A part's fitting counts here as a board of no size, at its centre, also for the part's top. One
that's inside the space gets the same refusal, though touching the space's sides or top is fine.
Describe a drawer's floor as a board, since a space that's clear of a fitting's centre is missed.

## Ballast by the bag

If the ballast line ends with a bag's weight, the ballast is rounded up to whole bags. They're taken
to lie as loose ballast does: at the material's density, spread evenly over the floor of the space.
With `in 5 kg bags`, the chest's advice becomes:

    To pass with ballast
      Fix 4 bags of dry sand in the plinth, 20.0 kg in all, spread evenly.
      The space holds 33.0 kg. It then takes 49.6 N to tip, to the front.

Rounding up can overfill the space, or tip the piece another way if the space overhangs the feet.
Then the report says so, and gives the advice for loose ballast. Smaller bags may do. With
`in 17 kg bags`, the chest gets:

    To pass with ballast
      Whole bags won't fit, so use loose ballast.
      Fix 18.9 kg of dry sand in the plinth, spread evenly, 81 mm deep.
      The space holds 33.0 kg. It then takes 45.1 N to tip, to the front.

## A wall and an anchor

The wall alone holds nothing, since families move furniture. A foot, board, fitting or ballast space
that's past it is refused. Touching is fine, and loads aren't checked. Parts are checked shut, fully
open, and half way through a half turn, so a leaf that only scrapes the wall on its way is missed.
Suggested feet may touch the wall, but never pass it.

An anchor is a rigid bracket, which holds level and square to the wall, both toward it and away. **A
slack strap isn't such an anchor.** It holds nothing until the piece is already leaning, so don't
describe one as an anchor.

Only a quarter of the rating counts, as fixings vary. Each edge gains a moment of that quarter,
times the height, times the cosine of the edge's angle to the wall. The table, the verdict, ballast
and wider feet all count it. Anchors get left off, so the report's fourth line says what the piece
takes without one.

An anchor has to be at half the push's height or higher, and a lower one is refused. The lower it
is, the harder the feet have to grip to keep from kicking out. **An anchored piece's feet are taken
to grip as much as the push.** That isn't checked, whatever the friction, so take care on castors or
a slippery floor.

An anchor can't stop a fall along the wall, so an edge that's square to the wall gains nothing.
Where the outline ends in a point in such a direction, the piece is also checked about that corner.
Its row comes last, with the same From and To.

A piece that fails, and has a wall, gets a third remedy. It replaces any anchor that's described,
and goes as high as one is allowed, with the least rating that passes. With `wall: back at 500`, the
chest's report ends:

    To pass with an anchor
      Fix it to the wall at 819 mm, with an anchor rated for 320 N or more.
      It then takes 47.5 N to tip, to the front.

If that would be below half the push's height, the advice is one line, with the least height:

    An anchor would be too low. It has to be fixed at 900 mm or higher.

## How sure it is

The proofs are about the sums and a few refusals, in runs that finish. Reading the description's
lines and printing the report are only tested. The sums take gravity as 9.80665 m/s2, and anchors
and bags to behave as described above. So a bag's own size and shape aren't checked.

Below, "however it's left" means with any allowed parts open, each open drawer out by any distance,
each open leaf at any angle, and any loads taken off. **It doesn't cover a `when open` load on a
flap or a lid that's part way open.**

Proved:
- Every allowed combination is listed exactly once, and none opens two interlocked parts. A piece is
  refused for too many exactly when there are more than 65,536.
- However it's left, nothing less than the worst push tips the piece, in any direction, anchored or
  not. It passes exactly when that push is more than the one to resist.
- Likewise, nothing less than the "Without its anchor" figure tips the piece without one.
- An anchor adds nothing against a fall along its wall, and the wall alone adds nothing at all.
- No anchor is counted or suggested below half the push's height.
- The table has a row for each edge, in order, and then for each corner of an anchored piece that
  points along the wall. Each row gives the worst allowed combination for that edge or corner, and
  the worst arrangement is a row with the least push.
- No push in the table is too small: with that row's parts open, each at its worst, and its
  overhanging loads on, 0.1 N more tips the piece.
- Suggested ballast takes up no more room than its space has, whether it's given by weight, by depth
  or in bags.
- The weight that's given for bags is exactly that many bags, and with one bag fewer the piece
  fails. Bags are only suggested if the description gives a bag's weight.
- No description is accepted whose ballast would be in or on a shut part's boards or fittings. At
  every point where the space is over one, a fixed board is between, unless the whole space is above
  the part's top.
- Suggested feet don't pass the wall.

Checked on every run, by checks that are proved to mean this:
- With any one suggested remedy, the piece resists the push in any direction, however it's left.
  That holds for ballast by its weight, by its bags, and by its depth if one is given. It holds for
  a stronger anchor at the same height, too.
- Nothing less than a remedy's "It then takes" figure tips the piece, and that's more than the push
  to resist. For ballast, it's the figure for the weight.
- The outline is a closed loop through corners of the feet, with no corner outside it.

All of these allow for a little rounding. A push is rounded down to 0.1 N, and over a slanted edge
it may be a further 0.1% low. A leaf that's part way open may be counted as reaching 0.01% further.
Each part's moment may be out by less than a microgram at a millimetre. "Any distance", "any angle"
and "any direction" mean those that fractions can give, which come as close as you like to every
other.

Only tested:
- Reading the description, where fully open parts end up, which loads go with a part, and where a
  `when open` load is when its part isn't fully open.
- Refusing a board that's mostly inside another, a part that opens through something, and a
  `when open` load that's on its part's shut boards.
- That it takes one fixed board to come between ballast and a part, and that no other space is
  refused as moving.
- Refusing what's past the wall, which is what keeps ballast clear of it, and refusing an anchor
  that's too low or has nothing to fix it to.
- That a suggested anchor has a board to go on, and is as high as it can be, and the least height
  that's given if that's too low.
- The order of the corners' rows.
- The angle or the "ajar" that's printed, and that a leaf which is worst at an end of its swing gets
  no allowance.
- Printing the report, and the exit code.
- Sliding, the list of overhanging loads, the empty weight, and which of several ties is reported.
- That a remedy is found when there is one, that any but bags is no larger than it needs to be, and
  the "At least" figure for ballast that won't fit.
- That ballast is only left loose when no number of its bags would do, the reason that's given, and
  that bags change nothing else in the report.
- That an "It then takes" or "Without its anchor" figure isn't too small, and the side that it or
  "No anchor will do" names.
- That feet which enclose an area get an outline, and that the largest numbers don't overflow.

The tests draw hundreds of random pieces, with every kind of drawer and swing, fittings, interlocks
that overlap, and walls and anchors on every side. They compare the printed report with a separate,
slow model, and try its pushes with the parts open by random amounts, and in random directions. They
also build the printed advice into the description, by weight, by depth, by the bag, by wider feet
and by an anchor, and see the piece pass.
