# tipcheck

tipcheck tells you whether a piece of homemade furniture would tip over. You describe its boards,
feet, drawers and leaves in a text file, with the loads that it may carry and the push that it has
to resist. tipcheck tries every combination of open and shut parts, and finds the smallest push that
tips the piece. If the piece fails, it works out the ballast, the wider feet or the wall anchor that
would make it pass.

It isn't a test to any safety standard, and it's no reason to leave tall furniture unanchored. Read
[what it can miss](#what-it-can-miss) before you rely on a pass.

## Checking a piece

From this folder, build the command, and then run it on the example chest of drawers:

    stet release -o out/tipcheck
    out/tipcheck examples/chest.txt

The second command prints this report:

    Three-drawer chest
    FAILS: it doesn't resist a push of 45 N at 819 mm above the floor.
    It weighs 29.4 kg empty. Checked 6 combinations of open and shut parts.

    Footprint outline
      Edge   From        To          Tips with  Open
      front  (0, 0)      (800, 0)      no push  top, bottom
      right  (800, 0)    (800, 450)    141.0 N  nothing
      back   (800, 450)  (0, 450)       84.4 N  nothing
      left   (0, 450)    (0, 0)        141.0 N  nothing

    Worst arrangement
      Open: top, bottom
      Overhanging loads: clothes, clothes, toddler
      It falls to the front with no push at all.

    To pass with ballast
      Fix 18.9 kg of dry sand in the plinth, spread evenly, 81 mm deep.
      The space holds 33.0 kg. It then takes 45.1 N to tip, to the front.

    To pass with wider feet
      Extend the feet 119 mm to the front.
      The outline becomes (0, -119), (800, -119), (800, 450), (0, 450).
      It then takes 45.1 N to tip, to the front.

The second line is the verdict. A piece passes only if it takes more to tip than the push that it
has to resist, so a tie fails.

The table has a row for each edge of the footprint, which is the shape of a string pulled tight
around the feet. A row gives the push that tips the piece over that edge, rounded down to 0.1 N, and
the parts that are open when it's easiest.

The worst arrangement is the row with the least push. This chest falls by itself when two drawers
are open and a toddler is on the bottom one. If a piece does need a push, the report also says
whether it would slide or tip first. The remedies come last, and any one of them is enough.

An open part may be open by any amount, so each edge is checked with it at its worst, for the
verdict and for every remedy. However far it's open, it's simply open for interlocks and for the
count of combinations. The report says where it stands:

- A plain name, such as `tray` or `door`, means that the part is worst when it's fully open, or that
  this ties for worst.
- `tray (ajar)` means that a drawer is worst in its shut place, with its `when open` loads on it.
- `door (30 degrees)` gives a leaf's worst angle from shut, to the nearest 15 degrees. It becomes
  `door (ajar)` if that rounds to 0, and just `door` if it rounds to fully open.

The exit code is 0 if the piece passes, 1 if it fails, and 2 if it can't be checked. It's 3 if the
report couldn't be written, or 141 if that's because a pipe was closed.

## Describing your own piece

Copy [the chest](examples/chest.txt) or [the play table](examples/play-table.txt), and change it. Or
start from this small stand, which has a solid body and one drawer on top:

    piece: Stand
    push: 45 N
    material pine: 510 kg/m3
    foot: 400 x 400 at 0 0
    board body: pine 400 x 400 x 500 at 0 0 0
    drawer tray: slides 300 to front
      board floor: pine 360 x 380 x 12 at 20 0 500
      load books: 5 kg at 200 190 540
    end

Save that as `stand.txt`, and run `out/tipcheck stand.txt`. It passes, since it takes 143.9 N to
tip. Every description needs a push, a foot and a board. If tipcheck refuses one, it tells you why.

Lengths are whole millimetres. Stand in front of the piece, and measure from any spot on the floor,
such as its front left corner. X runs to the right, Y to the back and Z up. A size is width x depth
x height. It's placed `at` its front, left, bottom corner, with every part shut. A `#` starts a
comment.

| Line | What it says |
|-|-|
| `piece: Toy chest` | The report's title. Optional. |
| `push: 45 N at 900` | The push to resist, from any side. There's no default. 10 N is about 1 kg. Without `at`, it's as high as any board reaches, shut or fully open. |
| `friction: 0.4` | How well the feet grip the floor. It's 0.4 if left out. |
| `material pine: 510 kg/m3` | The density of a timber or of ballast. It comes before its first use. |
| `foot: 45 x 45 at 0 0` | A patch that touches the floor. It weighs nothing, so a leg is a board as well. A castor is `0 x 0`, placed where it's swivelled furthest in. |
| `board top: pine 800 x 450 x 19 at 0 0 800` | A piece of timber. |
| `fitting runners: 2.4 kg at 400 225 480` | Something that's always there, placed by its centre. |
| `load books: 20 kg at 400 200 900` | Something that may be there, placed by its centre. It's never relied on to hold the piece down. |
| `drawer top: slides 350 to front` | Starts a drawer, which slides to `front`, `back`, `left` or `right`. |
| `leaf flap: hinge at 0 0 480 swings down to left` | Starts a leaf, a lid or a door. Give any point on the hinge, and the way the leaf points from it when shut and when open. A top that flips over `swings right to up to left`, and a door that folds right back `swings right to front to left`. |
| `load child: 15 kg at 400 -340 385 when open` | A load that's only on a part when it's open. Give its place with the part fully open. It slides with a drawer. It swings with a door, meaning a leaf whose hinge is upright, and may be on it at any angle. On any other leaf, it's only there when that's fully open. |
| `end` | Ends a drawer or a leaf. The boards, fittings and loads since its start move with it. |
| `interlock: top, middle` | Only one of these parts can be open at a time. It comes after them. |
| `ballast the plinth: dry sand 762 x 200 x 140 at 19 243 39` | The one empty space where ballast may go, and its material. It has to stay put, so it can't be in a drawer or on a leaf. Optional. |
| `ballast the plinth: dry sand 762 x 200 x 140 at 19 243 39 in 5 kg bags` | The same, for ballast that comes in bags. A bag weighs from 0.1 to 100 kg, to one place at most. |
| `wall: back at 320` | The one wall that it stands against: its side, and its Y (`front`, `back`) or X (`left`, `right`). Optional. |
| `anchor: 200 N at 1750` | One rigid bracket to that wall, with its rating and its height. It needs a fixed board that's 50 mm or less from the wall and spans that height, ends included. The height has to be at least half the push's. Optional. |

### Slips that are refused

Some slips would make a piece seem steadier than it is, so tipcheck refuses the ones that it can
see.

- Boards may overlap at a joint. But a board is refused if more than half its volume is inside one
  other board, where both are fixed or both belong to the same part.
- A part is refused if it would open through a fixed board. That means that one of its boards
  overlaps that board when it's fully open, or half way through a half turn. Touching is fine, and
  so is a board that the part already overlaps when it's shut.
- A `when open` load is placed with its part fully open, though everything else is placed shut. So
  it's refused if, seen from above, it lies on one of its own part's shut boards, edges included.
  That's so even if it really is there when the part is open.

### Where ballast may go

Ballast has to stay put, so a space that's in or on a shut drawer or leaf is refused. That's a space
over one of the part's boards, with no fixed board between, that starts no higher than the part's
top. A fixed board only comes between if, seen from above, that one board covers all of their
overlap. So a runner isn't enough, and nor is a shelf that's described as several slats.

A part's fitting counts here as a board of no size, at its centre, also for the part's top. One
that's inside the space gets the same refusal, though touching the space's sides or top is fine.

### Ballast by the bag

If the ballast line ends with a bag's weight, the ballast is rounded up to whole bags. They're taken
to lie as loose ballast does: at the material's density, spread evenly over the floor of the space.
With `in 5 kg bags`, the chest's advice becomes:

    To pass with ballast
      Fix 4 bags of dry sand in the plinth, 20.0 kg in all, spread evenly.
      The space holds 33.0 kg. It then takes 49.6 N to tip, to the front.

Rounding up can overfill the space, or tip the piece another way if the space overhangs the feet.
Then the report says so, and gives the advice for loose ballast. Smaller bags may do. With
`in 17 kg bags`, the chest gets:

    To pass with ballast
      Whole bags won't fit, so use loose ballast.
      Fix 18.9 kg of dry sand in the plinth, spread evenly, 81 mm deep.
      The space holds 33.0 kg. It then takes 45.1 N to tip, to the front.

### A wall and an anchor

The wall alone holds nothing, since families move furniture. A foot, board, fitting or ballast space
that's past it is refused. Touching is fine, and loads aren't checked. Parts are checked shut, fully
open, and half way through a half turn. Suggested feet may touch the wall, but never pass it.

An anchor is a rigid bracket, which holds level and square to the wall, both toward it and away. It
has to be at half the push's height or higher, and a lower one is refused. The lower it is, the
harder the feet have to grip to keep from kicking out.

Only a quarter of the rating counts, as fixings vary. Each edge gains a moment of that quarter,
times the height, times the cosine of the edge's angle to the wall. The table, the verdict, ballast
and wider feet all count it. Anchors get left off, so the report's fourth line says what the piece
takes without one.

An anchor can't stop a fall along the wall, so an edge that's square to the wall gains nothing.
Where the outline ends in a point in such a direction, the piece is also checked about that corner.
Its row comes last, with the same From and To.

A piece that fails, and has a wall, gets a third remedy. It replaces any anchor that's described,
and has the least rating that passes. It goes at the top of the highest fixed board that's within
50 mm of the wall. With `wall: back at 500`, the chest's report ends:

    To pass with an anchor
      Fix it to the wall at 819 mm, with an anchor rated for 320 N or more.
      It then takes 47.5 N to tip, to the front.

If that would be below half the push's height, the advice is one line, with the least height:

    An anchor would be too low. It has to be fixed at 900 mm or higher.

## What it can miss

Each of these can pass a piece that tips, or give advice that doesn't work, so check them by eye.

The sums take some things for granted:

- They assume a rigid piece, a hard, level floor and a steady, level push.
- **A slack strap isn't an anchor.** It holds nothing until the piece is already leaning, so don't
  describe one as an anchor.
- **An anchored piece's feet are taken to grip as much as the push.** That isn't checked, whatever
  the friction, so take care on castors or a slippery floor.
- The default push height leaves out a half turn's upright position. If a lid stands higher on its
  way over than anything does at rest, give the push a height.
- A `when open` load on a flap or a lid is only counted when that's fully open. So a flap that folds
  right down is never checked with a child on it while it's level.

Some slips in a description are accepted:

- A foot counts even if nothing stands on it, so a stray one makes the footprint too large.
- A fitting that's entered twice is weighed twice, and can hold the piece down.
- Boards that overlap at a joint are both weighed in full, which can make a piece seem steadier than
  it is.
- A misplaced `when open` load is missed if it's clear of its part's shut boards.
- A part that's said to open the wrong way is missed if it opens into empty space, only meets a
  board on the way, or opens through a board that it overlaps when it's shut. Parts aren't checked
  against each other, so a door may swing in through a drawer. Check each direction.
- A leaf that only scrapes the wall on its way is missed.

Ballast may be suggested where it can't go:

- A ballast space is accepted in mid air, or where a door only sweeps through it.
- If a drawer's floor is described as a fitting, a space in that drawer is missed when it's clear of
  the fitting's centre. Describe a drawer's floor as a board.
- A bag's own size and shape aren't checked, so bags may be suggested for a slot that's too narrow.

## What's proved and what's only tested

The proofs are about the sums and a few refusals, in runs that finish. Reading the description's
lines and printing the report are only tested. The sums take gravity as 9.80665 m/s2, and anchors
and bags to behave as described above.

Below, "however it's left" means with any allowed parts open, each open drawer out by any distance,
each open leaf at any angle, and any loads taken off. It doesn't cover a `when open` load on a flap
or a lid that's part way open.

These are proved:

- Every allowed combination is listed exactly once, and none opens two interlocked parts. A piece is
  refused for too many exactly when there are more than 65,536.
- However it's left, nothing less than the worst push tips the piece, in any direction, anchored or
  not. It passes exactly when that push is more than the one to resist.
- Likewise, nothing less than the "Without its anchor" figure tips the piece without one.
- An anchor adds nothing against a fall along its wall, and the wall alone adds nothing at all.
- No anchor is counted or suggested below half the push's height.
- The table has a row for each edge, in order, and then for each corner of an anchored piece that
  points along the wall. Each row gives the worst allowed combination for that edge or corner, and
  the worst arrangement is a row with the least push.
- No push in the table is too small: with that row's parts open, each at its worst, and its
  overhanging loads on, 0.1 N more tips the piece.
- Suggested ballast takes up no more room than its space has, whether it's given by weight, by depth
  or in bags.
- The weight that's given for bags is exactly that many bags, and with one bag fewer the piece
  fails. Bags are only suggested if the description gives a bag's weight.
- No description is accepted whose ballast would be in or on a shut part's boards or fittings. At
  every point where the space is over one, a fixed board is between, unless the whole space is above
  the part's top.
- Suggested feet don't pass the wall.

These are checked on every run, by checks that are proved to mean this:

- With any one suggested remedy, the piece resists the push in any direction, however it's left.
  That holds for ballast by its weight, by its bags, and by its depth if one is given. It holds for
  a stronger anchor at the same height, too.
- Nothing less than a remedy's "It then takes" figure tips the piece, and that's more than the push
  to resist. For ballast, it's the figure for the weight.
- The outline is a closed loop through corners of the feet, with no corner outside it.

All of these allow for a little rounding. A push is rounded down to 0.1 N, and over a slanted edge
it may be a further 0.1% low. A leaf that's part way open may be counted as reaching 0.01% further.
Each part's moment may be out by less than a microgram at a millimetre. "Any distance", "any angle"
and "any direction" mean those that fractions can give, which come as close as you like to every
other.

These are only tested:

- The description is read as written, and fully open parts end up in the right places. Each load
  goes with the right part, and a `when open` load is in the right place when that isn't fully open.
- A board that's mostly inside another is refused. So is a part that opens through something, and a
  `when open` load that's on its part's shut boards.
- It takes one fixed board to come between ballast and a part, and no other space is refused as
  moving.
- What's past the wall is refused, which is what keeps ballast clear of it. So is an anchor that's
  too low or has nothing to fix it to.
- A suggested anchor has a board to go on, and is as high as it can be. If that's too low, the least
  height that's given is right.
- The corners' rows come in the right order.
- The angle or the "ajar" that's printed is right, and a leaf that's worst at an end of its swing
  gets no allowance.
- The report prints what was found, and the exit code matches it.
- Sliding, the list of overhanging loads and the empty weight are right, and so is the choice among
  ties.
- A remedy is found when there is one, and any but bags is no larger than it needs to be. The "At
  least" figure for ballast that won't fit is right.
- Ballast is only left loose when no number of its bags would do, and the right reason is given.
  Bags change nothing else in the report.
- An "It then takes" or "Without its anchor" figure isn't too small. It names the right side, and so
  does "No anchor will do".
- Feet that enclose an area get an outline, and the largest numbers don't overflow.

The tests draw hundreds of random pieces, with every kind of drawer and swing, fittings, interlocks
that overlap, and walls and anchors on every side. They compare the printed report with a separate,
slow model, and try its pushes with the parts open by random amounts, and in random directions. They
also build the printed advice into the description, by weight, by depth, by the bag, by wider feet
and by an anchor, and see the piece pass.
