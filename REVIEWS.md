# Reviews

## 2027-01-07, a second review
One bug was found.

### The bug: ballast is suggested inside a drawer, if a runner laps the drawer's floor
**Input.** In examples/chest.txt, replace the ballast line with these two. The space is inside the
bottom drawer, and wholly over its tray. The runner is under just 6 mm of the space's 736 mm.

    board runner: pine 19 x 400 x 3 at 19 19 197
    ballast the bottom drawer: dry sand 736 x 400 x 140 at 32 19 200

**The right answer** is the refusal that it gets without the runner, with exit code 2:
`the space for ballast is in or on "bottom", which moves`. README.md says that ballast "can't be in
a drawer", and SPEC.md that suggested ballast must pass all the combinations. NOTES.md lets a space
off if there's a fixed board between it and the part, but over 99% of this one has none, and the
sand would go out with the drawer.

**What it did.** It accepted the space, with no warning, and exited with 1:

    Fix 29.6 kg of dry sand in the bottom drawer, spread evenly, 65 mm deep.
    The space holds 63.8 kg. It then takes 45.1 N to tip, to the front.

With that sand in the drawer (`fitting sand: 29.6 kg at 400 219 220`), the chest still "falls to the
front with no push at all". Without the toddler, following the advice makes it worse. It takes
28.6 N, is promised 45.1 N for 6.3 kg, and with that in the drawer takes 18.7 N. In another piece,
a runner that lapped the space by 1 mm was enough.

### What was tried
- 100,000 random descriptions, from 1 mm to the limits, of which about 36,000 were accepted. None
  panicked or took 2 s. About 28,500 of those were compared with a copy that was turned or mirrored,
  moved, and had its lines shuffled. The verdicts, pushes, angles, ballast and anchors agreed, but
  for two ties between "no push" and "0.0 N".
- The cases of all three tickets that have any, from the history, and a release built as README.md
  says.
- Missing, extra and odd arguments, a folder, closed streams, and pipes that stall for 35 s.
- A turntable with 360 loads (1.5 s), and 60 drawers interlocked pair by pair (0.4 s). 510 such
  drawers took 101 s, but that's 64,770 interlock lines, which no builder would write.

### More gaps for the owner to decide
These follow the six below. Each keeps to the stated rules, and can pass a piece that tips.

7. **A low anchor needs more grip than the feet have.** This piece is told to "Fix it to the wall at
   60 mm, with an anchor rated for 1980 N or more", and then passes, with 45.1 N. But the anchor
   then pulls with 491 N, so the feet have to grip with 446 N, and the report itself says that they
   slide at 137.4 N. By hand, with a bracket that only holds level, the feet kick out at about 34 N.
   Should an anchor count for no more than the push and the feet's grip together?

       push: 45 N
       material pine: 500 kg/m3
       foot: 800 x 300 at 0 0
       board plinth: pine 800 x 300 x 60 at 0 0 0
       board panel: pine 800 x 40 x 1740 at 0 130 60
       wall: back at 350

8. **A `when open` load that's placed with its part shut drops out.** Everything else is placed
   shut, so it's an easy slip. With `push: 10 N`, the chest falls with no push. With the toddler at
   `400 10 385`, on the shut drawer's front, it passes, with 28.5 N. Should a `when open` load be
   refused if it's far from its open part?
9. **A flap that folds right down never carries its child while it's level.** This passes, with
   35.7 N. If the flap stops level (`swings up to front`, and the child at `400 -300 400`), it falls
   with no push. README.md names this gap.

       push: 30 N
       material pine: 500 kg/m3
       foot: 800 x 400 at 0 0
       board box: pine 800 x 400 x 100 at 0 0 400
       leaf flap: hinge at 0 0 400 swings up to front to down
         board flap: pine 800 x 19 x 350 at 0 -19 400
         load child: 15 kg at 400 0 100 when open
       end

10. **A 1 mm overlap lets a drawer open through the back.** Take the toddler off the chest, push
    with 30 N, and make the trays 425 deep. It fails, at 29.5 N. With `slides 350 to back`, it
    passes, with 39.0 N, though with 400 mm trays that's refused. README.md warns of this.
11. **Ballast in a drawer whose floor isn't a board.** Give the chest the ballast line of the bug
    above, with no runner, and make the bottom tray `fitting tray: 2.12 kg at 400 219 191`. It gets
    the same wrong advice, since NOTES.md only refuses a space that's over one of a part's boards.

## 2027-01-07, after "Ballast by the bag"
No bug was found.

### What was tried
- 12,000 random pieces, of which 8,690 were accepted, against a separate model written for this
  review. They had drawers, every swing, interlocks, slanted outlines, walls, anchors and bags. The
  verdicts, pushes, open parts and angles agreed, and each remedy passed and was the least that did.
  Five pushes over slanted edges were 0.1 N low, which is within README.md's allowance.
- Bags at the ends of their range, in exact multiples, just filling and just overfilling the space,
  and misworded. In 1,255 descriptions, bags changed nothing but the ballast that's suggested.
- Odd names and numbers, materials named like "sand in bags", other line endings and encodings, the
  chest cut short at every character or given twice, a report as input, a link, and a full disk.
- 65,536 combinations on 360 feet (8 s), a door with 1,000 loads (1 s), and 20,000 boards (1 s).

### Gaps for the owner to decide
None of these breaks a stated rule, but the first five can each pass a piece that tips.

1. **A child on a drawer that's part way open.** Drawers are only checked shut and fully open, and a
   `when open` load only at the second. This stand passes, with 78.5 N. With the drawer 50 mm out
   (`slides 50`, and the child at `20 -60 490`), it fails, at 64.8 N to the back-left. Should such a
   load ride along with its drawer, as it does with a door?

       push: 70 N
       material pine: 500 kg/m3
       foot: 0 x 0 at 150 50
       foot: 0 x 0 at 650 50
       foot: 0 x 0 at 400 550
       board body: pine 800 x 600 x 200 at 0 0 500
       drawer d: slides 300 to front
         board tray: pine 760 x 400 x 10 at 20 0 480
         load child: 15 kg at 20 -310 490 when open
       end

2. **A lid that opens further gets a lower push.** The default height ignores a half turn's upright
   position. This box passes, with 60.6 N at 419 mm. If its lid only `swings front to up`, it fails,
   with 38.8 N at 800 mm. Yet the first lid can stand upright too. Should that height count?

       push: 45 N
       material pine: 500 kg/m3
       foot: 800 x 400 at 0 0
       board box: pine 800 x 400 x 100 at 0 0 300
       leaf lid: hinge at 0 400 400 swings front to up to back
         board lid: pine 800 x 400 x 19 at 0 0 400
       end

3. **A foot needn't be under anything.** The chest falls with no push. With a stray
   `foot: 19 x 450 at 0 -450`, it passes, with 84.4 N. Should a foot with no board on it be refused?
4. **Weight that's entered twice holds the piece down.** The chest with
   `fitting slab: 12 kg at 400 343 100` fails, at 16.8 N, and with that line twice it passes, with
   66.0 N. The play table fails a 95 N push, at 90.0 N. With its top entered again at a height of
   490, just under half inside the first, it passes, with 157.8 N.
5. **A part that's said to open the wrong way, into empty space.** Take the back and the toddler off
   the chest, and push with 30 N. It fails, at 14.8 N. With `slides 350 to back`, it passes, with
   39.9 N. README.md warns of this.
6. **Ballast may be suggested where it can't go.** The chest is told to put a 15 kg bag in a slot
   that's 20 mm wide (`push: 5 N`, and `762 x 20 x 700 at 19 423 39 in 15 kg bags`), as the ticket
   takes bags to be soft. A space that a door only sweeps through is accepted. So is one in mid air
   behind the chest (`at 19 450 39`), which asks for 11.8 kg where the plinth needs 18.9 kg.
