# Reviews

## 2027-01-07, after "Ballast by the bag"
No bug was found.

### What was tried
- 12,000 random pieces, of which 8,690 were accepted, against a separate model written for this
  review. They had drawers, every swing, interlocks, slanted outlines, walls, anchors and bags. The
  verdicts, pushes, open parts and angles agreed, and each remedy passed and was the least that did.
  Five pushes over slanted edges were 0.1 N low, which is within README.md's allowance.
- Bags at the ends of their range, in exact multiples, just filling and just overfilling the space,
  and misworded. In 1,255 descriptions, bags changed nothing but the ballast that's suggested.
- Odd names and numbers, materials named like "sand in bags", other line endings and encodings, the
  chest cut short at every character or given twice, a report as input, a link, and a full disk.
- 65,536 combinations on 360 feet (8 s), a door with 1,000 loads (1 s), and 20,000 boards (1 s).

### Gaps for the owner to decide
None of these breaks a stated rule, but the first five can each pass a piece that tips.

1. **A child on a drawer that's part way open.** Drawers are only checked shut and fully open, and a
   `when open` load only at the second. This stand passes, with 78.5 N. With the drawer 50 mm out
   (`slides 50`, and the child at `20 -60 490`), it fails, at 64.8 N to the back-left. Should such a
   load ride along with its drawer, as it does with a door?

       push: 70 N
       material pine: 500 kg/m3
       foot: 0 x 0 at 150 50
       foot: 0 x 0 at 650 50
       foot: 0 x 0 at 400 550
       board body: pine 800 x 600 x 200 at 0 0 500
       drawer d: slides 300 to front
         board tray: pine 760 x 400 x 10 at 20 0 480
         load child: 15 kg at 20 -310 490 when open
       end

2. **A lid that opens further gets a lower push.** The default height ignores a half turn's upright
   position. This box passes, with 60.6 N at 419 mm. If its lid only `swings front to up`, it fails,
   with 38.8 N at 800 mm. Yet the first lid can stand upright too. Should that height count?

       push: 45 N
       material pine: 500 kg/m3
       foot: 800 x 400 at 0 0
       board box: pine 800 x 400 x 100 at 0 0 300
       leaf lid: hinge at 0 400 400 swings front to up to back
         board lid: pine 800 x 400 x 19 at 0 0 400
       end

3. **A foot needn't be under anything.** The chest falls with no push. With a stray
   `foot: 19 x 450 at 0 -450`, it passes, with 84.4 N. Should a foot with no board on it be refused?
4. **Weight that's entered twice holds the piece down.** The chest with
   `fitting slab: 12 kg at 400 343 100` fails, at 16.8 N, and with that line twice it passes, with
   66.0 N. The play table fails a 95 N push, at 90.0 N. With its top entered again at a height of
   490, just under half inside the first, it passes, with 157.8 N.
5. **A part that's said to open the wrong way, into empty space.** Take the back and the toddler off
   the chest, and push with 30 N. It fails, at 14.8 N. With `slides 350 to back`, it passes, with
   39.9 N. README.md warns of this.
6. **Ballast may be suggested where it can't go.** The chest is told to put a 15 kg bag in a slot
   that's 20 mm wide (`push: 5 N`, and `762 x 20 x 700 at 19 423 39 in 15 kg bags`), as the ticket
   takes bags to be soft. A space that a door only sweeps through is accepted. So is one in mid air
   behind the chest (`at 19 450 39`), which asks for 11.8 kg where the plinth needs 18.9 kg.
