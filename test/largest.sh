#!/bin/sh
# Runs pieces at the limit of 65,536 combinations, and just past it, through the built program.
set -eu

# Describes a piece that fails, with this many drawers. Ballast and wider feet are sized for it, and
# an anchor too once it has a wall.
piece() {
  cat <<END
push: 500 N
material pine: 500 kg/m3
material steel: 7850 kg/m3
foot: 1000 x 500 at 0 0
board top: pine 1000 x 500 x 100 at 0 0 900
ballast base: steel 1000 x 500 x 100 at 0 0 0
END
  seq "$1" | awk '{
    print "drawer d" $1 ": slides 400 to front"
    print "board tray: pine 100 x 100 x 1 at 0 0 850"
    print "end"
  }'
}

# Checks the exit code for the description on standard input, and looks for each text in the output.
expect() {
  code=0
  "$PROGRAM" - > out 2>&1 || code=$?
  [ "$code" = "$1" ] || { echo "expected exit code $1, but got $code: $(cat out)"; exit 1; }
  shift
  for text in "$@"; do
    grep -qF -- "$text" out || { echo "expected '$text', but got: $(cat out)"; exit 1; }
  done
}

piece 16 | expect 1 'Checked 65,536 combinations' 'kg of steel in base' 'Extend the feet'
piece 17 | expect 2 'too many to check'

# Bags are checked over every combination too, whether they're the lightest or the heaviest.
piece 16 | sed '/^ballast/s/$/ in 0.1 kg bags/' | expect 1 'Checked 65,536' 'bags of steel in base'
piece 16 | sed '/^ballast/s/$/ in 100 kg bags/' | expect 1 'Checked 65,536' '2 bags of steel in base'

# Each drawer may have a child who's worst when it's ajar, and a knob over the ballast.
piece 16 | awk '/^end/ {
  print "load child: 0.1 kg at 50 600 851 when open"
  print "fitting knob: 0.01 kg at 50 50 850"
} 1' | expect 1 'Checked 65,536' 'd16 (ajar)' 'kg of steel in base' 'Extend the feet'

# A wall and a weak anchor add a check without the anchor, and a third remedy.
anchored() { piece 16; echo 'wall: back at 550'; echo 'anchor: 100 N at 1000'; }
anchored | expect 1 'Checked 65,536' 'Without its anchor' 'No feet that stop' 'No anchor will do'
anchored | sed 's/push: 500/push: 90/' \
  | expect 1 'Checked 65,536' 'kg of steel in base' 'Extend the feet' 'Fix it to the wall'

# With one interlock over them all, it takes 65,535 drawers to reach the limit.
{ piece 65535; echo "interlock: $(seq -f 'd%.0f' -s , 65535)"; } \
  | expect 1 'Checked 65,536 combinations' 'kg of steel in base' 'Extend the feet'

# Sixteen doors reach the limit too, whatever their angles. Each is worst part way.
{ piece 0; seq 16 | awk '{
  print "leaf d" $1 ": hinge at 0 0 0 swings right to front to left"
  print "board door: pine 300 x 20 x 100 at 0 -20 700"
  for (n = 1; n <= 100; n++) print "load toy: 0.01 kg at " 3 * n " " n * $1 % 200 - 100 " 750"
  print "end"
}'; } | expect 1 'Checked 65,536 combinations' 'd16 (90 degrees)' 'Extend the feet'
