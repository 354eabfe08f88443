# Lengths are in millimetres. X runs to the right, Y to the back, and Z up from the floor.
piece: Play table
push: 45 N

material spotted gum: 990 kg/m3

foot: 45 x 45 at 0 0
foot: 45 x 45 at 755 0
foot: 45 x 45 at 0 555
foot: 45 x 45 at 755 555

board leg: spotted gum 45 x 45 x 480 at 0 0 0
board leg: spotted gum 45 x 45 x 480 at 755 0 0
board leg: spotted gum 45 x 45 x 480 at 0 555 0
board leg: spotted gum 45 x 45 x 480 at 755 555 0
board top: spotted gum 800 x 600 x 19 at 0 0 480

leaf left flap: hinge at 0 0 480 swings down to left
  board flap: spotted gum 19 x 600 x 250 at -19 0 230
  load leaning child: 10 kg at -250 300 499 when open
end

leaf right flap: hinge at 800 0 480 swings down to right
  board flap: spotted gum 19 x 600 x 250 at 800 0 230
  load leaning child: 10 kg at 1050 300 499 when open
end
