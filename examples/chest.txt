# Lengths are in millimetres. X runs to the right, Y to the back, and Z up from the floor.
piece: Three-drawer chest
push: 45 N
friction: 0.4

material pine: 510 kg/m3
material ply: 600 kg/m3
material dry sand: 1550 kg/m3

# The sides stand on the floor.
foot: 19 x 450 at 0 0
foot: 19 x 450 at 781 0

board left side:  pine 19 x 450 x 800 at 0 0 0
board right side: pine 19 x 450 x 800 at 781 0 0
board top:        pine 800 x 450 x 19 at 0 0 800
board base:       pine 762 x 443 x 19 at 19 0 20
board back:       ply 762 x 7 x 800 at 19 443 0
fitting runners:  2.4 kg at 400 225 480

drawer top: slides 350 to front
  board front: pine 756 x 19 x 200 at 22 0 595
  board tray:  ply 736 x 400 x 12 at 32 19 595
  load clothes: 5 kg at 400 220 680
end

drawer middle: slides 350 to front
  board front: pine 756 x 19 x 200 at 22 0 390
  board tray:  ply 736 x 400 x 12 at 32 19 390
  load clothes: 5 kg at 400 220 475
end

drawer bottom: slides 350 to front
  board front: pine 756 x 19 x 200 at 22 0 185
  board tray:  ply 736 x 400 x 12 at 32 19 185
  load clothes: 5 kg at 400 220 270
  load toddler: 15 kg at 400 -340 385 when open
end

interlock: top, middle

ballast the plinth: dry sand 762 x 200 x 140 at 19 243 39
