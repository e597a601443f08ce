# A wall with a window, and a brass sill below that, in centimeters.
v 0 0 0
v 400 0 0
v 400 250 0
v 0 250 0
v 150 100 0
v 150 200 0
v 250 200 0
v 250 100 0
v 150 100 20
v 250 100 20

# This face goes round the wall, in to the window, round that the other way, and back.
usemtl plaster
f 1 2 3 4 1 5 6 7 8 5

usemtl worn brass
f 5 9 10 8
