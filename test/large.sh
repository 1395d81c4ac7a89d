#!/bin/sh
# Runs the built program, $PROGRAM, on patterns far larger than anyone folds by hand.
set -eu

# Miura's fold on 300 by 300 cells, drawn as 180,000 short creases.
awk 'function corner(column, row) { return column + (column % n && row % 2 ? 0.3 : 0) "," row }
BEGIN {
  n = 300
  print "sheet 0,0 300,0 300,300 0,300"
  for (row = 0; row < n; row++) for (column = 0; column < n; column++) {
    print (column % 2 ? "valley" : "mountain"), corner(column, row), corner(column, row + 1)
    print ((row + column) % 2 ? "mountain" : "valley"), corner(column, row), corner(column + 1, row)
  }
}' > miura
"$PROGRAM" miura > out
grep -qF 'Locally foldable (89,401 interior vertices, none failing)' out

# Creases from edge to edge, whose vertices are all crossings, and all fail.
awk 'BEGIN {
  print "sheet 0,0 300,0 300,300 0,300"
  for (i = 1; i < 300; i++) print "valley " i ",0 " i ",300\nmountain 0," i " 300," i
}' > grid
code=0
"$PROGRAM" grid > out || code=$?
test "$code" = 1
test "$(grep -c "^vertex .* don't differ by two$" out)" = 89401

# One vertex with 2,000 creases at equal angles.
awk 'BEGIN {
  n = 2000
  print "sheet -1,-1 1,-1 1,1 -1,1"
  for (i = 0; i < n; i++) {
    x = cos(8 * atan2(1, 1) * i / n); y = sin(8 * atan2(1, 1) * i / n)
    reach = sqrt(x * x > y * y ? x * x : y * y)
    printf "%s 0,0 %.9f,%.9f\n", (i <= n / 2 ? "mountain" : "valley"), x / reach, y / reach
  }
}' > fan
"$PROGRAM" fan > out
grep -qF 'Locally foldable (1 interior vertex, none failing)' out
