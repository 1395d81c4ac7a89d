#!/bin/sh
# Runs the built program, $PROGRAM, on patterns far larger than anyone folds by hand.
set -eu
. "$(dirname "$0")/helpers.sh"

# Prints Miura's fold on $1 by $1 cells, in the text format, with a crease for each side of a cell.
miura() {
  awk -v n="$1" 'function corner(column, row) {
    return column + (column % n && row % 2 ? 0.3 : 0) "," row
  }
  BEGIN {
    print "sheet 0,0", n ",0", n "," n, "0," n
    for (row = 0; row < n; row++) for (column = 0; column < n; column++) {
      from = corner(column, row)
      print (column % 2 ? "valley" : "mountain"), from, corner(column, row + 1)
      print ((row + column) % 2 ? "mountain" : "valley"), from, corner(column + 1, row)
    }
  }'
}

# This has 180,000 short creases.
miura 300 > miura
expect_exit 0 "$PROGRAM" miura
expect_text out 'Locally foldable (89,401 interior vertices, none failing)'
mv out expected

# The same, with a sliver split off the start of every crease.
awk -F '[ ,]' 'NR == 1 { print; next }
{
  share = 0.008 * (NR % 10) / 10
  joint = sprintf("%.9f,%.9f", $2 + share * ($4 - $2), $3 + share * ($5 - $3))
  print $1, $2 "," $3, joint "\n" $1, joint, $4 "," $5
}' miura > slivers
expect_exit 0 "$PROGRAM" slivers
cmp out expected

# The same fold on 128 by 128 cells of a sheet that's 1 across, turned by 17 degrees and written to
# six places. Rounding takes three of its vertices past 0.01 degrees.
miura 128 | awk -F '[ ,]' 'BEGIN { c = cos(17 * atan2(1, 1) / 45); s = sin(17 * atan2(1, 1) / 45) }
{
  printf "%s", $1
  for (i = 2; i < NF; i += 2) {
    x = $i; y = $(i + 1)
    printf " %.6f,%.6f", (x * c - y * s) / 128, (x * s + y * c) / 128
  }
  print ""
}' > rounded
expect_exit 0 "$PROGRAM" rounded
expect_text out 'Locally foldable (16,129 interior vertices, none failing)'
expect_exit 1 "$PROGRAM" rounded --tolerance 0.01
expect_text out 'Cannot fold flat (16,129 interior vertices, 3 failing)'

# Creases from edge to edge, whose vertices are all crossings, and all fail.
awk 'BEGIN {
  print "sheet 0,0 300,0 300,300 0,300"
  for (i = 1; i < 300; i++) print "valley " i ",0 " i ",300\nmountain 0," i " 300," i
}' > grid
expect_exit 1 "$PROGRAM" grid
test "$(grep -c "^vertex .* don't differ by two$" out)" = 89401

# A box around a third of them lists those, with the lines that they had without it.
awk -F '[(,)]' '/^vertex/ && $2 <= 150 && $3 >= 100' out > expected
echo 'Cannot fold flat (30,000 interior vertices in the box, 30,000 failing).' >> expected
expect_exit 1 "$PROGRAM" grid --box 150,100,-5,400
cmp out expected

# One vertex with 2,000 creases at equal angles. Two mountains lie around its second wedge, which
# gives the share $1 of its width to the fourth. The other creases are marked by the rule in $2.
fan() {
  awk -v share="$1" 'BEGIN {
    n = 2000
    print "sheet -1,-1 1,-1 1,1 -1,1"
    for (i = 0; i < n; i++) {
      angle = 8 * atan2(1, 1) * (i == 2 || i == 3 ? i - share : i) / n
      x = cos(angle); y = sin(angle)
      longer = sqrt(x * x > y * y ? x * x : y * y)
      printf "%s 0,0 %.9f,%.9f\n", ('"$2"' ? "mountain" : "valley"), x / longer, y / longer
    }
  }' > fan
}

fan 0 'i <= n / 2'
expect_exit 0 "$PROGRAM" fan
expect_text out 'Locally foldable (1 interior vertex, none failing)'

# Nearly every crease of this one can be crimped, in a vast number of orders that all get stuck.
fan 0.5 'i == 1 || i % 2 == 0'
expect_exit 1 "$PROGRAM" fan
expect_text out 'with 4 creases left: the narrowest (0.09 degrees) lies between two mountains'

# Miura's fold on 224 by 224 cells, which is 100,352 creases, as a .cp file and a FOLD file. Its
# boundary is in 1,000 pieces. On the disc, each is a side of its own, and the creases stop short.
tessellation() {
  miura 224 | awk -F '[ ,]' -v n=224 -v shape="$1" 'function stroke(type, from, to) {
    print type, from, to > "cells.cp"
    sub(" ", ",", from); sub(" ", ",", to)
    comma = count ? "," : ""
    printf "%s[%s],[%s]", comma, from, to > "points"
    printf "%s[%d,%d]", comma, 2 * count, 2 * count + 1 > "pairs"
    printf "%s\"%s\"", comma, substr("BMV", type, 1) > "letters"
    count++
  }
  function rim(i,  angle, side, t) {
    angle = 8 * atan2(1, 1) * i / 1000
    if (shape == "disc") return sprintf("%.12f %.12f", 112 + 160 * cos(angle), 112 + 160 * sin(angle))
    side = int(i / 250); t = n * (i % 250) / 250
    return side == 0 ? t " 0" : side == 1 ? n " " t : side == 2 ? (n - t) " " n : "0 " (n - t)
  }
  BEGIN { for (i = 0; i < 1000; i++) stroke(1, rim(i * 7 % 1000), rim((i * 7 + 1) % 1000)) }
  NR > 1 { stroke($1 == "mountain" ? 2 : 3, $2 " " $3, $4 " " $5) }'
  printf '{"vertices_coords":[%s],"edges_vertices":[%s],"edges_assignment":[%s]}' \
    "$(cat points)" "$(cat pairs)" "$(cat letters)" > cells.fold
}

tessellation square
for file in cells.cp cells.fold; do
  expect_exit 0 "$PROGRAM" "$file"
  expect_text out 'Locally foldable (49,729 interior vertices, none failing)'
  expect_exit 0 "$PROGRAM" "$file" --box 0,0,10.5,10
  expect_text out 'Locally foldable (100 interior vertices in the box, none failing)'
done

tessellation disc
for file in cells.cp cells.fold; do
  expect_exit 1 "$PROGRAM" "$file"
  expect_text out 'Cannot fold flat (50,624 interior vertices, 895 failing)'
done
