#!/bin/sh
# Tries the built program, $PROGRAM, on real files, links and pipes. It runs in an empty folder.
set -eu

mkdir charts
printf 'round: Cuff\n#...#.\n.#.#..\n..#...\n' > charts/cuff.chart
ln -s cuff.chart charts/same.chart

test "$("$PROGRAM" index charts --out db)" = 'Indexed 1 chart with 18 stitches from 1 file.'
test "$(printf '#.\n' | "$PROGRAM" index /dev/stdin --out piped)" = \
  'Indexed 1 chart with 2 stitches from 1 file.'

printf '.#\n..\n' | "$PROGRAM" find db - > out
grep -q 'across the side edge' out

code=0
printf 'abc\n' | "$PROGRAM" find db - > out || code=$?
test "$code" = 1

"$PROGRAM" --help | grep -q usage
