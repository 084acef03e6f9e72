#!/bin/sh
# Tries the built program, $PROGRAM, on real files, links and pipes. It runs in an empty folder.
set -eu

mkdir charts
printf 'round: Cuff\n#...#.\n.#.#..\n..#...\n' > charts/cuff.chart
ln -s cuff.chart charts/same.chart

test "$("$PROGRAM" index charts --out db)" = 'Indexed 1 chart with 18 stitches from 1 file.'
test "$(printf '#.\n' | "$PROGRAM" index /dev/stdin --out piped)" = \
  'Indexed 1 chart with 2 stitches from 1 file.'

# A file that's saved under the index's name while the charts are being read is kept.
mkfifo slow
"$PROGRAM" index slow --out late 2> err &
{ echo 'my notes' > late; echo '#.'; } > slow
code=0
wait $! || code=$?
test "$(cat late)" = 'my notes'
test "$code" = 2
test "$(cat err)" = "motif: late: this isn't a motif index, so it won't be replaced"

printf '.#\n..\n' | "$PROGRAM" find db - > out
grep -q 'across the side edge' out

code=0
printf 'abc\n' | "$PROGRAM" find db - > out || code=$?
test "$code" = 1

# A mark in another encoding isn't taken for a character.
code=0
printf '#.\n' | "$PROGRAM" find db - --any "$(printf '\344')" > out 2> err || code=$?
test "$code" = 2
test "$(cat out err)" = 'motif: --any must be one character that could be a stitch'

# Output that's lost is trouble like any other.
for command in 'index charts --out db' 'find db charts/cuff.chart' 'find db charts/cuff.chart -l' \
  'find db charts/cuff.chart --off 1' 'find db charts/cuff.chart --off 1 -l' \
  'find db charts/cuff.chart --brief'; do
  code=0
  "$PROGRAM" $command > /dev/full 2> err || code=$?
  test "$code" = 2
  test "$(cat err)" = 'motif: standard output: the disk is full'
done

"$PROGRAM" --help | grep -q usage
