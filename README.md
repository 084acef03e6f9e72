# Knitting Motif Finder

Finds a motif in thousands of colorwork charts, even when it's mirrored, upside down or knitted in other colors.

    stet build -o tmp/motif
    tmp/motif index examples/charts --out tmp/patterns.index
    tmp/motif find tmp/patterns.index examples/star.motif --margin 1

The last of its finds is:

    Night scarf (examples/charts/scarf.chart:1): 1 find
      rows 3-9, stitches 4-10, as drawn, with . # knitted as b w
       b b b b b b b b b  10
        ┌─────────────┐
       b│b b w b w b b│b  9
       b│b b w w w b b│b  8
       b│w w w b w w w│b  7
       b│b w b b b w b│b  6
       b│w w w b w w w│b  5
       b│b b w w w b b│b  4
       b│b b w b w b b│b  3
        └─────────────┘
       b b b b b b b b b  2

    3 finds in 2 of 3 charts.

Rows count from the bottom and stitches from the right, as a chart is knitted. To type a motif in, and only list the charts that have it:

    printf '###\n#.#\n..#\n' | tmp/motif find tmp/patterns.index - --list

`index` takes files, and folders in which it looks for `.chart` files. Run it again when the charts change. `find` exits with 1 if there are no finds, and both exit with 2 for any trouble.

## Charts
A chart is UTF-8 text with one character for each stitch, and any visible character can be a color.

    round: Aino's thumb
    note: A line like this is ignored.
    xxx...xxx...
    x.x...x.x...
    x.....x.....

Each chart in a file starts with `round: NAME` or `flat: NAME`. The first may go without, and is then flat. A motif is a file with one chart.

A match pairs the motif's colors one to one with the chart's, and the background is a color like any other. It may cross the side edge only in a round chart. NOTES.md has the finer rules.

## How it works
Each square of 4 by 4 stitches gets a 24-bit key, which says only which neighbors match (src/squares.stet). The index has a gap-coded list of where each key occurs, and the charts packed in bit planes (src/index.stet). For each distinct mirror image, a search reads the list of its rarest square, and checks those places, up to 56 at a time (src/search.stet). For a motif that's under 4 stitches either way, it checks every place.

With 5,000 charts of 60 by 80 stitches, on four cores, indexing takes 0.5 to 3 s and the index has 35 to 105 MB, the most for random noise in four colors. A search takes about 15 ms, or 100 ms for a motif that's too small to index.

## What's proved
- Each place that the search finds in a chart lies between its top and bottom, covers no stitch twice, and crosses the side edge only if the chart is round.
- A square's key doesn't change when it's knitted in other colors.
- No bytes can crash the decoder of a gap-coded list, and what it returns is in order and in range.
- The only way that the program changes files is by saving the index. `find` never does that, and `index` does so only if reading the charts reported no problem, and its check of the file to be replaced has passed.

## What's checked as it runs
Each part of the index is compared with its checksum when it's read.

## What's only tested
- That every match is found, once, and that its colors pair one to one. The search is compared with a plain model on generated charts, and on every two-color motif of ten small sizes. A script also plants a motif in 5,000 charts.
- That packing, gap coding and the index file give back what was put in, and that packed charts give the right keys.
- That a damaged index gives the right answer or none, and that a crash or a power cut leaves the old index or the new one.
- That the check before replacing a file tells an index from other files.
- Reading charts, and the wording, numbering and drawing of finds.
