# Knitting Motif Finder

Finds a motif in thousands of colorwork charts, even when it's mirrored, upside down or knitted in other colors.

    stet build -o tmp/motif
    tmp/motif index examples/charts --out tmp/patterns.index
    tmp/motif find tmp/patterns.index examples/star.motif --margin 1

The last of its finds is:

    Night scarf (examples/charts/scarf.chart:1): 1 find
      rows 3-9, stitches 4-10, as drawn, with . # knitted as b w
       b b b b b b b b b  10
        ┌─────────────┐
       b│b b w b w b b│b  9
       b│b b w w w b b│b  8
       b│w w w b w w w│b  7
       b│b w b b b w b│b  6
       b│w w w b w w w│b  5
       b│b b w w w b b│b  4
       b│b b w b w b b│b  3
        └─────────────┘
       b b b b b b b b b  2

    3 finds in 2 of 3 charts.

Rows count from the bottom and stitches from the right, as a chart is knitted. To type a motif in, and only list the charts that have it:

    printf '###\n#.#\n..#\n' | tmp/motif find tmp/patterns.index - --list

`index` takes files, and folders in which it looks for `.chart` files. Run it again when the charts change. `find` exits with 1 if there are no finds, and both exit with 2 for any trouble.

## Charts
A chart is UTF-8 text with one character for each stitch, and any visible character can be a color.

    round: Aino's thumb
    note: A line like this is ignored.
    xxx...xxx...
    x.x...x.x...
    x.....x.....

Each chart in a file starts with `round: NAME` or `flat: NAME`. The first may go without, and is then flat. A motif is a file with one chart.

A match pairs the motif's colors one to one with the chart's, and the background is a color like any other. It may cross the side edge only in a round chart. NOTES.md has the finer rules.

## How it works
Each square of 4 by 4 stitches gets a 15-bit key, which says only which neighbors match (src/keys.stet). The index has a gap-coded list of the even rows where each key occurs (src/row_lists.stet). It also has the charts, packed in strips of 8 rows, with one bit for a stitch if no row has more than two colors (src/strips.stet).

A search reads the list of the motif's rarest square, and thins it out with the next rarest (src/leads.stet). It then reads only the charts that are left, and checks 1,024 places at a time (src/matcher.stet). For a motif that's under 4 stitches wide or 5 rows high, it checks every chart. Once all the finds are counted, their pictures are made on every core (src/answer.stet).

An index from the first version can still be searched, but it's converted each time, which takes about 70 ms for the library below. Run `index` again to get the speed.

## Speed
These times are for the library in TICKET.md, 20,000 charts with 108 million stitches, on four cores and with the output thrown away. The index has 29 MB.

| | Time | Memory |
|-|-|-|
| Indexing | 0.12 s | 16 MB |
| A motif that's in no chart | under 1 ms | 2.5 MB |
| A typical star or figure | 2 to 3 ms | under 9 MB |
| A small border, listed | 5 ms | under 9 MB |
| A small border, with a million finds drawn | 25 ms | 9 MB |

A million pictures are 280 MB of text, so whatever reads them usually sets the pace. Charts are slower to index if a row has three colors, and slower to index and draw if a symbol isn't ASCII.

    python3 bench/make_load.py tmp/load
    python3 bench/time_load.py tmp/motif tmp/load

## What's proved
- The columns where a find may start are exactly those where it stays inside a flat chart, or covers no stitch of a round one twice. That the search keeps to them is only tested.
- A square's key doesn't change when it's knitted in other colors, or mirrored from left to right.
- No bytes can crash the decoder of a gap-coded list, and what it returns is in order and in range.
- The only way that the program changes files is by saving the index. `find` never does that, and `index` does so only once its check of the file to be replaced has passed.
- Writing the new index fails if the list of problems with the charts isn't empty. That every problem gets on that list, and that the old index then stays, is only tested.

## What's checked as it runs
Each part of the index is compared with its checksum when it's read.

## What's only tested
- That every match is found, once, and that its colors pair one to one. The search is compared with a plain model on generated charts, and on every two-color motif of ten small sizes. One script plants a motif in 5,000 charts, and another compares all that's printed for 300 charts with a model.
- That each find lies between its chart's top and bottom, and crosses the side edge only if the chart is round.
- That the quick ways of reading a chart and of drawing a find give what the plain ones do.
- That packing, gap coding and the index file give back what was put in, and that packed charts give the right keys.
- That a damaged index gives the right answer or none, and that a crash or a power cut leaves the old index or the new one.
- That an index from the first version gives the same answers as a new one.
- That the check before replacing a file tells an index from other files.
- Reading charts, and the wording, numbering and drawing of finds.
