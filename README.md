# Knitting Motif Finder

This program finds a motif in thousands of colorwork charts, even when it's mirrored, upside down or knitted in other colors. If you remember a little star from a mitten, it shows you every chart that has that star, and where.

## A first search
Build the program once, with `stet build -o tmp/motif`. Then make an index of the example charts, and look for a star in it:

    $ tmp/motif index examples/charts --out tmp/patterns.index
    Indexed 3 charts with 443 stitches from 2 files.
    $ tmp/motif find tmp/patterns.index examples/star.motif --margin 1
    Aino's cuff (examples/charts/mittens.chart:1): 2 finds
      rows 3-9, stitches 10-16, as drawn, with . # knitted as . #
       . . . . . . . . .  10
        ┌─────────────┐
       .│. . # . # . .│.  9
       .│. . # # # . .│.  8
       .│# # # . # # #│.  7
       .│. # . . . # .│.  6
       .│# # # . # # #│.  5
       .│. . # # # . .│.  4
       .│. . # . # . .│.  3
        └─────────────┘
       . . . . . . . . .  2

      rows 3-9, stitches 22-4 across the side edge, as drawn, with . # knitted as . #
       . . . . . . . . .  10
        ┌─────────────┐
       .│. . # . # . .│.  9
       .│. . # # # . .│.  8
       .│# # # . # # #│.  7
       .│. # . . . # .│.  6
       .│# # # . # # #│.  5
       .│. . # # # . .│.  4
       .│. . # . # . .│.  3
        └─────────────┘
       . . . . . . . . .  2

    Night scarf (examples/charts/scarf.chart:1): 1 find
      rows 3-9, stitches 4-10, as drawn, with . # knitted as b w
       b b b b b b b b b  10
        ┌─────────────┐
       b│b b w b w b b│b  9
       b│b b w w w b b│b  8
       b│w w w b w w w│b  7
       b│b w b b b w b│b  6
       b│w w w b w w w│b  5
       b│b b w w w b b│b  4
       b│b b w b w b b│b  3
        └─────────────┘
       b b b b b b b b b  2

    3 finds in 2 of 3 charts.

Each find is drawn in a frame, and `--margin` says how many stitches to show around it. Rows count from the bottom and stitches from the right, as a chart is knitted.

A match pairs the motif's colors one to one with the chart's, and the background is a color like any other. It may cross the side edge only in a chart that's knitted in the round. NOTES.md has the finer rules.

## Writing a chart
A chart is UTF-8 text with a line for each row and one character for each stitch. Any visible character can be a color.

    round: Aino's thumb
    note: A line like this is ignored.
    xxx...xxx...
    x.x...x.x...
    x.....x.....

Each chart in a file starts with `round: NAME` or `flat: NAME`. The first may go without, and is then flat. A motif is written in the same way, in a file that has just one chart.

- A space can't be a stitch, so write the background with a character such as `.`. You may indent a chart's rows, as long as they're all indented alike.
- A stitch is one code point, so a flag or an emoji with a skin tone is two stitches.
- Lines end with LF or CR LF.
- Give every chart a heading if its file will be joined to another, as by `cat`. Without one, its rows may be read as more of the chart above.

## Indexing your charts
`index` takes files, and folders in which it looks for `.chart` files. Each file needs at least one chart. Run `index` again when the charts change.

A link to a folder is followed only if it's named on the command line, and a `.chart` link that leads out of its folder is an error.

The program may not look up the working folder's path. So if you name a folder by a relative path that's a link or has several parts, such as `knit/charts`, a broken absolute link in it may be said to lead out, and one that does lead out may be refused with a message for programmers. Naming the folder by its absolute path avoids that.

## Listing the charts
With `--list`, `find` only names the charts that have the motif. A `-` in place of the motif's file lets you type it in:

    $ printf '###\n#.#\n..#\n' | tmp/motif find tmp/patterns.index - --list
    Aino's cuff (examples/charts/mittens.chart:1): 8 finds
    Aino's thumb (examples/charts/mittens.chart:15): 4 finds
    Night scarf (examples/charts/scarf.chart:1): 4 finds
    16 finds in 3 of 3 charts.

`find` exits with 1 if there are no finds, and both commands exit with 2 for any trouble.

## A band's repeats
With `--brief`, a band is drawn once. Finds are repeats if they're on the same rows, with the same mirror image and colors. The leftmost is drawn, and the others are named. For example, the answer to

    tmp/motif find tmp/patterns.index examples/star.motif --brief --margin 0

starts with:

    Aino's cuff (examples/charts/mittens.chart:1): 2 finds
      rows 3-9, stitches 10-16, as drawn, with . # knitted as . #
      again at stitches 22-4 across the side edge
      ┌─────────────┐
      │. . # . # . .│ 9
      │. . # # # . .│ 8
      │# # # . # # #│ 7
      │. # . . . # .│ 6
      │# # # . # # #│ 5
      │. . # # # . .│ 4
      │. . # . # . .│ 3
      └─────────────┘

The counts still include every find. `--brief` works with all the other options, and changes nothing in a list. With `--off`, repeats also have the same stitches of the motif off, so a star with a mistake is never named under one without.

## A motif that's only half remembered
With `--any C`, the character C stands for any stitch in the motif. With `--off N`, up to N of its other stitches may differ from the chart, where N is 0 to 9. examples/rough-star.motif has its corners marked, and its center wrong:

    ??#.#??
    ?.###.?
    ###.###
    .#.#.#.
    ###.###
    ?.###.?
    ??#.#??

The last find of

    tmp/motif find tmp/patterns.index examples/rough-star.motif --any '?' --off 2 --margin 0

is:

    Night scarf (examples/charts/scarf.chart:1): 1 find, at best 1 stitch off
      rows 3-9, stitches 4-10, as drawn, with # . knitted as w b
      1 stitch off: row 6 stitch 7
      ┌─────────────┐
      │b b w b w b b│ 9
      │b b w w w b b│ 8
      │w w w b w w w│ 7
      │b w b b b w b│ 6
      │w w w b w w w│ 5
      │b b w w w b b│ 4
      │b b w b w b b│ 3
      └─────────────┘

    3 finds in 2 of 3 charts.

The closest charts come first. Colors are still paired one to one, and each of the motif's has to keep a stitch that's right, so plain knitting isn't a dot with one stitch off. So if you doubt a color, mark its stitches with `--any`: `--off` won't find a place where they're all wrong. Outer rows and columns that have only C are dropped. Each option also works without the other.

## What's proved, and what's only tested
The proofs cover the program's parts, such as the search of one chart. They say that an answer is right if there is one, and mostly don't rule out a crash. The code that joins the parts is only tested, by comparing whole searches with slow, plain models. `stet prove --list-claims` prints each claim, and `stet test --thorough --scripts` runs the tests.

**Reading charts.** It's proved that a file of ASCII stitches with no mistakes is read as src/usual.stet describes, and that no accepted chart or motif has a shifted row or a carriage return inside a line. The quick reader and the plain one are proved to give the same charts or the same mistake. Tests alone cover other stitches, other mistakes and which is reported, and that the two readers write the same bytes.

**The index.** It's proved that a packed chart and a list of rows each read back as they were, and that every square in a chart's even rows is listed under the key that a motif's square would get. If those lists are complete, the search skips no row that has the motif. It's only tested that the index file gives back its charts and lists with their rows numbered as they were, and that an index from the first version gives the same answers.

**Finding a motif.** In the rows of a packed chart that are searched, it's proved that every place with the motif is found and counted once, in any mirror image and colors, and that nothing else is. No find crosses the top, the bottom or a flat chart's side. src/places.stet and src/near_places.stet say exactly what a place is.

The same is proved with `--any` and `--off`, for the places where each of the motif's colors keeps a stitch that's right. So is that each find has the fewest stitches off that it can, and that just those are listed. It's only tested that each of the chart's colors gets its right symbol back, that the motif's colors are listed once each, in order and without the mark, that bad options are refused, and that no character is special without `--any`.

**The answer.** It's proved that `--brief` puts each find that it's given in one group, with just its repeats. The rest is only tested: that every chart that may have the motif is unpacked and searched, that the closest come first, and that each find is drawn or named once, even when the answer is made in pieces. That goes for the totals, words, numbers, colors and pictures too, and for the quick way of drawing.

**A damaged index.** It's proved that a chart or a list of rows is used only if it matches its checksum, which is checked on every read, and that nothing is printed until the finds have been counted. The checksum is a CRC-32C, which catches nearly all accidental damage, but not every change. It's only tested that the table of contents is checked too, which is where the first version kept all its charts, and that damage never gives a wrong answer or a crash. Charts are read again to be drawn, so overwriting an index during a search, as by `cp`, can give part of an answer and then an error.

**Your files.** It's proved that `find` changes no file, and that `index` only saves the index. It replaces a file only if that passes a check both before and after the writing. It keeps the old index if a file or a folder couldn't be read, a mistake was found, a file gave no chart or a write reported a failure. However, a subfolder that's removed during the run is passed over, and a file that's saved in the instant after the last check is still replaced.

It's only tested that the check tells an index from other files, that each chart file is indexed once or reported as bad, and that every failed write is reported. So is that a failed write, a crash or a power cut leaves the old index or the new one. The rules for links are only tested too, though the runtime refuses to follow one that leads out in any case.

**Speed.** Nothing about it is proved. Tests check that plain knitting is passed over quickly, and that a wide margin slows `--brief` about as much with `--any` or `--off` as without. The other times, which are below, are measured by hand.

## How it works
Each square of 4 by 4 stitches gets a 15-bit key, which says only which neighbors match (src/keys.stet). The index has a gap-coded list of the even rows where each key occurs (src/row_lists.stet). It also has the charts, packed in strips of 8 rows, with one bit for a stitch if no row has more than two colors (src/strips.stet).

A search reads the list of the motif's rarest square, and thins it out with the next rarest (src/leads.stet). It then reads only the charts that are left, and checks 1,024 places at a time (src/matcher.stet). For a motif that's under 4 stitches wide or 5 rows high, it checks every chart. Once all the finds are counted, their pictures are made on every core (src/answer.stet).

The code calls a motif with marked or wrong stitches *loose*, and the search for it a *near* search. Such a stitch can spoil every key, so a near search reads every chart. A quick count of stitches that must be off rules out most places, 32 at a time, and for a motif that's nearly all background, a look at its rarest color rules out plain knitting (src/sieve.stet). At the rest, it pairs the colors in the best way for each mirror image (src/pairing.stet, src/near.stet).

An index from the first version can still be searched, but it's converted each time, which takes about 70 ms for the library below. Run `index` again to get the speed.

## Speed
These times are for the library that bench/make_load.py writes, 20,000 charts with 108 million stitches, on four cores and with the output thrown away. The index has 29 MB.

| | Time | Memory |
|-|-|-|
| Indexing | 0.12 s | 16 MB |
| A motif that's in no chart | under 1 ms | 2.5 MB |
| A typical star or figure | 2 to 3 ms | under 9 MB |
| A small border, listed | 5 ms | under 9 MB |
| A small border, with a million finds drawn | 25 ms | 9 MB |
| A 7 by 7 star with its corners marked and `--off 2`, listed | 0.35 s | under 13 MB |
| The same with `--off 9` | 5.5 s | under 13 MB |

A million pictures are 280 MB of text, so whatever reads them usually sets the pace. Charts are slower to index if a row has three colors, and slower to index and draw if a symbol isn't ASCII. A near search slows down as N gets closer to the motif's number of stitches, and takes nearly a second to draw a million finds. With `--brief`, a million exact finds take about 0.15 s, and make a seventh of the text.

These commands write that library, and time the searches without `--any`, `--off` or `--brief`:

    python3 bench/make_load.py tmp/load
    python3 bench/time_load.py tmp/motif tmp/load
