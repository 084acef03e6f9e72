# Knitting Motif Finder

Finds a motif in thousands of colorwork charts, even when it's mirrored, upside down or knitted in other colors.

    stet build -o tmp/motif
    tmp/motif index examples/charts --out tmp/patterns.index
    tmp/motif find tmp/patterns.index examples/star.motif --margin 1

The last of its finds is:

    Night scarf (examples/charts/scarf.chart:1): 1 find
      rows 3-9, stitches 4-10, as drawn, with . # knitted as b w
       b b b b b b b b b  10
        ┌─────────────┐
       b│b b w b w b b│b  9
       b│b b w w w b b│b  8
       b│w w w b w w w│b  7
       b│b w b b b w b│b  6
       b│w w w b w w w│b  5
       b│b b w w w b b│b  4
       b│b b w b w b b│b  3
        └─────────────┘
       b b b b b b b b b  2

    3 finds in 2 of 3 charts.

Rows count from the bottom and stitches from the right, as a chart is knitted. To type a motif in, and only list the charts that have it:

    printf '###\n#.#\n..#\n' | tmp/motif find tmp/patterns.index - --list

`index` takes files, and folders in which it looks for `.chart` files. A link to a folder is followed only if it's named on the command line, and a `.chart` link that leads out of its folder is an error. Run `index` again when the charts change. `find` exits with 1 if there are no finds, and both exit with 2 for any trouble.

The program may not look up the working folder's path, so if you name a folder by a relative path that's a link or has several parts, such as `knit/charts`, it can't always tell whether an absolute link in it leads out. A broken link may then be said to lead out, and one that does lead out may be refused with a message for programmers and `access is denied`. Naming the folder by its absolute path avoids both.

## A band's repeats
With `--brief`, a band is drawn once. Finds are repeats if they're on the same rows, with the same mirror image and colors. The leftmost is drawn, and the others are named:

    tmp/motif find tmp/patterns.index examples/star.motif --brief --margin 0

starts with:

    Aino's cuff (examples/charts/mittens.chart:1): 2 finds
      rows 3-9, stitches 10-16, as drawn, with . # knitted as . #
      again at stitches 22-4 across the side edge
      ┌─────────────┐
      │. . # . # . .│ 9
      │. . # # # . .│ 8
      │# # # . # # #│ 7
      │. # . . . # .│ 6
      │# # # . # # #│ 5
      │. . # # # . .│ 4
      │. . # . # . .│ 3
      └─────────────┘

The counts still include every find. `--brief` works with all the other options, and changes nothing in a list. With `--off`, repeats also have the same stitches of the motif off, so a star with a mistake is never named under one without.

## A motif that's only half remembered
With `--any C`, the character C stands for any stitch in the motif. With `--off N`, up to N of its other stitches may differ from the chart, where N is 0 to 9. examples/rough-star.motif has its corners marked, and its center wrong:

    ??#.#??
    ?.###.?
    ###.###
    .#.#.#.
    ###.###
    ?.###.?
    ??#.#??

The last find of

    tmp/motif find tmp/patterns.index examples/rough-star.motif --any '?' --off 2 --margin 0

is:

    Night scarf (examples/charts/scarf.chart:1): 1 find, at best 1 stitch off
      rows 3-9, stitches 4-10, as drawn, with # . knitted as w b
      1 stitch off: row 6 stitch 7
      ┌─────────────┐
      │b b w b w b b│ 9
      │b b w w w b b│ 8
      │w w w b w w w│ 7
      │b w b b b w b│ 6
      │w w w b w w w│ 5
      │b b w w w b b│ 4
      │b b w b w b b│ 3
      └─────────────┘

    3 finds in 2 of 3 charts.

The closest charts come first. Colors are still paired one to one, and each of the motif's has to keep a stitch that's right, so plain knitting isn't a dot with one stitch off. So if you doubt a color, mark its stitches with `--any`: `--off` won't find a place where they're all wrong. Outer rows and columns that have only C are dropped. Each option works alone too, and with any index that you already have.

## Charts
A chart is UTF-8 text with one character for each stitch, and any visible character can be a color. A stitch is one code point, so a flag or an emoji with a skin tone is two stitches.

    round: Aino's thumb
    note: A line like this is ignored.
    xxx...xxx...
    x.x...x.x...
    x.....x.....

Each chart in a file starts with `round: NAME` or `flat: NAME`. The first may go without, and is then flat. A motif is a file with one chart, and each file that's indexed needs at least one. Lines end with LF or CR LF.

Give every chart a heading if its file will be joined to another, as by `cat`. Without one, its rows may be read as more of the chart above.

A space can't be a stitch, so write the background with a character such as `.`. All the rows of a chart or a motif must start with the same spaces and tabs, or none. Spaces all down one side are dropped.

A match pairs the motif's colors one to one with the chart's, and the background is a color like any other. It may cross the side edge only in a round chart. NOTES.md has the finer rules.

## How it works
Each square of 4 by 4 stitches gets a 15-bit key, which says only which neighbors match (src/keys.stet). The index has a gap-coded list of the even rows where each key occurs (src/row_lists.stet). It also has the charts, packed in strips of 8 rows, with one bit for a stitch if no row has more than two colors (src/strips.stet).

A search reads the list of the motif's rarest square, and thins it out with the next rarest (src/leads.stet). It then reads only the charts that are left, and checks 1,024 places at a time (src/matcher.stet). For a motif that's under 4 stitches wide or 5 rows high, it checks every chart. Once all the finds are counted, their pictures are made on every core (src/answer.stet).

A stitch that's marked or wrong can spoil every key, so a search with `--any` or `--off` reads every chart. A quick count of stitches that must be off rules out most places, 32 at a time, and for a motif that's nearly all background, a look at its rarest color rules out plain knitting (src/sieve.stet). At the rest, it pairs the colors in the best way for each mirror image (src/pairing.stet, src/near.stet).

An index from the first version can still be searched, but it's converted each time, which takes about 70 ms for the library below. Run `index` again to get the speed.

## Speed
These times are for the library that bench/make_load.py writes, 20,000 charts with 108 million stitches, on four cores and with the output thrown away. The index has 29 MB.

| | Time | Memory |
|-|-|-|
| Indexing | 0.12 s | 16 MB |
| A motif that's in no chart | under 1 ms | 2.5 MB |
| A typical star or figure | 2 to 3 ms | under 9 MB |
| A small border, listed | 5 ms | under 9 MB |
| A small border, with a million finds drawn | 25 ms | 9 MB |
| A 7 by 7 star with its corners marked and `--off 2`, listed | 0.35 s | under 13 MB |
| The same with `--off 9` | 5.5 s | under 13 MB |

A million pictures are 280 MB of text, so whatever reads them usually sets the pace. Charts are slower to index if a row has three colors, and slower to index and draw if a symbol isn't ASCII. A near search slows down as N gets closer to the motif's number of stitches, and takes nearly a second to draw a million finds. With `--brief`, a million exact finds take about 0.15 s, and make a seventh of the text.

    python3 bench/make_load.py tmp/load
    python3 bench/time_load.py tmp/motif tmp/load

## What's proved
A place is a spot in a chart where the motif is knitted: src/places.stet defines it, and src/near_places.stet does for a motif with marked or wrong stitches. The lemmas are in src/proofs/.

Two gaps apply throughout:
- The proofs are about the parts of the program, such as the search of one chart. That `find` joins them up, and prints every find with the right totals, numbers and colors, is only tested.
- A proof says that an answer is right if there is one. It doesn't rule out a crash, unless it says so.

**Searching a chart.** These hold without `--any` or `--off`, for a chart as `index` packs it, in whichever of its rows are searched (src/matcher.stet).
- Every place is found, in any mirror image and any colors, however small the motif is. The count is exactly the number of places.
- Each find pairs the motif's colors one to one with the chart's, and is named for the first mirror image that fits.
- A find lies between the top and the bottom, covers no stitch twice, and crosses the side edge only if the chart is round.
- Finds come in reading order, and no place comes twice. Listing them a few at a time gives the same places that were counted.

**Choosing the rows to search.** No row where the motif starts is skipped, as long as the index's lists of rows are complete (src/leads.stet).

**Searching a chart with `--any` or `--off`.** The claims are in src/near.stet and src/loose.stet.
- The motif that's sought has just the stitches that aren't marked, and no outer row or column that's all marks.
- The rows that are searched have the packed chart's stitches. That each color gets its right symbol back is only tested.
- Every place with at most N stitches off is found, and no other. That's only where the colors pair one to one and each of the motif's keeps a stitch that's right, so a color that's wrong in all its stitches hides the place.
- A find lies between the top and the bottom, covers no stitch twice, and crosses the side edge only if the chart is round.
- A row's finds come from the left, and none comes twice.
- No other such pairing, in any mirror image, has fewer stitches off there. A tie goes to the first mirror image, and then to the first pairing by code point.
- The stitches that are listed as off are exactly those that differ, in reading order.
- The count of a chart's finds is exact, and so is how far off the closest one is.

**Grouping repeats.** The claims are in src/repeats.stet. Working out each find's colors, and handing over each row's finds whole and once, are only tested.
- Each find is in one group, once. Two share a group exactly if they have the same rows, mirror image, colors and stitches off.
- A group keeps its finds in the order they came, and the groups are in the order of their first finds.

**Making the index.**
- A chart file with no mistakes, whose stitches are ASCII, is read as src/usual.stet describes.
- A chart or a motif is read only if all its rows have the same indent, and no line has a carriage return inside it.
- The program has a quick way to read a chart file and a plain one. They give the same charts, or the same mistake.
- A packed chart reads back with its title, knitting, symbols and stitches, and is packed as the search expects.
- A square's key doesn't change when it's knitted in other colors, or mirrored from left to right.
- Each square in a chart's even rows gets the key that a motif's square would, across the side edge too, and its row is added to that key's list.
- A gap-coded list gives back the numbers that were put in. No bytes can crash its decoder, and what that returns is in order and in range.

**Damage.**
- A chart or a list of rows is used only if it matches its checksum. That the index's table of contents is checked too is only tested. An index from the first version keeps all its charts there.
- Nothing is printed until the search has counted its finds. Charts are read and checked again to be drawn, so an index that's overwritten meanwhile, as by `cp`, can give part of an answer and then an error.

**Your files.**
- The only way that the program changes files is by saving the index. `find` never does that.
- `index` checks the file to be replaced before it starts, and again once the new index is written. It replaces that file only if both checks pass.
- The old index stays if a file or a folder couldn't be read, if a mistake was found in a chart, if a file gave no chart, or if writing the new index reported a failure. That every mistake is found, and every failed write reported, is only tested. A subfolder that's removed during the run is passed over.

## What's checked as it runs
Each part of the index is compared with its checksum when it's read. That's a CRC-32C, which catches nearly all accidental damage, but not every possible change.

## What's only tested
The proofs stop at the index file, and at the code that joins their parts. The whole search is compared with a plain model on generated charts, and on every two-color motif of ten small sizes. A near search is compared with a model that tries every pairing. One script plants a motif in 5,000 charts, and two more compare all that's printed with a model, without `--any` and `--off` and with them. Another compares what `--brief` prints with the full answer.
- That the index file gives back the charts and the lists that were put in it, with the strips numbered as they were.
- That a search takes every chart that has leads to the matcher, adds up its counts, and prints each find once when the pictures are made in pieces.
- That a near search unpacks every chart of a sound index, puts the closest first, and prints each find once, in its own rows. That a motif's colors are listed once each, in order and without the mark.
- That `--brief` draws or names each find once, even where a piece ends in the middle of a row, and that every find is drawn without it.
- That a bad `--any` or `--off` is refused, and that no character is special without them. Their speed is only measured by hand, with bench/time_load.py.
- That plain knitting is passed over quickly, however large N is, and that a wide margin adds about as much time to `--brief` with `--any` or `--off` as without.
- That the chart files that are named, or are in a folder, are all indexed, once each, and that each bad one is reported.
- That a link to a folder is passed over, and that one that leads out is reported as such (src/links.stet). The runtime refuses to follow that in any case.
- That a damaged index gives the right answer or none, and never crashes the search.
- That a failed write, a crash or a power cut leaves the old index or the new one.
- That the check before replacing a file tells an index from other files. A file that's saved in the instant after the last check is still replaced.
- That an index from the first version gives the same answers as a new one.
- Reading charts whose stitches aren't ASCII. That any other mistake in a chart is noticed, and which one is reported. That the two readers' records are even the same bytes.
- The wording, numbering and drawing of finds, the colors that they're said to be knitted as, and that the quick way of drawing gives what the plain one does.
