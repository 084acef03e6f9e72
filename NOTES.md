# Notes

## Rules that must always hold
1. Every place where my motif is knitted is found, mirrored or in other colors, however small the motif is. With `--any` or `--off N`, so is every place that's within N stitches of it, whichever stitches I marked or got wrong, as long as each of its colors keeps a stitch that's right.
2. What's found really is my motif: each of its colors is paired with one color of the chart, and no two with the same one. Apart from those I marked, at most N stitches differ, or none without `--off`, and each color has one that's right.
3. A motif crosses the side edge only in a chart that's knitted in the round, and never the top or the bottom.
4. A place is reported once, however symmetrical the motif is.
5. A damaged index is refused. It never gives a wrong answer or crashes the search.
6. Making an index never destroys one of my files, and if it fails, the old index is still there.
7. The stitches that are named as off are exactly those that differ, and no allowed pairing or mirror image has fewer there.
8. No character is special without `--any`.
9. Unless I ask for a list, each find is shown once, however many a chart has. It's drawn, or with `--brief` it may be named as a repeat, whatever its spacing, its surroundings and its marked stitches.
10. No row of a chart or a motif is shifted against the others. The first that doesn't start with the same spaces and tabs as the one above is a mistake, whatever its width and its stitches. Nothing else counts as an indent, and headings, notes and blank lines may have any.
11. Each file that a successful `index` counts gave a chart. One that's empty, or has only notes and blank lines, is a bad file.

## Other rules

### Places
- A place is where the motif's top left corner lies. Finds may overlap, and a motif as wide as a round chart has a place for each column that it can start in. So `#.#.` has four finds in the round chart `#.#.`.
- A motif is sought as drawn, mirrored, upside down, and both. It isn't turned on its side, as stitches aren't square.
- If several ways to match a place have the fewest stitches off, the first mirror image in that order is reported, and then the pairing whose "knitted as" characters come first by code point, from left to right.
- A motif that crosses the side edge stays on the same rows, since the jog between rounds is ignored. It never goes more than once around, so if a chart is really one repeat, a wider motif is only found once the repeat is written out.
- Once `--any C` has dropped the outer rows and columns, what's left must fit the chart, marked stitches and all, and gives the place, the numbers and the frame.
- The mark is mirrored with the motif, and is left out of "with … knitted as". It needn't occur in the motif, and is an ordinary color in a chart.
- `find` refuses `--any C` if C isn't one character that could be a stitch, or if the motif has only C. Its message names the option, as does the one for a bad `--off`.

### The answer
- A chart is as close as the fewest stitches off in any of its finds. Charts that are equally close are in the order they were named, and a folder's by file name. A chart's finds come from the top left, and all the counts include those with stitches off.
- The stitches that are off are named in reading order from the frame's top left, and the picture shows the chart as it is.
- A picture of a round chart goes on past the side edge, but shows no stitch twice.
- The find that `--brief` draws comes in its usual turn. Its repeats are named from the left, with their usual stitch numbers, in one line that's never wrapped or cut short. A find that crosses the side edge counts as being on the right, where it starts. The line is just above the picture, after any stitches that are off, and is left out if there are no repeats. It reads `again at stitch 8` for a single repeat that's one stitch wide, and otherwise `again at stitches …`.
- `find` needs only the index, so it shows the charts as they were when they were indexed. It notices damage only in the parts that it reads, and prints nothing until it has checked all of those.

### Chart files
- A blank line ends a chart, and all of a chart's rows have the same width. Spaces after a row are ignored. Combining marks are refused, as are the characters that Unicode lists as invisible, such as a soft hyphen.
- A carriage return inside a note, a heading or a row is a mistake, in a motif too. Among the spaces at either end of a line, it's ignored.
- Headings, `note:` and the extension `.chart` may be in any case. A motif's heading is ignored.

### Indexing
- In a folder, hidden files and folders are passed over.
- A link to a folder is passed over with no warning. A `.chart` link leads out if it ever leaves the folder that was named, even if it comes back in or ends at a folder. An absolute link stays inside if it starts with that folder's real path, or with the path that was typed.
- A file that's reached by several names is indexed once, under the first.
- `index` reports the first mistake in each bad file, and then writes nothing. It also writes nothing if there are no chart files.
- `index` prints its summary last. If only that fails, it exits with 2, and the new index is in place.
- `--out` replaces only an index or an empty file. A damaged index counts if its first line is whole, and a text file never does. That's checked at the start, and again just before the new index takes its place.
