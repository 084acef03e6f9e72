# Notes

## Open questions about the spec
- May the program look up the working folder's path? The ticket gives it no more access, so it's taken that it may not. That matters only if a folder is named by a relative path that's a link or has several parts, such as `knit/charts`, and has an absolute link with those parts in it, such as `/backup/knit/charts/a.chart`. If the folder has no a.chart, the link is said to lead out, though it may just be broken. If it has one, the link is tried, since it may stay inside. One that doesn't is still refused, but with the paragraph for programmers and `access is denied`.

## Rules that must always hold
1. Every place where my motif is knitted is found, mirrored or in other colors, however small the motif is. With `--any` or `--off N`, so is every place that's within N stitches of it, whichever stitches I marked or got wrong, as long as each of its colors keeps a stitch that's right.
2. What's found really is my motif: each of its colors is paired with one color of the chart, and no two with the same one. Apart from those I marked, at most N stitches differ, and each color has one that's right.
3. A motif crosses the side edge only in a chart that's knitted in the round, and never the top or the bottom.
4. A place is reported once, however symmetrical the motif is.
5. A damaged index is refused. It never gives a wrong answer or crashes the search.
6. Making an index never destroys one of my files, and if it fails, the old index is still there.
7. The stitches that are named as off are exactly those that differ, and no allowed pairing or mirror image has fewer there.
8. A search without `--any` or `--off` finds only exact matches, as fast as if those options didn't exist. No character is special in it.
9. With `--brief`, each find is either drawn or named as a repeat, once, however many a chart has.
10. A search without `--brief` draws every find, as fast as if that option didn't exist.
11. No row of a chart or a motif is shifted against the others. They all start with the same spaces and tabs, or none.
12. Each file that a successful `index` counts gave a chart.

## Other rules
- A place is where the motif's top left corner lies. Finds may overlap, and a motif as wide as a round chart has a place for each column that it can start in. So `#.#.` has four finds in the round chart `#.#.`.
- A motif is sought as drawn, mirrored, upside down, and both. It isn't turned on its side, as stitches aren't square.
- A place is reported under the mirror image and pairing with the fewest stitches off. A tie goes to the first mirror image in that order, and then to the pairing whose "knitted as" characters come first by code point, from left to right.
- A motif never goes more than once around a round chart. If a chart is really one repeat, a wider motif is only found once the repeat is written out.
- Once `--any C` has dropped the outer rows and columns that have only C, what's left must fit the chart, marked stitches and all, and gives the place, the numbers and the frame.
- The mark is mirrored with the motif, and is left out of "with … knitted as". It needn't occur in the motif, and is an ordinary color in a chart.
- `find` exits with 2, and names the option, if C isn't one character that could be a stitch, if the motif has only C, or if N isn't 0 to 9.
- The stitches that are off are named in reading order from the frame's top left, and the picture shows the chart as it is.
- A motif that crosses the side edge stays on the same rows. The jog between rounds is ignored.
- Charts are reported closest first, by the fewest stitches off in any of their finds. Otherwise they're in the order they were named, and a folder's by file name. A chart's finds come from the top left, and all the counts include near finds.
- With `--brief`, a chart's finds are repeats if they have the same rows, mirror image and "knitted as" colors, and any stitches that are off are at the same spots in their frames. Their spacing, their surroundings and their marked stitches may differ.
- The leftmost of them is drawn, in its usual turn. The others are named from the left, with their usual stitch numbers, in one line that's never wrapped or cut short. It's just above the picture, after any stitches that are off, and a find with no repeats has none. A find that crosses the side edge counts as being on the right, where it starts.
- The line reads `again at stitch 8` for a single repeat that's one stitch wide, and otherwise `again at stitches …`.
- `--brief` changes no heading, total or exit code, and nothing with `--list`.
- A picture of a round chart goes on past the side edge, but shows no stitch twice.
- A blank line ends a chart, and all of a chart's rows have the same width. Spaces inside a row are refused, as are combining marks and the characters that Unicode lists as invisible, such as a soft hyphen.
- The first row that's indented differently from the one above is a mistake, whatever its width and its stitches. Only spaces and tabs count toward an indent. Headings, notes and blank lines may be indented anyhow, and spaces after a row are ignored.
- A carriage return inside a note, a heading or a row is a mistake, in a motif too. Among the spaces at either end of a line, it's ignored.
- Headings, `note:` and the extension `.chart` may be in any case. A motif's heading is ignored.
- In a folder, hidden files and folders are passed over, and so are links to folders, with no warning. A `.chart` link that leads out of the folder that was named is an error, even if it comes back in or ends at a folder. An absolute link stays inside if it starts with that folder's real path, or with the path that was typed.
- A file that's reached by several names is indexed once, under the first.
- `index` reports the first mistake in each bad file, and then writes nothing. A file that's empty, or has only notes and blank lines, is a bad one. It also writes nothing if there are no chart files.
- `index` prints its summary last. If only that fails, it exits with 2, and the new index is in place.
- `--out` replaces only an index or an empty file. A damaged index counts if its first line is whole, and a text file never does. That's checked at the start, and again just before the new index takes its place.
- `find` needs only the index, so it shows the charts as they were when they were indexed. It notices damage only in the parts that it reads, and prints nothing until it has checked all of those.
