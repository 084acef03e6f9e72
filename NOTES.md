# Notes

## Open questions about the spec
- **Does "mirrored" include upside down?** Taken as yes, since a mitten may be knitted from either end. A motif is sought as drawn, mirrored, upside down, and both. It isn't turned on its side, as stitches aren't square.
- **May a motif go more than once around a round chart?** Taken as no: a chart is the whole round, and one stitch can't stand for two of the motif's. If a chart is really one repeat, a wider motif is only found once the repeat is written out.
- **Is a motif that fills a whole round in one place, or in several?** Taken as one for each column that it can start in. So `#.#.` has four finds in the round chart `#.#.`, all on the same stitches. It could be reported once for those rows instead.
- **Should a link to a folder be followed?** Taken as no, unless it's named on the command line. Its charts are left out with no warning, while a `.chart` link that leads out of its folder stops `index`.
- **Is a flag, or an emoji with a skin tone, one stitch?** Taken as no: a stitch is one code point, so each of those is two stitches, with no warning.
- **What does a chart file look like?** The spec names no format, so it's plain text with a character for each stitch (README.md).
- **How exactly does the index say "where each key occurs"?** Taken as the row: it lists the even rows that have a key, and the check in the packed chart finds the columns. Squares are ranked by rarity to within an eighth.

## Rules that must always hold
1. Every place where my motif is knitted is found, mirrored or in other colors, however small the motif is.
2. What's found really is my motif: each of its colors is one color of the chart, and no two are the same one.
3. A motif crosses the side edge only in a chart that's knitted in the round, and never the top or the bottom.
4. A place is reported once, however symmetrical the motif is.
5. A damaged index is refused. It never gives a wrong answer or crashes the search.
6. Making an index never destroys one of my files, and if it fails, the old index is still there.

## Other rules
- A place is where the motif's top left corner lies. Finds may overlap, and a motif as wide as a round chart can be found at several columns of the same rows.
- If several mirror images fit a place, the find is named for the first of: as drawn, mirrored, upside down, both.
- A motif that crosses the side edge stays on the same rows. The jog between rounds is ignored.
- Charts are reported in the order they were named, a folder's by file name, and a chart's finds from the top left.
- A picture of a round chart goes on past the side edge, but shows no stitch twice.
- A blank line ends a chart, and all of a chart's rows have the same width. Spaces around a row are ignored. Spaces inside one are refused, as are combining marks and the characters that Unicode lists as invisible, such as a soft hyphen.
- Headings, `note:` and the extension `.chart` may be in any case. A motif's heading is ignored.
- In a folder, hidden files and folders are passed over, and links to folders aren't followed. A `.chart` link that leads out of the folder is an error.
- A file that's reached by several names is indexed once, under the first.
- `index` reports the first mistake in each bad file, and then writes nothing. It also writes nothing if there are no charts.
- `index` prints its summary last. If only that fails, it exits with 2, and the new index is in place.
- `--out` replaces only an index or an empty file. A damaged index counts if its first line is whole, and a text file never does. That's checked at the start, and again just before the new index takes its place.
- `find` needs only the index, so it shows the charts as they were when they were indexed. It notices damage only in the parts that it reads, and prints nothing until it has checked all of those.
