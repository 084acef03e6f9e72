# Notes

## Open questions about the spec
- **Does "mirrored" include upside down?** Taken as yes, since a mitten may be knitted from either end. A motif is sought as drawn, mirrored, upside down, and both. It isn't turned on its side, as stitches aren't square.
- **May a motif go more than once around a round chart?** Taken as no: a chart is the whole round, and one stitch can't stand for two of the motif's. If a chart is really one repeat, a wider motif is only found once the repeat is written out.
- **What does a chart file look like?** The spec names no format, so it's plain text with a character for each stitch (README.md).

## Rules that must always hold
1. Every place where my motif is knitted is found, mirrored or in other colors, however small the motif is.
2. What's found really is my motif: each of its colors is one color of the chart, and no two are the same one.
3. A motif crosses the side edge only in a chart that's knitted in the round, and never the top or the bottom.
4. A place is reported once, however symmetrical the motif is.
5. A damaged index is refused. It never gives a wrong answer or crashes the search.
6. Making an index never destroys one of my files, and if it fails, the old index is still there.
