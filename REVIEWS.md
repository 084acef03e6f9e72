# Reviews

## 2027-01-07, of bb40f5e
I found no missed or false find, no lost data and no crash. There are two small bugs.

### What I tried
- 12,788 searches of 552 generated libraries, against a model of my own: full, `--list` and `--brief`, with and without `--any` and `--off`. Charts had up to 2,100 columns, 1,100 rows or 700 colors, wide symbols, CR LF and a byte order mark. Motifs went up to 130 stitches wide or 70 high, and margins to 5,000. All the output was the same.
- The bench's 300 motifs in its 20,000 charts, looked up in the index and also by reading every chart. The answers were the same.
- 5,400 indexes that were cut short, zeroed or had a bit flipped. Each gave the right answer or was refused.
- An index from the first version, three `index` runs at once, one killed midway, and an index remade during a search.
- Links, pipes, odd file names, folders inside one another, `--out` aimed at other files, and the program's output as its input.

### Bugs
**1. With `--off` or `--any`, `--brief` can take minutes on a large chart with a wide margin.**

    python3 -c "for y in range(1000): print(['....', '#...', '....', '..#.'][y % 4] * 200)" > lice.chart
    printf '...\n.#.\n...\n' > dot
    motif index lice.chart --out db
    motif find db dot --brief --margin 1000 --off 1 | wc -c

This should take seconds. The same 803 MB take 8 s without `--off 1`, and finding the places takes under a second. It took 105 s on four cores. With `--margin 50`, 7 MB took 11 s, against 0.4 s. A blanket of 400 by 500 stitches with `--margin 500` took 7.5 s, against 1.1 s, and 8 s with the dot's corners marked for `--any`. A plain 3 by 3 motif in a plain blanket of that size took 42 to 51 s with `--margin 1000 --off 1`, against 3 s. I saw it only with both a very large chart and a wide margin.

**2. A link to a folder stops `index` if its name ends in `.chart`.**

    mkdir -p charts/mittens && echo '#.' > charts/mittens/a.chart
    ln -s mittens charts/old.chart
    motif index charts --out db

This should index one chart, since NOTES.md says that links to folders are passed over, and this one doesn't lead out of the folder. It printed `motif: charts/old.chart: it's a folder`, wrote no index and exited with 2. A link named `old` is passed over.

### For the owner to decide
These follow NOTES.md or README.md, or neither rules them out, but each could hurt a user. I saw them all.
1. **`--brief --off` draws finds that the ticket calls repeats.** In the rows `.#..#..#.`, `####.###.` and `.#..#..#.`, the cross `.#.` `###` `.#.` with `--off 1` has three finds with the same rows, mirror image and colors. The ticket asks for one picture, and there are three, as different stitches are off. This is the open question in NOTES.md.
2. **A color that's remembered wrongly hides every find.** Give examples/star.motif a center in a third color. It's one stitch from three stars in examples/charts, but `--off 1` and even `--off 9` find nothing, since each color has to keep a stitch. Rule 1 promises it "whichever stitches I marked or got wrong", and rule 2 forbids it. Marking that stitch with `--any` finds all three.
3. **A round chart that's written as one repeat misses a wider motif.** `.#...` isn't found in the round chart `#...`, though it's in the knitting.
4. **Charts can be left out with no warning.** Those behind a link to a folder are. An empty `.chart` file, as a failed copy leaves, is counted as a file and isn't reported.
5. **Some text is taken for stitches with no warning.** A first line such as `Selbu`, above rows that are 5 wide, becomes a row. `👍🏻👍🏿` is four stitches.
6. **A `.chart` link that leads out of its folder gets a message for programmers,** about package.stet and `Path.any_links`, and then "access is denied". So does one that goes out and comes back in, such as `charts/b.chart` to `../charts/a.chart`.
7. **Copying over an index during a search leaves part of an answer.** 135 KB of 59 MB were printed, and then "the index is damaged", with exit code 2. Remaking it with `index` is safe.

### What README.md calls proved
In a scratch copy I made three slips, and every claim was still proved: the index's table of contents was read without its checksum, the chart reader took invisible characters as stitches, and a near search got a chart's symbols in the wrong order. The program as committed has none of them, but README.md read as if the proofs ruled them out.
