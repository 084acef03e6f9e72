# Reviews

## 2027-01-07, of bb40f5e
I found no missed or false find, no lost data and no crash. There are two small bugs.

### What I tried
- 12,788 searches of 552 generated libraries, against a model of my own: full, `--list` and `--brief`, with and without `--any` and `--off`. Charts had up to 2,100 columns, 1,100 rows or 700 colors, wide symbols, CR LF and a byte order mark. Motifs went up to 130 stitches wide or 70 high, and margins to 5,000. All the output was the same.
- The bench's 300 motifs in its 20,000 charts, looked up in the index and also by reading every chart. The answers were the same.
- 5,400 indexes that were cut short, zeroed or had a bit flipped. Each gave the right answer or was refused.
- An index from the first version, three `index` runs at once, one killed midway, and an index remade during a search.
- Links, pipes, odd file names, folders inside one another, `--out` aimed at other files, and the program's output as its input.

### Bugs
**1. With `--off` or `--any`, `--brief` can take minutes on a large chart with a wide margin.**

    python3 -c "for y in range(1000): print(['....', '#...', '....', '..#.'][y % 4] * 200)" > lice.chart
    printf '...\n.#.\n...\n' > dot
    motif index lice.chart --out db
    motif find db dot --brief --margin 1000 --off 1 | wc -c

This should take seconds. The same 803 MB take 8 s without `--off 1`, and finding the places takes under a second. It took 105 s on four cores. With `--margin 50`, 7 MB took 11 s, against 0.4 s. A blanket of 400 by 500 stitches with `--margin 500` took 7.5 s, against 1.1 s, and 8 s with the dot's corners marked for `--any`. A plain 3 by 3 motif in a plain blanket of that size took 42 to 51 s with `--margin 1000 --off 1`, against 3 s. I saw it only with both a very large chart and a wide margin.

**2. A link to a folder stops `index` if its name ends in `.chart`.**

    mkdir -p charts/mittens && echo '#.' > charts/mittens/a.chart
    ln -s mittens charts/old.chart
    motif index charts --out db

This should index one chart, since NOTES.md says that links to folders are passed over, and this one doesn't lead out of the folder. It printed `motif: charts/old.chart: it's a folder`, wrote no index and exited with 2. A link named `old` is passed over.

### For the owner to decide
These follow NOTES.md or README.md, or neither rules them out, but each could hurt a user. I saw them all.
1. **`--brief --off` draws finds that the ticket calls repeats.** In the rows `.#..#..#.`, `####.###.` and `.#..#..#.`, the cross `.#.` `###` `.#.` with `--off 1` has three finds with the same rows, mirror image and colors. The ticket asks for one picture, and there are three, as different stitches are off. This is the open question in NOTES.md.
2. **A color that's remembered wrongly hides every find.** Give examples/star.motif a center in a third color. It's one stitch from three stars in examples/charts, but `--off 1` and even `--off 9` find nothing, since each color has to keep a stitch. Rule 1 promises it "whichever stitches I marked or got wrong", and rule 2 forbids it. Marking that stitch with `--any` finds all three.
3. **A round chart that's written as one repeat misses a wider motif.** `.#...` isn't found in the round chart `#...`, though it's in the knitting.
4. **Charts can be left out with no warning.** Those behind a link to a folder are. An empty `.chart` file, as a failed copy leaves, is counted as a file and isn't reported.
5. **Some text is taken for stitches with no warning.** A first line such as `Selbu`, above rows that are 5 wide, becomes a row. `👍🏻👍🏿` is four stitches.
6. **A `.chart` link that leads out of its folder gets a message for programmers,** about package.stet and `Path.any_links`, and then "access is denied". So does one that goes out and comes back in, such as `charts/b.chart` to `../charts/a.chart`.
7. **Copying over an index during a search leaves part of an answer.** 135 KB of 59 MB were printed, and then "the index is damaged", with exit code 2. Remaking it with `index` is safe.

### What README.md calls proved
In a scratch copy I made three slips, and every claim was still proved: the index's table of contents was read without its checksum, the chart reader took invisible characters as stitches, and a near search got a chart's symbols in the wrong order. The program as committed has none of them, but README.md read as if the proofs ruled them out.

## 2027-01-07, a second look, of 194892e
The code is the same as above, so those two bugs are still open. I found one more, which is also about speed, and no missed or false find, lost data or crash.

### What I tried
- 3,356 motifs cut from 6,000 noisy charts of up to 9 colors, often at an edge or across it. Unlike the bench's, many had three or more colors in a row, and some had up to 3,000 rows or columns. Each motif was found where it was cut, and the index and a scan of every chart printed the same bytes.
- The order of 10,678 charts in a near search, nearly all of them tied.
- 1,200 indexes that were spliced from two sound ones, doubled, padded, or had a block replaced or dropped. Each gave a sound index's answer, or was refused with nothing printed.
- The time taken on mostly plain charts, a chart of 300 colors, a million tiny charts, a chart of a million rows, and 20,000 charts in one file.
- One core, few open files, a limit on file size, closed input and output, a non-blocking pipe, very deep folders, dangling and looping links, and `--out` through a link.
- Odd arguments, the largest margin, other line endings and encodings, and odd characters in names and rows.

### Bugs
**1. `--off N` takes minutes on plain knitting, if the motif has at most N stitches that aren't background.**

    python3 -c "for n in range(5000): print('round: Sweater', *['#..' * 60] * 10, *['.' * 180] * 110, sep='\n')" > sweaters.chart
    python3 -c "for y in range(41): print(('#' + '.' * 19) * 2 + '#' if y % 20 == 0 else '.' * 41)" > lice
    motif index sweaters.chart --out db
    motif find db lice --list --off 9

These are sweaters with a yoke and a plain body, with as many stitches as the bench, and the motif is nine scattered dots. It should take seconds: there are no finds, plain knitting can't have one, and `--off 8` takes 5.5 s. It took 105 s on four cores, and printed the right answer. Smaller motifs and a smaller N do it too:

| Motif | N | With `--off N` | With one less |
|-|-|-|-|
| 21 by 21, with nine dots | 9 | 36 s | 2.5 s |
| 25 by 25, with a dot in each corner | 4 | 46 to 54 s | 2.5 s |
| 13 by 13, with a dot in each corner | 4 | 17 s | 0.7 s |

README.md warns only of an N that's close to the motif's number of stitches, and here it's 9 of 1,681, or 4 of 625. The bench has few plain rows, and the 25 by 25 search takes 0.4 s there.

### For the owner to decide
Each of these gives a misleading answer with no warning, though nothing in NOTES.md or README.md is broken.
1. **A motif that's typed with spaces for its background can become another motif.** The slanting stripe `printf '##\n ##\n  ##\n'` is read as a plain block of 2 by 3, since spaces around a row are ignored. It has 80 finds in examples/charts, where the same stripe with dots for its background has none. A chart is read that way too.
2. **A file with old Mac line endings is left out if it starts with a note.** All of `printf 'note: From Aino\rround: Cuff\r#.\r.#\r'` is taken as the note. Beside one good file, `index` says `Indexed 1 chart with 4 stitches from 2 files`, and exits with 0. Without the note, the file is refused.
3. **Joining files with `cat` can join their charts.** If the second has no heading and is as wide as the first, its rows go on the end of that chart. `flat: A` `#.` `.#` followed by `##` `..` then has a find of `.#` `##`, which neither file has.
