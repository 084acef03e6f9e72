"""Writes a library of 20,000 charts and 300 searches: python3 bench/make_load.py FOLDER [SEED]"""
import itertools
import os
import random
import sys

SYMBOLS = ".#ox+*-=@%"

folder = sys.argv[1]
rng = random.Random(int(sys.argv[2]) if len(sys.argv) > 2 else 1)


def new_motif(width, height):
    """Returns rows of 0 and 1. Most motifs are symmetrical, one way or both."""
    density = rng.uniform(0.3, 0.5)
    rows = [["01"[rng.random() < density] for _ in range(width)] for _ in range(height)]
    symmetry = rng.random()
    if symmetry < 0.85:
        rows = [row[: (width + 1) // 2] + row[: width // 2][::-1] for row in rows]
    if symmetry < 0.6:
        rows = rows[: (height + 1) // 2] + rows[: height // 2][::-1]
    rows = ["".join(row) for row in rows]
    return rows if len(set("".join(rows))) == 2 else new_motif(width, height)


def new_border():
    return new_motif(rng.randint(3, 8), rng.randint(2, 3))


def new_figure():
    side = rng.choice([5, 5, 7, 7, 7, 9, 9, 9, 11, 11, 13, 13, 15, 17, 19, 21, 25])
    return new_motif(side, side if rng.random() < 0.7 else rng.randint(5, 25))


motifs = [new_border() if rng.random() < 0.25 else new_figure() for _ in range(3000)]
popularity = list(itertools.accumulate(1 / rank for rank in range(1, len(motifs) + 1)))


def pick_motif():
    return rng.choices(motifs, cum_weights=popularity)[0]


def knitted(rows, colors):
    return [row.translate(str.maketrans("01", "".join(colors))) for row in rows]


def new_chart():
    if rng.random() < 0.8:
        width, height = rng.randint(24, 72), rng.randint(20, 80)
    else:
        width, height = rng.randint(100, 240), rng.randint(60, 150)

    colors = rng.sample(SYMBOLS, rng.randint(2, 6))
    rows = []
    while len(rows) < height:
        yarns, gap, shift = rng.sample(colors, 2), "0" * rng.randint(0, 3), rng.randrange(25)
        band = [((row + gap) * 100)[shift : shift + width] for row in pick_motif()]
        rows += knitted(band + ["0" * width] * rng.randint(1, 3), yarns)
    return rows[:height]


def write(path, lines):
    os.makedirs(os.path.dirname(f"{folder}/{path}"), exist_ok=True)
    with open(f"{folder}/{path}", "w") as file:
        file.write("\n".join(lines) + "\n")


for number in range(20000):
    heading = f"{'round' if rng.random() < 2 / 3 else 'flat'}: Pattern {number}"
    write(f"charts/shelf-{number % 40:02}/pattern-{number:05}.chart", [heading, *new_chart()])

searches = []
for number in range(300):
    kind = "absent" if number % 10 == 0 else "border" if number % 10 in (3, 7) else "figure"
    rows = new_motif(rng.randint(7, 25), rng.randint(7, 25)) if kind == "absent" else pick_motif()
    while (len(rows) <= 3) != (kind == "border"):
        rows = pick_motif()
    if rng.random() < 0.5:
        rows = [row[::-1] for row in rows]
    write(f"motifs/{number:03}", knitted(rows, rng.sample(SYMBOLS, 2)))
    searches.append(f"{kind} motifs/{number:03}" + " --list" * (number // 10 % 2))

write("searches", searches)
