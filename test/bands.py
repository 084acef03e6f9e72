#!/usr/bin/env python3
# Compares all that the built program prints for charts of two-color bands with a plain model. Unlike
# the tests in src/, this runs real vector instructions, on real cores.
import os
import random

from answers import MIRRORS, heading, shown_and_listed, shown_find
from program import run

rng = random.Random(1)
tiles = [[rng.choices((0, 1), k=width) for _ in range(height)]
         for width, height in [(4, 2), (3, 3), (7, 7), (6, 5), (13, 9)]]


def new_chart():
    width, height = rng.choice([(24, 20), (24, 20), (9, 70), (rng.randint(60, 140), 12)])
    colors, rows = rng.sample(".#ox+", rng.randint(2, 4)), []
    while len(rows) < height:
        yarns = rng.sample(colors, 2)
        band = rng.choice(tiles) + [[0]] * rng.randint(0, 2)
        rows += ["".join(yarns[row[x % len(row)]] for x in range(width)) for row in band]
    return rng.random() < 0.6, rows[:height]


def pairing(motif, rows, x, y):
    pairs = {}
    for down, row in enumerate(motif):
        for across, color in enumerate(row):
            knitted = rows[y + down][(x + across) % len(rows[0])]
            if pairs.setdefault(color, knitted) != knitted:
                return None
    return pairs if len(set(pairs.values())) == len(pairs) else None


def modeled(motif, margin):
    """Returns what's printed with this margin, and what's printed with --list."""
    mirrored = [row[::-1] for row in motif]
    images = [motif, mirrored, motif[::-1], mirrored[::-1]]
    width, height, colors = len(motif[0]), len(motif), list(dict.fromkeys("".join(motif)))
    hits = []
    for number, (is_round, rows) in enumerate(charts):
        finds, columns = [], len(rows[0])
        for y in range(len(rows) - height + 1 if width <= columns else 0):
            for x in range(columns if is_round else columns - width + 1):
                for mirror, image in zip(MIRRORS, images):
                    if pairs := pairing(image, rows, x, y):
                        in_order = {color: pairs[color] for color in colors}
                        finds.append(shown_find(motif, rows, is_round, x, y, margin, mirror, in_order))
                        break
        if finds:
            hits.append((heading(f"charts/{number:03}.chart", len(finds)), finds))
    return shown_and_listed(hits, len(charts))


charts = [new_chart() for _ in range(300)]
os.mkdir("charts")
for number, (is_round, rows) in enumerate(charts):
    with open(f"charts/{number:03}.chart", "w") as file:
        print("round:" if is_round else "flat:", *rows, sep="\n", file=file)
run("index", "charts", "--out", "index")

motifs = [["".join("ab"[bit] for bit in row[::-1]) for row in tile] for tile in tiles]
for motif, margin in zip(motifs + [["aaa", "bbb"], ["ab", "ac"]], [2, 0, 2, 9, 3, 1, 2]):
    shown, listed = modeled(motif, margin)
    assert run("find", "index", "-", "--margin", str(margin), input="\n".join(motif)) == shown, motif
    assert run("find", "index", "-", "--list", input="\n".join(motif)) == listed, motif
