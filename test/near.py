#!/usr/bin/env python3
# Compares all that the built program prints for --any and --off with a plain model, which tries
# every pairing. Unlike the tests in src/, this runs real vector instructions, on real cores.
import itertools
import os
import random

from answers import MIRRORS, heading, shown_and_listed, shown_find
from program import run

rng = random.Random(1)


def new_chart():
    """Repeats a tile, with some stitches changed. Here ? is a color like any other."""
    width, height = rng.choice([rng.randint(1, 12), rng.randint(30, 40)]), rng.randint(1, 10)
    colors = rng.sample(".#ox?ä■", rng.randint(2, 4))
    tile = [rng.choices(colors[: rng.randint(2, 3)], k=5) for _ in range(rng.randint(1, 4))]
    rows = [[tile[y % len(tile)][x % 5] for x in range(width)] for y in range(height)]
    for _ in range(width * height // 10):
        rng.choice(rows)[rng.randrange(width)] = rng.choice(colors)
    return rng.random() < 0.6, ["".join(row) for row in rows]


def new_motif():
    """Cuts a piece from a chart, in other colors. Some stitches are marked, and some are wrong."""
    rows = rng.choice(charts)[1]
    x, y, width = rng.randrange(len(rows[0])), rng.randrange(len(rows)), rng.randint(2, 7)
    colors = dict(zip(".#ox?ä■", rng.sample("abcdefg", 7)))
    piece = [[colors[row[(x + i) % len(row)]] for i in range(width)] for row in rows[y : y + 5]]
    for stitch in [piece[0][0], piece[-1][-1]][: rng.randint(0, 2)] + ["?"] * rng.randrange(width):
        rng.choice(piece)[rng.randrange(width)] = stitch
    border = rng.randint(0, 1)
    return ["".join(row)[::-1] + "?" * border for row in [["?"] * width] * border + piece]


def trimmed(motif):
    ys = [y for y, row in enumerate(motif) if row.strip("?")]
    xs = [x for x, column in enumerate(zip(*motif)) if set(column) != {"?"}]
    return [row[xs[0] : xs[-1] + 1] for row in motif[ys[0] : ys[-1] + 1]]


def ways(images, colors, rows, x, y):
    """Yields each allowed mirror image and pairing at a place, to be sorted best first."""
    width = len(rows[0])
    for mirror, image in enumerate(images):
        stitches = [
            (color, rows[y + down][(x + across) % width], y + down, (x + across) % width)
            for down, row in enumerate(image)
            for across, color in enumerate(row)
            if color != "?"
        ]
        kept = [{under for color, under, _, _ in stitches if color == each} for each in colors]
        for knitted in itertools.product(*kept):
            if len(set(knitted)) == len(colors):
                pairs = dict(zip(colors, knitted))
                off = [(row, column) for color, under, row, column in stitches if pairs[color] != under]
                yield len(off), mirror, knitted, off


def modeled(motif, max_off, margin):
    """Returns what's printed with this margin, and what's printed with --list."""
    mirrored = [row[::-1] for row in motif]
    images = [motif, mirrored, motif[::-1], mirrored[::-1]]
    width, height = len(motif[0]), len(motif)
    colors = list(dict.fromkeys("".join(motif).replace("?", "")))
    hits = []
    for number, (is_round, rows) in enumerate(charts):
        finds, columns, least = [], len(rows[0]), max_off
        for y in range(len(rows) - height + 1 if width <= columns else 0):
            for x in range(columns if is_round else columns - width + 1):
                best = min(ways(images, colors, rows, x, y), default=None)
                if not best or best[0] > max_off:
                    continue
                count, mirror, knitted, off = best
                least = min(least, count)
                pairs = dict(zip(colors, knitted))
                finds.append(shown_find(motif, rows, is_round, x, y, margin, MIRRORS[mirror], pairs, off))
        if finds:
            hits.append((least, number, heading(f"charts/{number:02}.chart", len(finds), least), finds))
    return shown_and_listed([hit[2:] for hit in sorted(hits)], len(charts))


charts = [new_chart() for _ in range(24)]
os.mkdir("charts")
for number, (is_round, rows) in enumerate(charts):
    with open(f"charts/{number:02}.chart", "w", encoding="utf-8") as file:
        print("round:" if is_round else "flat:", *rows, sep="\n", file=file)
run("index", "charts", "--out", "index")

for max_off in [0, 1, 2, 3] * 6 + list(range(4, 10)) * 2:
    motif, margin = new_motif(), rng.randint(0, 3)
    shown, listed = modeled(trimmed(motif), max_off, margin)
    command = ["find", "index", "-", "--any", "?", "--off", str(max_off)]
    for options, wanted in [(["--margin", margin], shown), (["--list"], listed)]:
        output = run(*command, *options, input="\n".join(motif), may_find_nothing=True)
        assert output == wanted, (motif, max_off, options)
