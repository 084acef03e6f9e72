#!/usr/bin/env python3
# Compares what the built program prints with --brief to what it prints without, in charts that have
# so many finds that their rows are cut into pieces, and made on several cores.
import random
import re

from program import run

FIND = re.compile(r"  (rows? [^,]*), stitch(?:es)? ((?:\d+-)?(\d+)[^,]*), (.*)\n(.* off: .*\n)?")


def shortened(finds, width):
    """Takes one chart's finds as they're drawn, and keeps the picture of the first that's alike."""
    groups = {}
    for text in finds:
        found = FIND.match(text)
        rows, stitches, left, how, off = found.groups("")
        spots = [(row, (int(left) - int(at)) % width) for row, at in re.findall(r"row (\d+) stitch (\d+)", off)]
        groups.setdefault((rows, how, *spots), (found[0], text[found.end() :], []))[2].append(stitches)
    for description, picture, (_, *again) in groups.values():
        noun = "stitch" if len(again) == 1 and "-" not in again[0] else "stitches"
        yield description + f"  again at {noun} {', '.join(again)}\n" * bool(again) + picture + "\n\n"


def modeled(full):
    *charts, summary = re.split(r"(?m)^(?=\S)", full)[1:]
    text = ""
    for chart in charts:
        heading, finds = chart.split("\n", 1)
        text += heading + "\n" + "".join(shortened(finds.split("\n\n")[:-1], int(heading.split()[0])))
    return text + summary


rng = random.Random(1)
with open("bands.chart", "w", encoding="utf-8") as file:
    for width, height in [(30_000, 3), (1200, 20), (5, 1500)] + [(24, 12), (61, 9)] * 20:
        print(rng.choice(["round:", "flat:"]), width, file=file)
        colors = rng.choice([".#o", ".#", "ä■x"])
        for _ in range(height):
            tile = rng.sample(colors, 2) + rng.choices(colors, k=2)
            row = [rng.choice(colors) if rng.random() < 0.05 else tile[x % 4] for x in range(width)]
            print("".join(row), file=file)
run("index", "bands.chart", "--out", "index")

for motif, *options in [
    ["a", "--margin", "0"],
    ["a\nb", "--margin", "1"],
    ["ab\naa"],
    ["a?b\n?b?", "--any", "?", "--margin", "0"],
    ["aab\nabb", "--off", "2", "--margin", "0"],
]:
    command = ["find", "index", "-", *options]
    full = run(*command, input=motif)
    assert run(*command, "--brief", input=motif) == modeled(full), motif
    assert run(*command, "--brief", "--list", input=motif) == run(*command, "--list", input=motif), motif

# However long a row is, one line names all its repeats.
with open("plain.chart", "w") as file:
    print("." * 1_000_000, file=file)
run("index", "plain.chart", "--out", "index")
for motif, first, *options in [["a", "1000000"], ["aa", "999999-1000000", "--off", "1"]]:
    lines = run("find", "index", "-", "--brief", *options, input=motif).splitlines()
    names = [f"{left - 1}-" * (len(motif) - 1) + str(left) for left in range(999_999, len(motif) - 1, -1)]
    assert len(lines) == 8 and f" {first}, as drawn" in lines[1], motif
    assert lines[2] == "  again at stitches " + ", ".join(names), motif
