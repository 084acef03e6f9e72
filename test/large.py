#!/usr/bin/env python3
# Runs the built program on 5,000 charts of 60 by 80 stitches, in which a motif has been planted.
import os
import random
import re

from program import run

WIDTH, HEIGHT, CHART_COUNT = 60, 80, 5000

# It has no symmetry, and is too large to turn up by chance.
MOTIF = ["aabcbaaa", "abbcbbaa", "ccacaccb", "abbcbbab", "aabcbaab", "caaaaabb", "ccaabbbb"]
MIRRORS = {
    "as drawn": MOTIF,
    "mirrored": [row[::-1] for row in MOTIF],
    "upside down": MOTIF[::-1],
    "mirrored and upside down": [row[::-1] for row in MOTIF[::-1]],
}

rng = random.Random(1)
planted = []
unlike_neighbors = 0
os.mkdir("charts")
for number in range(CHART_COUNT):
    is_round = rng.random() < 0.5
    colors = ".#ox+"[: rng.randint(2, 5)]
    rows = [rng.choices(colors, k=WIDTH) for _ in range(HEIGHT)]

    # It's planted across the edge of flat charts too, where it mustn't be found.
    mirror = rng.choice(list(MIRRORS))
    yarns = dict(zip("abc", rng.sample(".#ox+", 3)))
    x, y = rng.randrange(WIDTH), rng.randrange(HEIGHT - len(MOTIF) + 1)
    for down, row in enumerate(MIRRORS[mirror]):
        for across, color in enumerate(row):
            rows[y + down][(x + across) % WIDTH] = yarns[color]
    if is_round or x + len(MOTIF[0]) <= WIDTH:
        planted.append((str(number), str(HEIGHT - y), str(WIDTH - x), mirror))

    for row in rows:
        unlike_neighbors += sum(map(str.__ne__, row, row[1:] + row[:1] * is_round))

    with open(f"charts/{number:04}.chart", "w") as file:
        print(f"{'round' if is_round else 'flat'}: Pattern {number}", file=file)
        print("\n".join(map("".join, rows)), file=file)

summary = run("index", "charts", "--out", "index")
assert summary == "Indexed 5,000 charts with 24,000,000 stitches from 5,000 files.\n", summary

output = run("find", "index", "-", input="\n".join(MOTIF))
found = re.findall(r"Pattern (\d+) .*\n  rows \d+-(\d+), stitches \d+-(\d+)[^,]*, ([^,]+),", output)
assert found == planted
assert output.endswith(f"\n{len(planted):,} finds in {len(planted):,} of 5,000 charts.\n")

# It's found in the same places with its corners marked and two stitches wrong.
rough = ["?abcbaa?", "abbcbbaa", "ccaaaccb", "abbcbbab", "aabcbacb", "caaaaabb", "?caabbb?"]
output = run("find", "index", "-", "--any", "?", "--off", "2", input="\n".join(rough))
heading = r"Pattern (\d+) .*: 1 find, at best 2 stitches off\n"
assert re.findall(heading + r"  rows \d+-(\d+), stitches \d+-(\d+)[^,]*, ([^,]+),", output) == planted
assert output.endswith(f"\n{len(planted):,} finds in {len(planted):,} of 5,000 charts.\n")

# This one is too small to index.
output = run("find", "index", "-", "--list", input="ab")
assert output.endswith(f"\n{unlike_neighbors:,} finds in 5,000 of 5,000 charts.\n")
