#!/usr/bin/env python3
# Compares the times of searches that should take about as long as each other. It counts the
# processor's time and takes the best of a few runs, so that other work on the machine matters little.
import random
import resource

from program import run


def index(charts):
    run("index", "/dev/stdin", "--out", "index", input="\n".join(charts))


def find_once(motif, options):
    start = sum(resource.getrusage(resource.RUSAGE_CHILDREN)[:2])
    output = run("find", "index", "-", *options, input=motif, may_find_nothing=True)
    return sum(resource.getrusage(resource.RUSAGE_CHILDREN)[:2]) - start, output


def find(motif, *options):
    """Returns the seconds that it took, and what was printed."""
    return min(find_once(motif, options) for _ in range(3))


def dots(side, spacing):
    return "\n".join("".join(".#"[x % spacing == y % spacing == 0] for x in range(side)) for y in range(side))


# Plain knitting is passed over quickly, even if all of a motif's dots may be off.
index(["\n".join(["round: Sweater"] + ["#.." * 60] * 10 + ["." * 180] * 110)] * 200)
for motif in [dots(13, 12), dots(41, 20)]:
    count = motif.count("#")
    quick, _ = find(motif, "--list", "--off", count - 1)
    seconds, output = find(motif, "--list", "--off", count)
    assert output == "0 finds in 0 of 200 charts.\n", output
    assert seconds <= 3 * quick, f"--off {count} took {seconds:.2f} s, and one less took {quick:.2f} s"


def blanket(width, height, knitting="flat"):
    rows = ["....", "#...", "....", "..#."]
    return "\n".join([f"{knitting}:"] + [rows[y % 4] * (width // 4) for y in range(height)])


def added_by_margin(motif, *options):
    """Returns the seconds with a narrow margin, how many a wide one adds, and what that prints."""
    narrow, _ = find(motif, "--margin", 2, *options)
    wide, output = find(motif, "--margin", 50, *options)
    return narrow, wide - narrow, output


# A wide margin adds about as much time for a loose motif as for an exact one. Past the first
# blanket, there's a long scarf, a wide border and a library of charts in many sizes.
rng = random.Random(1)
knittings = ["flat", "round"]
for charts in [
    [blanket(800, 1000)],
    [blanket(rng.randrange(150, 250), rng.randrange(3000, 4000), rng.choice(knittings))],
    [blanket(rng.randrange(3000, 4000), rng.randrange(100, 150), rng.choice(knittings))],
    [blanket(rng.randrange(4, 900), rng.randrange(4, 500), rng.choice(knittings)) for _ in range(6)],
]:
    index(charts)
    _, exact, wanted = added_by_margin("...\n.#.\n...", "--brief")
    for search in [["...\n.#.\n...", "--off", 1], ["?..\n.#.\n...", "--any", "?"]]:
        narrow, added, output = added_by_margin(*search, "--brief")
        assert output == wanted, search
        assert added <= 2 * exact + narrow, f"{search}: the margin added {added:.2f} s, against {exact:.2f} s"
