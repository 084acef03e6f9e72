#!/usr/bin/env python3
# Indexes folders that have a chain of real links, spelled in many ways. Only the built program shows
# what the runtime prints when it's asked to follow one that leads out.
import os
import random

from program import attempt

rng = random.Random(1)
ONE_FILE = (0, "Indexed 1 chart with 2 stitches from 1 file.\n", "")
TWO_FILES = (0, "Indexed 2 charts with 4 stitches from 2 files.\n", "")
LEADS_OUT = "this link leads out of the folder"

# Where a chain may end, and what index should then print.
ENDS = {
    "charts/sub/a.chart": ONE_FILE,
    "charts/.kept/b.txt": TWO_FILES,
    "charts": ONE_FILE,
    "charts/sub": ONE_FILE,
    "charts/.kept": ONE_FILE,
    "charts/nothing": "no such file or folder",
    "charts/sub/a.chart/below": "it isn't a folder",
    ".": LEADS_OUT,
    "nothing": LEADS_OUT,
    "charts2/a.chart": LEADS_OUT,
    "backup/charts": LEADS_OUT,
    "backup/here/charts/b.chart": LEADS_OUT,
    "backup/charts/sub/a.chart": LEADS_OUT,
}


def spellings(home, named, link, target):
    """Returns ways for a link to name its target, and whether each goes out of the folder first."""
    up = "../" * (link.count("/") - 1)
    if target.split("/")[0] != "charts":
        return [(way + target, True) for way in [f"{up}../", f"{home}/", f"{up}sub/top/../"]]

    inside = [f"{up}.", f"{up}sub/..//.", f"{up}sub/top", f"{home}/charts", f"/{home}/./charts/sub/.."]
    outside = [f"{up}../charts", f"{up}sub/top/../charts", f"{home}/backup/../charts", f"{home}/other"]
    rest = target.removeprefix("charts")
    inside.append(os.path.join(home, named))
    return [(way + rest, way in outside) for way in inside + outside]


for number in range(600):
    home = os.path.realpath(str(number))
    for file in ["charts/sub/a.chart", "charts/.kept/b.txt", "charts2/a.chart", "backup/charts/sub/a.chart"]:
        os.makedirs(os.path.dirname(f"{home}/{file}"), exist_ok=True)
        with open(f"{home}/{file}", "w") as chart:
            chart.write("#.\n")
    for target, link in [("..", "charts/sub/top"), ("charts", "alias"), ("charts", "other"), (".", "here")]:
        os.symlink(target, f"{home}/{link}")

    through_links = ["alias", "alias/", "here/charts"]
    named = rng.choice(["charts", "charts/", "./charts", f"{home}/charts", f"{home}/alias", *through_links])
    target, wanted = rng.choice(list(ENDS.items()))
    chain = []
    for name in ["hop", "skip"][: rng.randrange(3)] + ["z.chart"]:
        link = rng.choice(["charts/", "charts/sub/"]) + name
        text, goes_out = rng.choice(spellings(home, named, link, target))
        os.symlink(text, f"{home}/{link}")
        chain.append((link, text))

        # Without the working folder's path, this can't be told from a link to another such folder.
        if wanted == ENDS["charts/nothing"] and named in through_links and text.startswith(f"{home}/{named}"):
            goes_out = True
        target, wanted = link, LEADS_OUT if goes_out else wanted

    if isinstance(wanted, str):
        shown = named.rstrip("/") + link.removeprefix("charts")
        wanted = (2, "", f"motif: {shown}: {wanted}\nmotif: no index was written\n")
    outcome = attempt("index", named, "--out", "db", cwd=home)
    assert outcome == wanted, (named, chain, outcome)
    assert os.path.exists(f"{home}/db") == (outcome[0] == 0)
