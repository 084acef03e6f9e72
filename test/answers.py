# How the scripts' models word and draw an answer.
MIRRORS = ["as drawn", "mirrored", "upside down", "mirrored and upside down"]


def picture(motif, rows, is_round, x, y, margin):
    width, height, spare = len(motif[0]), len(motif), len(rows[0]) - len(motif[0])
    room = (spare // 2, spare - spare // 2) if is_round else (x, spare - x)
    before, after = (min(margin, side) for side in room)
    rule = "  " * (before + 1) + "%s" + "─" * (2 * width - 1) + "%s\n"
    text = ""
    for row in range(max(y - margin, 0), min(y + height + margin, len(rows))):
        line = [" "]
        for column in range(x - before, x + width + after):
            line += [rows[row][column % len(rows[0])], " "]
        if y <= row < y + height:
            line[2 * before] = line[2 * (before + width)] = "│"
        text += rule % ("┌", "┐") * (row == y) + f"  {''.join(line)} {len(rows) - row}\n"
        text += rule % ("└", "┘") * (row == y + height - 1)
    return text


def counted(count, one, many):
    return f"{count:,} {one if count == 1 else many}"


def span(one, many, first, last):
    return f"{one} {first}" if first == last else f"{many} {first}-{last}"


def shown_find(motif, rows, is_round, x, y, margin, mirror, pairs, off=()):
    """`pairs` has the chart's color for each of the motif's, in order, and `off` has (row, column)."""
    width, height, columns = len(motif[0]), len(motif), len(rows[0])
    names = ", ".join(f"row {len(rows) - row} stitch {columns - at}" for row, at in off)
    return (
        f"  {span('row', 'rows', len(rows) - y - height + 1, len(rows) - y)}, "
        f"{span('stitch', 'stitches', columns - (x + width - 1) % columns, columns - x)}"
        f"{' across the side edge' * (x + width > columns)}, {mirror}, "
        f"with {' '.join(pairs)} knitted as {' '.join(pairs.values())}\n"
        + f"  {counted(len(off), 'stitch', 'stitches')} off: {names}\n" * bool(off)
        + f"{picture(motif, rows, is_round, x, y, margin)}\n"
    )


def heading(file, find_count, least_off=0):
    at_best = f", at best {counted(least_off, 'stitch', 'stitches')} off" * (least_off > 0)
    return f"{file}:1: {counted(find_count, 'find', 'finds')}{at_best}\n"


def shown_and_listed(hits, chart_count):
    """Takes each chart's heading and finds, and returns the answer without --list and with it."""
    total = sum(len(finds) for _, finds in hits)
    summary = f"{counted(total, 'find', 'finds')} in {len(hits)} of {chart_count} charts.\n"
    shown = "".join(line + "".join(finds) for line, finds in hits)
    return shown + summary, "".join(line for line, _ in hits) + summary
