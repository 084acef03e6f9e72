# How the scripts' models draw a find.
MIRRORS = ["as drawn", "mirrored", "upside down", "mirrored and upside down"]


def picture(motif, rows, is_round, x, y, margin):
    width, height, spare = len(motif[0]), len(motif), len(rows[0]) - len(motif[0])
    room = (spare // 2, spare - spare // 2) if is_round else (x, spare - x)
    before, after = (min(margin, side) for side in room)
    rule = "  " * (before + 1) + "%s" + "─" * (2 * width - 1) + "%s\n"
    text = ""
    for row in range(max(y - margin, 0), min(y + height + margin, len(rows))):
        line = [" "]
        for column in range(x - before, x + width + after):
            line += [rows[row][column % len(rows[0])], " "]
        if y <= row < y + height:
            line[2 * before] = line[2 * (before + width)] = "│"
        text += rule % ("┌", "┐") * (row == y) + f"  {''.join(line)} {len(rows) - row}\n"
        text += rule % ("└", "┘") * (row == y + height - 1)
    return text
