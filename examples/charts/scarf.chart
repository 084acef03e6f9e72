flat: Night scarf
note: Blue (b), white (w) and orange (o).
ooooooooooooo
bbbbbbbbbbbbb
bbbbbwbwbbbbb
bbbbbwwwbbbbb
bbbwwwbwwwbbb
bbbbwbbbwbbbb
bbbwwwbwwwbbb
bbbbbwwwbbbbb
bbbbbwbwbbbbb
bbbbbbbbbbbbb
ooooooooooooo
