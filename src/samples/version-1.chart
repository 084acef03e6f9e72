round: Aino's cuff
note: White (.) and red (#). The second star lies across the edge.
#.#.#.#.#.#.#.#.#.#.#.#.
........................
#.........#.#.........#.
#.........###.........##
###..#..###.###..#..###.
.#..###..#...#..###..#..
###..#..###.###..#..###.
#.........###.........##
#.........#.#.........#.
........................
.#.#.#.#.#.#.#.#.#.#.#.#

round: Aino's thumb
xxx...xxx...
x.x...x.x...
x.....x.....

flat: Night scarf
note: Blue (b), white (w) and orange (o).
ooooooooooooo
bbbbbbbbbbbbb
bbbbbwbwbbbbb
bbbbbwwwbbbbb
bbbwwwbwwwbbb
bbbbwbbbwbbbb
bbbwwwbwwwbbb
bbbbbwwwbbbbb
bbbbbwbwbbbbb
bbbbbbbbbbbbb
ooooooooooooo

round: Tähti
ää■ä■■■■ää■ä■■ä■■ää■ääää■ä■ää■■ä■ää■■ä■ää■ä■■ä■■■■ä■ä■■ä■■ä■ää■■■ä■
ä■....■.ää.äää..ä■.■.■■■....ä■..ä..ä■ä■■..ä.■■■■■ä....■■.ää.ä..ää.■
ääääoä.■.ä■..ä■■.■..o.ooää.o.o■.ä.■oä■äo■ä■oo■o■äo.oä.■■ä.ää..■o.■ä
+ä+■+o■++äo■.ä■+o+■oäo.+oä.+o.ä■■.+■.o■.äo+.+o+■äää■■■+■..++....ä.■
■ää■ä■ä■ää■ä■äää■■■ä■■ää■äää■ääää■ää■ääää■■■■■■ää■äää■■■■■■ää■■ä■ä■
.■■ä.ä■ää■ä■ä■ä...■ä■■ä■ä■.■ä■ä....äääää■ä■.ä.ää.ä■■■■ää.■ä..ääää■■
ä.■■■ä.■■.o■ä■.äoo.ooäo.■.oäoää.■■■..oo■ä■oä■.o■■.oo■o..■ää.■■....■
o+ää+++o■■.o■+äoo.o+■+ä+ä.ä.ä■+äo■ooo■.o■+o■äo++oä..■o+ä■+o+ää+■.■■
■ää■■■■ä■■■ää■ä■ääää■ää■■■■■ää■■■■■■■ä■■ää■ä■■■ä■ä■ä■■■■ä■ä■ä■ä■■ää
.ä■■.■..■ä■■■ä■.ä■.ä..■ä■ä.■ää..ä.ä■..■.■ä.ää■■ää...■■...ää■....■■.
