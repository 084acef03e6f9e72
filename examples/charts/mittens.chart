round: Aino's cuff
note: White (.) and red (#). The second star lies across the edge.
#.#.#.#.#.#.#.#.#.#.#.#.
........................
#.........#.#.........#.
#.........###.........##
###..#..###.###..#..###.
.#..###..#...#..###..#..
###..#..###.###..#..###.
#.........###.........##
#.........#.#.........#.
........................
.#.#.#.#.#.#.#.#.#.#.#.#

round: Aino's thumb
xxx...xxx...
x.x...x.x...
x.....x.....
