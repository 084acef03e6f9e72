..#.#..
..###..
###.###
.#...#.
###.###
..###..
..#.#..
