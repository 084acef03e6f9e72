??#.#??
?.###.?
###.###
.#.#.#.
###.###
?.###.?
??#.#??
