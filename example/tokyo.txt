// The head office.
characters tokyo
range E000-E7FF

// 高, with a ladder in its middle
code E000 たか
.......#........
.......#........
###############.
....#.....#.....
....#######.....
....#.....#.....
....#######.....
....#.....#.....
.#############..
.#...........#..
.#...#####...#..
.#...#...#...#..
.#...#...#...#..
.#...#####...#..
.#...........#..
.#.........###..

// 土, with a dot below its arm
code E001 つち
................
.......#........
.......#........
.......#........
.......#........
.......#........
..###########...
.......#........
.......#........
.......#...#....
.......#....#...
.......#.....#..
.......#........
.......#........
###############.
................
