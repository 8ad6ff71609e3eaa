// A branch, which uses the head office's codes for other shapes.
characters osaka
range E000-E0FF

// 吉, with a long lower stroke
code E000 よし
.......#........
.......#........
.......#........
..###########...
.......#........
.......#........
.......#........
###############.
................
................
..###########...
..#.........#...
..#.........#...
..#.........#...
..###########...
..#.........#...

// The same 高 as the head office's
code E001 たか こう
.......#........
.......#........
###############.
....#.....#.....
....#######.....
....#.....#.....
....#######.....
....#.....#.....
.#############..
.#...........#..
.#...#####...#..
.#...#...#...#..
.#...#...#...#..
.#...#####...#..
.#...........#..
.#.........###..

// 土, with a dot above its arm
code E002 つち ど
................
.......#...#....
.......#....#...
.......#.....#..
.......#........
.......#........
..###########...
.......#........
.......#........
.......#........
.......#........
.......#........
.......#........
.......#........
###############.
................
