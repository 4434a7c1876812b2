......###...... ..########..... .....#######... ..######....... ...#########... ...#########...
......###...... ...###...##.... ....###...##... ...###...##.... ....##.....#... ....###....#...
.....#####..... ....##...###... ...###.....#... ...###...###... ....##.....#... ....###....#...
.....#.###..... ....##...##.... ...###......... ...###....##... ....##......... ....###........
....##..##..... ....##...##.... ..###.......... ...###....###.. ....##...#..... ....###..#.....
....#...###.... ....#######.... ..###.......... ...###....###.. ....######..... ....###..#.....
....#######.... ...###...###... ..###.......... ...###....###.. ....##...#..... ....###..#.....
...##.######... ...###....###.. ...###......... ...###....##... ....##......... ....###........
...#.....###... ....##....##... ...###.....#... ...###....##... ....##.....#... ....###........
..##.....###... ....##....##... ...####...##... ...###...##.... ....##.....#... ....###........
..###....####.. ..#########.... .....#######... ..#######...... ...#########... ...#####.......
............... ............... ............... ............... ............... ...............
............... ............... ............... ............... ............... ...............

......#####.... .######.######. .....#####..... ......#####.... ..#####..####.. ..######.......
....##....##... ...##.....##... ......###...... .......###..... ...###....#.... ....##.........
...##......#... ...##.....##... ......###...... .......###..... ...###...#..... ....##.........
...##.......... ...##.....##... ......###...... ........##..... ...###..#...... ....##.........
..###.......... ...##.....##... ......###...... .......###..... ...###.##...... ....##.........
..###.......... ...#########... ......###...... .......###..... ...#######..... ....##.........
..###...#####.. ...##.....##... ......###...... .......###..... ...###.####.... ....##.........
..###.....###.. ...##.....##... ......###...... ........##..... ...###..###.... ....##.........
..###.....###.. ...##.....##... ......###...... ....#..###..... ...###...###... ....##.....#...
...###....##... ...##.....##... ......###...... ....#..###..... ...###....###.. ....##.....#...
....########... .######.######. .....#####..... ....####....... ..#####...####. ..##########...
............... ............... ............... ............... ............... ...............
............... ............... ............... ............... ............... ...............

####......##### ..####...####.. .....#####..... ...######...... .....#####..... ..#######......
.####.....####. ...####....#... ...###...###... ....###..##.... ...###...###... ...###...##....
.####.....####. ...####....#... ..###.....###.. ....##...###... ..###.....###.. ...###...###...
.#####...#.##.. ...#.###...#... ..###.....###.. ....###..###... ..###.....###.. ...###...###...
.#..##..##.##.. ...#..###..#... ..###.....###.. ....###..###... ..###.....###.. ...###...###...
.#..###.#..###. ...#..####.#... ..###.....###.. ....###..##.... ..###.....###.. ...########....
....###.#..###. ...#...###.#... ..###.....###.. ....#####...... ..###.....###.. ...###.###.....
..#..####..###. ...#....####... ..###.....###.. ....###........ ..###.....###.. ...###..###....
.##..###...##.. ...#......##... ..###.....###.. ....###........ ..###.....###.. ...##...###....
.##...#....##.. ...#......##... ...###...###... ....###........ ...###...###... ...##....###...
####..#..###### ..####.....#... .....#####..... ...#####....... .....#####..... ..#####...###..
............... ............... ............... ............... .......###..... ...............
............... ............... ............... ............... ........####... ...............

......###...... ..###########.. ..#####..####.. ..####....###.. ####........### ...####..###...
....##....#.... ..#...###...#.. ...###.....#... ...##......#... .##.....#....#. ....###...#....
....##....#.... ..#...###...#.. ...###.....#... ....##....#.... .###...###...#. ....###..#.....
....##......... ......###...... ...###.....#... ....##....#.... .###...###..##. .....#####.....
....####....... ......###...... ...###.....#... ....###...#.... ..##..####..##. ......###......
.....#####..... ......###...... ...###.....#... .....##..#..... ..###.#####.#.. ......###......
........###.... ......###...... ...###.....#... .....##..#..... ..###.#.###.#.. ......####.....
..........#.... ......###...... ...###.....#... ......###...... ...###...###... .....#..##.....
..........#.... ......###...... ....##....##... ......###...... ...###...###... ....#...###....
....#.....#.... ......###...... ....###...#.... ......###...... ...###...###... ...#.....###...
....#####...... .....#####..... .....#####..... .......#....... ....#.....##... ..####..#####..
............... ............... ............... ............... ............... ...............
............... ............... ............... ............... ............... ...............

..######.####.. ...#########...
....##....##... ...##....###...
....###...#.... ...#....###....
.....##..##.... .......###.....
.....###.#..... .......##......
......###...... ......###......
......###...... .....###.......
......###...... ....###........
......###...... ....###....#...
......###...... ...###.....#...
.....######.... ...#########...
............... ...............
............... ...............
