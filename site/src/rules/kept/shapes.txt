amulet, mirror, 2 to her 3
oxoxoxoxo
x.x.|.x.x
oxo|o|oxo
x.|.|.|.x
oxo|o|oxo
x.x.|.x.x
o-oxoxo-o
x.x.x.x.x
oxoxoxoxo

rug, half_turn, 4 to her 4
oxo-o-oxoxoxo
x.x.x.x.x.x.x
o-o|oxo|oxo|o
-.x.x.-.x.-.x
oxoxo|o|oxo|o
x.x.-.x.x.|.x
oxo|oxoxo|oxo
x.|.x.x.-.x.x
o|oxo|o|oxoxo
x.-.x.-.x.x.-
o|oxo|oxo|o-o
x.x.x.x.x.x.x
oxoxoxo-o-oxo

winds, quarter_turn, 4 to her 5
......oxo-o......
......x.x.x......
......o|oxo......
......-.-.|......
....oxo-oxoxo....
....x.-.|.|.x....
oxo-o-o|o|o|o|oxo
|.x.x.-.x.-.|.-.x
oxo|o-oxoxo-o|oxo
x.-.|.-.x.-.x.x.|
oxo|o|o|o|o-o-oxo
....x.|.|.-.x....
....oxoxo-oxo....
......|.-.-......
......oxo|o......
......x.x.x......
......o-oxo......

corral, mirrors, none to her 7
oxoxoxoxoxoxoxoxo
x.x.x.x.x.x.x.x.x
oxoxo-oxoxo-oxoxo
x.x.....x.....x.x
oxo.....o.....oxo
x.-.....-.....-.x
oxo...o|o|o...oxo
|.x...x.x.x...x.|
o-oxo|o-o-o|oxo-o
|.x...x.x.x...x.|
oxo...o|o|o...oxo
x.-.....-.....-.x
oxo.....o.....oxo
x.x.....x.....x.x
oxoxo-oxoxo-oxoxo
x.x.x.x.x.x.x.x.x
oxoxoxoxoxoxoxoxo

roof, quarter_turn, 5 to her 6
......oxo|o-oxo......
......x.x.x.|.x......
..oxoxo-oxoxoxoxoxo..
..x.x.x.x.x.x.x.x.x..
..oxoxo-o-oxoxoxoxo..
..x.x.....x.....x.x..
oxoxo.....o.....oxoxo
x.x.x.....|.....|.|.x
o-oxo...oxo|o...oxoxo
|.x.x...-.x.x...|.x.-
oxoxoxo-oxoxo-oxoxoxo
-.x.|...x.x.-...x.x.|
oxoxo...o|oxo...oxo-o
x.|.|.....|.....x.x.x
oxoxo.....o.....oxoxo
..x.x.....x.....x.x..
..oxoxoxoxo-o-oxoxo..
..x.x.x.x.x.x.x.x.x..
..oxoxoxoxoxo-oxoxo..
......x.|.x.x.x......
......oxo-o|oxo......
