0 9 =.#...#. ......## .7...2.d =#....#@
1 9 ...#..## #.==..#@ ....#... c...3.5.
2 9 ..4..3.b ..#..#.. ....#... .#.###.. =#..=@..
3 7 .#.#.#a .#..... ....=#@ ...6.2. .#.#...
4 8 #.#..@#. ##.#.... .......= c.3..5..
5 8 ...#... =...##. ..#..#. .##4@.. b2.4...
6 9 #.....#. .#.=.... .@#.=#.. ....#.## .7.3...d
7 8 .#=.#..b ....7.2e .....#4. .=...#.. ##..#@.#
8 9 ..7..2.e #....#=. ...#.#.. .#...#=@
9 8 ....d#b .5..2.. .###5.@ =.....#
10 9 ##.#..=. ...=.@.. #.#.#..# ...#.... c...3.6.
11 7 ...##.#. =#.@.##. #=...... .....#.. ..6...2d
12 9 ##...=. =..#... ..#..@# d2.6...
13 7 .6....3c ....#... ##=#.#.. #..#.... .@.....#
14 9 #....... ..7...3f .@..#.## .=##....
15 8 ..=.#.a #...##@ .5..2.. ...#... ..##...
16 8 ..6..3.e #....... .##...#. ..@=.#.. ##.....#
17 8 c.3..5. .#=.... .#=#.#. ....@#.
18 9 d5...#. @#...=. c2..4.. #..#..# .#....#
19 9 #..a##.# ........ #..3=#@. c.2..5..
20 8 .@..=... .4..3..b .#=###.# .#......
21 7 c.5.### d.2..6. =.#.... .#.=@..
22 9 .5.2..c .....#. .##...@ =.=#.#.
23 7 #=...#= #.@..#. ......# d.2.5..
24 9 ..#.=#. #...@3b ....#.# e.3.6..
25 9 .#....#. @.#....# .3...6.. d#.=3... #.#.b#..
26 9 =..###.. ..##.=#. ...#..@# ........ e3...7..
27 9 e6..#.# #.....# .@=#... .4...2b
28 9 .5d#=### .##..... ...@...= d.2.5...
29 9 =...@## ...#... ..##5.. e.2..7.
30 9 ......= c2..4.. #.#.... =4#@.#. .c##.#.
31 8 .5...3d ..5=... #..c#.. =..##.# ...#.@#
32 9 #..##.@a .....#.. ...6.2.. =#..=#..
33 9 .#....#. .#=.#... @#..#... ...#..#. ...7.3.d
34 9 .@##.#. .a#.... ....#.. ...3.5. =..#.#.
35 8 ..#.... ......# ...6.3a ...#.4@ =##.#d#
36 7 =#d#.#.@ .#.6.#.. ......#. c2...5..
37 9 ...#c#. ..#.4#. #...... ..=#.#@ c.2..5.
38 7 .=##... .4...2b ...@#.# .#.=.#. .#.....
39 9 ...7.2.f ..@..... 5.=..#.# .##.#... c.#.##..
999999 9 @3.a#.#. =..#.... .b..3.5. ..=#..##
-1 7 #.@.=#.# ...#.... .#.#.#.. .#...... d2....7.
20270101 7 e.2.6.. ....... ..#.##. =...@##
20270102 8 ##..=... ..#e6..# @#.#.... a..3.5..
20270103 8 .=#.... ...##.. a.2.4.. .###... ..@...#
20270104 7 ....###. ...#..#@ ...#..#. .7..2..d ...=...#
20270105 9 =@#.5.c =.#...# a.2.4.. ..#.... ...#.##
20270106 8 ..###.. ##..... .....=@ .6.3..d
20270107 9 .6.2..d ..@.... #.##... .#..#3= .#=.#b.
20270108 9 =...#.# #=..... #..@.#. b.2..4.
20270109 9 #=.#.@#. ....#... .#5...#. c3..4...
20270110 9 c.3.4.. ......6 .#.##=e .#..#.# .@....#
20270111 7 ....@... c.2.4... #.##=#.# ...#c4..
20270112 8 e.2..7.. ..#=.5.. .@#..#.. #.#..#.a
20270113 9 #c#=... ...#.#. .5#...@ d..2.6.
20270114 9 #...##.. ...5..3. ...#=##. .#...=@a ...#....
20270115 7 e.2..7.. ......#. #....#.. .=##.@.#
20270301 8 c2.5.... .#...... ....#@.. ##.#=#..
20271231 8 ..#..5d #.#..## =.=...# ...@..# c.2.4..
20280229 9 @#b...#. e.2.7... #.3==.#. ....##.# #.......
