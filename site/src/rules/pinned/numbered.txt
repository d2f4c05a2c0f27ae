First delivery: 6 #....## @.5.... ....b.. #.....#
The long way round: 4 .....# @5.a.. ...... #.....
Somebody spilled: 6 ...##... ..3~~~~b ...##... @..###..
Back on your tracks: 7 .....## ...6@.b .....##
The sacrifice: 9 ....### .4..2@b ....###
Mind your head: 7 ...#... .3.1=a. ...#... @..#...
Two in a row: 5 ....#.. .54.=a. @...#..
Let it dry: 7 .....## @4~~~~. ###a###
Tandem: 8 ....#. .#...@ c..74.
Thin ice: 5 .e.... ...3.. ..@7.# ..#..#
Shuttle run: 8 =###.. ...#.. a@.7.. ###...
Slipway: 8 c#@2.= ..7... ...=#. =#..##
Corked: 7 ....... .2=@5.. a....#. ###=...
Double order: 6 ##..## ..7d.# b.5.@# #..=.# .....=
Backstop: 6 #..... ..67.d ..#.=# @.a...
Bucket brigade: 8 #..### ..744e ...... #...@.
Three of a kind: 9 ###c.. .a.5.. #.44@a ....## #...##
Heavy goods: 6 #..=..# #..2#.. ...7... ...6@c# ##=d...
Crosscurrents: 8 ...=### ...#=.. ..#.d3b .@7.... b.35...
Last orders: 6 ##.a#### #..3.... @b.5..3= ..#..2.= .=..#.b.
