w = #ecebee
p = #ee6d8a
o = #ee622a
y = #eecb2e
s = #4cafdb
v = #47548c

................................................................................
................................................................................
................................................................................
..............w..................................................w..............
......................w.......y..................y.......w......................
.....w.......................yyy................yyy.......................w.....
..............................yyy..............yyy..............................
...............................yyy............yyy...............................
................................yyy..........yyy................................
........wwwwwwwwww..............yyyy........yyyy..............wwwwwwwwww........
......wwwwwwwwwwwwwwww...........yyy........yyy...........wwwwwwwwwwwwwwww......
....wwwwwwwwwwwwwwwwwwww..........yyy......yyy..........wwwwwwwwwwwwwwwwwwww....
...wwwwwwwppppppppwwwwwwwww........yyy....yyy........wwwwwwwwwppppppppwwwwwww...
...wwwwwppppppppppppppwwwwww.......yyy....yyy.......wwwwwwppppppppppppppwwwww...
...wwwwpppppppppyyppppppwwwwww......yyy..yyy......wwwwwwppppppyypppppppppwwww...
..wwwwwpppppppyyyyyypppppppwwwww.....yy..yy.....wwwwwpppppppyyyyyypppppppwwwww..
..wwwwpppppppyyyyyyyypppppppwwwww....yyyyyy....wwwwwpppppppyyyyyyyypppppppwwww..
..wwwwppppppyyy!!!!yyyppppppppwwww...yyyyyy...wwwwppppppppyyy!!!!yyyppppppwwww..
...wwwppppppyy!!!!!!yypppppppppwwww..wwwwww..wwwwpppppppppyy!!!!!!yyppppppwww...
...wwwwppppyyy!!!!!!yyyppppppppoowww.wwwwww.wwwooppppppppyyy!!!!!!yyyppppwwww...
...wwwwppppyyy!!!!!!yyypppppppoooowwwwwwwwwwwwoooopppppppyyy!!!!!!yyyppppwwww...
....wwwwppppyy!!!!!!yypppppppoooooowwwwwwwwwwoooooopppppppyy!!!!!!yyppppwwww....
....wwwwppppyyy!!!!yyyppppppoooooooywwwwwwwwyoooooooppppppyyy!!!!yyyppppwwww....
.....wwwwppppyyyyyyyypppppppooooooyywwwwwwwwyyoooooopppppppyyyyyyyyppppwwww.....
......wwwwppppyyyyyypppppppooooooyyyywwwwwwyyyyoooooopppppppyyyyyyppppwwww......
.......wwwwpppppyypppppppppoooooyyyyywwwwwwyyyyyooooopppppppppyypppppwwww.......
........wwwwwpppppppppppppooooooyyyyywwwwwwyyyyyoooooopppppppppppppwwwww........
.........wwwwwppppppppppppoooooyyyyyywwwwwwyyyyyyoooooppppppppppppwwwww.........
..........wwwwwwppppppppppoooooyyyyyywwwwwwyyyyyyoooooppppppppppwwwwww..........
............wwwwwpppppppppoooooyyyyyywwwwwwyyyyyyooooopppppppppwwwww............
..............wwwwwwppppppoooooyyyyyywwwwwwyyyyyyoooooppppppwwwwww..............
...............wwwwwwwppppoooooyyyyywwwwwwwwyyyyyoooooppppwwwwwww...............
..................wwwwwwwwoooooyyywwoooooooowwyyyooooowwwwwwww..................
.................ssswwwwwwwwwwwwwwwwoooooooowwwwwwwwwwwwwwwwsss.................
................sssssssswwwwwwwwwwsswwwwwwwwsswwwwwwwwwwssssssss................
................ssssssssvvvvvssssssswwwwwwwwsssssssvvvvvssssssss................
...............sssssssvvvvvvvvsssssswwwwwwwwssssssvvvvvvvvsssssss...............
..............sssssssvvvvvvvvvssssssoooooooossssssvvvvvvvvvsssssss..............
....w.........ssssssvvvvvvvvvvvsssss.oooooo.sssssvvvvvvvvvvvssssss.........w....
.............ssssssvvvvvvvvvvvvsssss.wwwwww.sssssvvvvvvvvvvvvssssss.............
.............sssssvvvvwwvvvvvvvssss..wwwwww..ssssvvvvvvvwwvvvvsssss.............
.............sssssvvvwwwwvvvvvsssss..wwwwww..sssssvvvvvwwwwvvvsssss.............
............ssssssvvwwwwwwvvvvsssss..oooooo..sssssvvvvwwwwwwvvssssss............
............sssssvvvwwwwwwvvvvssss...oooooo...ssssvvvvwwwwwwvvvsssss............
............sssssvvvvwwwwvvvvsssss...wwwwww...sssssvvvvwwwwvvvvsssss............
............sssssvvvvvwwvvvvsssss.....wwww.....sssssvvvvwwvvvvvsssss............
........w...ssssssvvvvvvvvvsssss......wwww......sssssvvvvvvvvvssssss...w........
............ssssssvvvvvvvvssssss......wwww......ssssssvvvvvvvvssssss............
.............ssssssvvvvvsssssss........ww........sssssssvvvvvssssss.............
.............sssssssssssssssss....................sssssssssssssssss.............
..............ssssssssssssss........................ssssssssssssss..............
..............sssssssssssss..........................sssssssssssss..............
..............sssssssssss..............................sssssssssss..............
.............ssssss..........................................ssssss.............
...w.........sssss............................................sssss.........w...
.............ssss..............................................ssss.............
............ssss..............w..................w..............ssss............
.............ss..................................................ss.............
................................................................................
................................................................................
