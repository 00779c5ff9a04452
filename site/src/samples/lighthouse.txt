v = #4b5690
p = #fb7590
o = #f9692a
y = #fdd530
s = #52b4d8
g = #4a9c3c
n = #1b2448
r = #cf2a30

vvvvvvvvvvvvvvvvvvvvvvvvvvvvvvvvvvvvvvvvvvvvvvvvvvvvvvvvvvvvvvvvvvvvvvvv
vvvvvvvvvvvvvvvvvvvvvvvvvvvvvvvvvvvvvvvvvvvvvvvvvvvvvvvvvvvvvvvvvvvvvvvv
vvvvvvvvvyyvvvvyvvvvvvvvvvyyvvvvvvvvvvvvvvvvvvvyvvvvvvvvvvvvvvvyvvvvvvvv
vvvvvvvvvyyvvvvvvvvvvvvvvvyyvvvvvvyvvvvvvvvvvvvvvvvvvvvvvvvvvvvvvvvvvvvv
vvvvyvvvvvvvvvvvvvvvvvvvvvvvvvvvvvvvvvvvvvvvvvvvvvvvvvvvvvvvvvvvvvvvvvvv
vvvvvvvvvvvvvvvvvvvvvvvvvvvvvvvvvvvvvvvyyvvvvvvvvvvvrrrvvvvvvvvvvvyyvvvv
vvvvvvvvvvvvvvvvvvvvvyvvvvvvvvvvvvvvvvvyyvvvvvvvvvvrrrrrvvvvvvvvvvyyvvvv
yyyyvvvvvvvvvvvvvvvvvvvvvvvvvvyvvvvvvvvvvvvvvvvvvvrrrrrrrvvvvvvvvvvvvvvv
yyyyyyyyyyyvvvvvvvvvvvvvvvvvvvvvvvvvvvvvvvvvvvvvvrrrrrrrrrvvvvvvvvvvvvvv
yyyyyyyyyyyyyyyyyyyvvvvvvvvvvvvvvvvvvvvvvvvyvvvrrrrrrrrrrrrrrvvvvvvvvvvv
yyyyyyyyyyyyyyyyyyyyyyyyyyvvvvvvvvvvvvvvvvvvvvvrrrrrrrrrrrrrrvvvvvvvvvyy
yyyyyyyyyyyyyyyyyyyyyyyyyyyyyyyyyvvvvvvvvvvvvvvvvnnnnnnnnnnvvvvvvvyyyyyy
yyyyyyyyyyyyyyyyyyyyyyyyyyyyyyyyyyyyyyyyyvvvvvvvvnnnnnnnnnnvvvyyyyyyyyyy
yyyyyyyyyyyyyyyyyyyyyyyyyyyyyyyyyyyyyyyyyyyyyyyyvnnyyyyyynnyyyyyyyyyyyyy
yyyyyyyyyyyyyyyyyyyyyyyyyyyyyyyyyyyyyyyyyyyyyyyyynnyyyyyynnyyyyyyyyyyyyy
yyyyyyyyyyyyyyyyyyyyyyyyyyyyyyyyyyyyyyyyyyyyyyyyynnyyyyyynnyyyyyyyyyyyyy
vvvvvvvvvvvvvvvvvvvvvvvvvvyyyyyyyyyyyyyyyyyyyyyyynnyyyyyynnyyyyyyyyyyyyy
vvvvvvvvvvvvvvvvvvvvvvvvvvvvvvvvvvvvvvvvvvvvvvvvvnnyyyyyynnyyyyyyyyyyyyy
vvvvvvvvvvvvvvvvvvvvvvvvvvvvvvvvvvvvvvvvvvvvvvvnnnnnnnnnnnnnnvvvyyyyyyyy
vvvvvvvvvvppppppppppppppppppppppppvvvvvvvvvvvvvnnnnnnnnnnnnnnvvvvvvvvyyy
vvppppppppppppppppppppppppppppppppppppppppvvvvvvv!!!!!!!!!!vvvvvvvvvvvvv
ppppppppppppppppppppppppppppppppppppppppppppppppv!!!!!!!!!!vvvvvvvvvvvvv
ppppppppppppppppppppppppppppppppppppppppppppppppp!!!!!!!!!!vvvvvvvvvvvvv
ppppppppppppppppppppppppppppppppppppppppppppppppp!!!!!!!!!!vvvvvvvvvvvvv
ppppppppppppppppppppppppppppppppppnnpnnpppppppppprrrrrrrrrrpvvvvvvvvvvvv
ppppppppppppppppppppppppppppppppppppnpppppppppppprrrrrrrrrrpppvvvvvvvvvv
pppppppppppppppppppppppppppppppppppppppppppppppprrrrrrrrrrrrpppppvvvvvvv
ppppppppppppppppoooooooooooopppppppppppppnnpnnpprrrrrrrrrrrrpppppppvvvvv
ppppppppppppoooooooooooooooooooopppppppppppnpppp!!!!!!!!!!!!pppppppppvvv
ppppppppppoooooooooooooooooooooooopppppppppppppp!!!!!nn!!!!!pppppppppppv
ppppppppoooooooooooooooooooooooooooopppppppppppp!!!!!nn!!!!!pppppppppppp
ppppppoooooooooooooooooooooooooooooooopppppppppp!!!!!nn!!!!!pppppppppppp
ppppoooooooooooooooooooooooooooooooooooopppppppp!!!!!!!!!!!!pppppppppppp
pppooooooooooooooooyyyyyyooooooooooooooooppppppprrrrrrrrrrrrpppppppppppp
ppooooooooooooooyyyyyyyyyyyyoooooooooooooopppppprrrrrrrrrrrrpppppppppppp
pooooooooooooooyyyyyyyyyyyyyyooooooooooooooppppprrrrrrrrrrrrppppppoooooo
ooooooooooooooyyyyyyyyyyyyyyyyoooooooooooooopppprrrrrrrrrrrrppppppoooooo
oooooooooooooyyyyyyyyyyyyyyyyyyooooooooooooopppp!!!!!!!!!!!!pppooooooopp
ooooooooooooyyyyyyyyyyyyyyyyyyyyoooooooooooooppp!!!!!!!!!!!!pppooooooopp
oooooooooooyyyyyyyyyyyyyyyyyyyyyyoooooooooooopp!!!!!!!!!!!!!!ppppppppppp
oooooooooooyyyyyyyyyyyyyyyyyyyyyyooooooooooooop!!!!!!!!!!!!!!ppppppppppp
oooooooooooyyyyyyyyyyyyyyyyyyyyyyooooooooooooop!!!!!!!!!!!!!!ppppppppppp
ooooooooooyyyyyyyyyyyyyyyyyyyyyyyyooooooooooooorrrrrrrrrrrrrrppppppppppp
ooooooooooyyyyyyyyyyyyyyyyyyyyyyyyooooooooooooorrrrrrrrrrrrrrppppppppppp
ooooooooooyyyyyyyyyyyyyyyyyyyyyyyyooooooooooooorrrrrrrrrrrrrrgggggggpppp
ooooooooooyyyyyyyyyyyyyyyyyyyyyyyyooooooooooooorrrrrrrrrrrrrrggggggggggg
sssssssssssyyyyyyyyyyyyyyyyyyyyyysssssssssssssg!!!!!nnnn!!!!!ggggggggggg
sssssssssssyyyyyyyyyyyyyyyyyyyyyysssssssssssggg!!!!!nnnn!!!!!ggggggggggg
sssssssss!!ssssssssssssssssssssssssssssssssgggg!!!!!nnnn!!!!!ggggggggggg
vvvvvvvss!!!sssssssssssssssssssssssssssssgggggg!!!!!nnnn!!!!!ggggggggggg
vvvvvvvss!!!ssssyyyyyyyyyyyyyyssssssssssgggggggggggggggggggggggggggggggg
sssssssss!!!!sssyyyyyyyyyyyyyyssssssssssgggggggggggggggggggggggggggggggg
sssssssss!!!!ssssssssssssssssssssvvvvvvggggggggggggggggggggggggggggggggg
ssssssrrs!!!!!sssssssssssssssssssvvvvvvggnggggggggggggggnggggggggggggggn
sssssrrrs!!!!!sssssyyyyyyyyysssssssssssnnnnnggggggggggnnnnnngggggggggnnn
sssssrrrs!!!!!!ssssyyyyyyyyyssssssssssnnnnnnnnggggggnnnnnnnnnggggggnnnnn
ssssrrrrs!!!!!!sssssssssssssssssssssssnnnnnnnnnnggnnnnnnnnnnnnnggnnnnnnn
ssssrrrrs!!!!!!!ssssssssssssssssssssssnnnnnnnnnnnnnnnnnnnnnnnnnnnnnnnnnn
ssssrrrrs!!!!!!!sssssyyyyysssssssssssnnnnnnnnnnnnnnnnnnnnnnnnnnnnnnnnnnn
sssrrrrrs!!!!!!!!ssssyyyyysssssssssssnnnnnnnnnnnnnnnnnnnnnnnnnnnnnnnnnnn
sssnnnnnnnnnnnnnnnsssssssssssssssssssnnnnnnnnnnnnnnnnnnnnnnnnnnnnnnnnnnn
sssnnnnnnnnnnnnnnnssssssssvvvvvvvsssnnnnnnnnnnnnnnnnnnvvvvvvvvvvvvnnnnnn
ssssnnnnnnnnnnnnnsssssssssssssssssssnnnnnnvvvvvvvvnnnnvvvvvvvvvvvvnnnnnn
sssssnnnnnnnnnnnsssssssssssssssssssnnnnnnnvvvvvvvvnnnnnnnnnnnnnnnnnnnnnn
ssssssssssssssssssvvvvvvvvvssssssnnnnnnnnnnnnnnnnnnnnnnnnnnnnnnnnnnnnnnn
ssssssssssssssssssvvvvvvvvvsssssnnnnnnnnnnnnnnnnnnnnnnnnnnnnnnnnnnnnnnnn
sssssssssssssssssssssssssssssssnnnnnnnnnnnnnnnnvvvvvvvvvvvvnnnnnnnnnnnnn
svvvvvvvvvvvsssssssssssssssssssnnnnnnnnnnnnnnnnvvvvvvvvvvvvnnnnvvvvvvvnn
svvvvvvvvvvvssssssssssssvvvvvvnnnnnnvvvvvvnnnnnnnnnnnnnnnnnnnnnvvvvvvvnn
sssssssssssssssvvvvvvvssssssssnnnnnnvvvvvvnnnnnnnnnnnnnnnnnnnnnnnnnnnnnn
sssssssssssssssvvvvvvvssssssssnnnnnnnnnnnnnnnnnnnnnnnnnnnnnnnnnnnnnnnnnn
sssssssssssssssssssssssssssssnnnnnnnnnnnnnnnnnnnnnnnnnnnnnnnnnnnnnnnnnnn
