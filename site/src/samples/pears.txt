p = #fb7590
s = #52b4d8
v = #4b5690
y = #fdd530
o = #f9692a
g = #4a9c3c
b = #484f25

................................................................
................................................................
................................................................
...pppppppppppppppppppppppppppppppppppppppppppppppppppppppppp...
...pppppppppppppppppppppppppppppppppppppppppppppppppppppppppp...
...pppppppppppppppppppppppppppppppppppppppppppppppppppppppppp...
...ppp..pppppp..pppppp..pppppp..pppppp..pppppp..pppppp..ppppp...
...ppp..pppppp..pppppp..pppppp..pppppp..pppppp..pppppp..ppppp...
...pppppppppppppppppppppppppgggggggpppppppppppppppppppppppppp...
...pppppppppppppppppppppppgggggggggppppppppppppppppppbbbbpppp...
...pppppppppppppppppppppgggggggggggppppppppppppppppbbbbbbbppp...
...ppppppppppppppppppppgggggggggggpppppppppppppppbbbbbbbbbppp...
...ppppppppppppppppbbpgggggggggggpppppppppppppppbbbbbbbbbpppp...
...ppppppppppppppppbbgggggggggggpppppppppppppppbbbbbbbbbppppp...
...ppppppp..pppppp.bbgggggggggpppp..pppppp..bbbbbbbbbbbppp..p...
...ppppppp..pppppp.bbgggggggpppppp..pppppp..bbbbbbbbbppppp..p...
...ppppppppppppppppbbpppppppppppppppppppppppbbpbbbbpppppppppp...
...ppppppppppppppppbbpppppppppppppppppppppppbbppppppppppppppp...
...ppppppppppppppppbbpppppppppppppppppppppppbbppppppppppppppp...
...ppppppppppppppyybboopppppppppppppppppppggbbbbppppppppppppp...
...ppppppppppppyyyyyyyoooppppppppppppppppgggggbbbpppppppppppp...
...ppppppppppppyyyyyyyooopppppppppppppppgggggggbbbppppppppppp...
...ppp..ppppppyyyyyyyyyooopppp..pppppp..gggggggbbbpppp..ppppp...
...ppp..ppppppyyyyyyyyyooopppp..pppppp.gggggggggbbpppp..ppppp...
...pppppppppppyyyyyyyyyyoooppppppppppppgggggggggbbppppppppppp...
...pppppppppppyyyyyyyyyyoooppppppppppppgggggggggbbbpppppppppp...
...pppppppppppyyyyyyyyyyyoopppppppppppggggggggggbbbpppppppppp...
...pppppppppppyyyyyyyyyyyoooppppppppppggggggggggbbbpppppppppp...
...pppppppppppyyyyyyyyyyyyoopppppppppgggggggggggbbbpppppppppp...
...ppppppppppyyyyyyyyyyyyyoooppppppppgggggggggggbbbpppppppppp...
...ppppppp..pyyyyyyyyyyyyyoooppppp..ggggggggggggbbb.pppppp..p...
...ppppppp..pyyyyyyyyyyyyyyooopppp..ggggggggggggbbb.pppppp..p...
...ppppppppppyyyyyyyyyyyyyyooopppppgggggggggggggbbbpppppppppp...
...ppppppppppyyyyyyyyyyyyyyyoopppppggggggggggggggbbpppppppppp...
...ppppppppppyyyyyyyyyyyyyyyooopppgggggggggggggggbbbppppppppp...
...pppppppppyyyyyyyyyoyyyyyyyooopgggggggggggggggggbbbpppppppp...
...ppppppppyyyyyyyyyyyyyyyyyyyooogggggggggggggggggbbbbppppppp...
...pppppppyyyyyyyyyyyyyyyyyyyyoooogggggggggggggggggbbbppppppp...
...ppp..ppyyyyy!yyyyyyyyyyyyyyyoooggggggbggggggggggbbbb.ppppp...
...ppp..pyyyyy!!!yyyyyyyyyyyyyyooooggggggggggggggggbbbb.ppppp...
...ppppppyyyyy!!!yyyyyyyyyyyyyyooooggggggggggggggggbbbbpppppp...
...ppppppyyyy!!!!yyyyyyyyoyyyyyyoooggggggggggggggggbbbbpppppp...
...pppppyyyyy!!!!yyyyyyyyyyyyyyyoooogggggggggggggggbbbbpppppp...
...pppppyyyyy!!!yyyyyyyyyyyyyyyyoooogggggggggggggggbbbbpppppp...
...ssvvsyyyyy!!!yyyyyyyyyyyyyyyyooooggggggbggggggggbbbbssssss...
...ssvvsyyyyyy!yyyyyyyyyyyyyyyyoooooggggggggggggggbbbbbssssss...
...ssvvssyyyyyyyyyyyyyoyyyyyyyyoooogggggggggggggggbbbbvssssss...
...ssvvssyyyyyyyyyyyyyyyyyyyyyyooooggggggggggggggbbbbbvssssss...
...ssvvssyyyyyyyyyyyyyyyyyyyyyooooogggggggggggggbbbbbvvssssss...
...ssvvsssyyyyyyyyyyyyyyyyyyyyoooogggggggggggggbbbbbsvvssssss...
...ssvvsssyyyyyyyyyyyyyyoyyyyooooosgggggggggggbbbbbssvvssssss...
...ssvvssssyyyyyyyyyoyyyyyyyooooovvvggggggggbbbbbbsssvvssssss...
...ssvvsssssyyyyyyyyyyyyyyyooooovvvvvvbbbbbbbbbbvvvvvvvssssss...
...ssvvsvvvvvyyyyyyyyyyyyyooooovvvvvvvvvvvvvvvvvvvvvvvvvvvsss...
...ssvvvvvvvvvyyyyyyyyyyoooooovvvvvvvvvvvvvvvvvvvvvvvvvvvvvvs...
...ssvvvvvvvvvvvyyyyoooooooovvvvvvvvvvvvvvvvvvvvvvvvvvvvvvvvs...
...ssvvsvvvvvvvvvvvvoooovvvvvvvvvvvvvvvvvvvvvvvvvvvvvvvvvvsss...
...ssvvsssssvvvvvvvvvvvvvvvvvvvvvvvvvvvvvvvvvvvvvvvvvvvssssss...
...ssvvssssssvvsssssvvvvvvvvvvvvvvvvvvvvvvvvvvvssssssvvssssss...
...ssvvssssssvvssssssvvssssssvvssssssvvssssssvvssssssvvssssss...
...ssvvssssssvvssssssvvssssssvvssssssvvssssssvvssssssvvssssss...
................................................................
................................................................
................................................................
