number,street,x,y
101,Oak Street,10,8
103,Oak Street,30,8
105,Oak Street,50,8
151,Oak Street,20,8
102,Oak Street,10,-8
104,Oak Street,40,8
198,Oak Street,100,-8
203,Oak Street,80,8
204,Oak Street,130,-8
1,Elm Avenue,-8,110
3,Elm Avenue,-8,150
5,Elm Avenue,-8,190
2,Elm Avenue,8,110
4,Elm Avenue,8,150
6,Elm Avenue,-8,200
2,Hairpin Road,320,-8
50,Hairpin Road,405,9
71,Hairpin Road,350,20
7,Ash Lane,500,500
