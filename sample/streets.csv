street,block,left_from,left_to,right_from,right_to,line
Oak Street,O1,101,199,100,198,"0 0, 100 0"
Oak Street,O2,201,299,200,298,"100 0, 200 0"
Elm Avenue,E1,1,49,2,48,"0 300, 0 100"
Hairpin Road,H1,1,99,2,98,"LINESTRING (300 0, 400 0, 300 20)"
