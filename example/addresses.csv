street,number,x,y
High Street,1,5,12
High Street,3,20,12
High Street,5,35,-10
High Street,7,50,12
High Street,11,80,12
High Street,13,96,12
High Street,2,8,-10
High Street,4,30,-10
High Street,6,50,-10
High Street,8,70,-10
High Street,10,92,-10
High Street,6A,58,-25
High Street,15,112,10
High Street,17,120,10
High Street,19,128,10
High Street,21,136,10
High Street,23,144,10
High Street,25,152,10
High Street,27,160,10
High Street,29,168,10
High Street,31,250,15
High Street,33,331,42
High Street,35,411,102
High Street,37,483,156
Mill Lane,8,109,20
Mill Lane,6,109,38
Mill Lane,4,109,56
Mill Lane,2,109,74
Mill Lane,10,260,90
