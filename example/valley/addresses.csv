locality,street,number,x,y,gate_x,gate_y
Ashby,High Street,1,5,10,,
Ashby,High Street,3,42,10,,
Ashby,High Street,5,78,10,,
Ashby,High Street,7,115,10,,
Ashby,High Street,2,8,-10,,
Ashby,High Street,4,60,-45,,
Ashby,High Street,6,112,-10,,
Long Vale,Farm Road,1,140,80,,
Long Vale,Farm Road,3,400,140,,
Long Vale,Farm Road,5,850,420,610,0
Long Vale,Farm Road,7,880,15,,
Long Vale,Farm Road,9,1090,60,,
Long Vale,Farm Road,2,150,-110,,
Long Vale,Farm Road,4,300,-250,630,-4
Long Vale,Farm Road,6,1100,-35,,
