id,locality,street,geometry
h1,Ashby,High Street,"LINESTRING (0 0, 120 0)"
f1,Long Vale,Farm Road,"LINESTRING (120 0, 1120 0)"
