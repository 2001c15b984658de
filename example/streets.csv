id,street,geometry
h1,High Street,"LINESTRING (0 0, 100 0)"
h2,High Street,"LINESTRING (100 0, 300 0, 500 150)"
m1,Mill Lane,"LINESTRING (100 0, 100 80)"
