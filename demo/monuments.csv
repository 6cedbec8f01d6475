id,building,name
m1,101000001,Kaupmehe elamu
m2,101000001,Raidportaal
m3,101000002,Vana ait
m4,101000003,Veetorn
