phone,name,station
0240000001,Ama,GA01
0240000002,Kofi,GA01
0240000003,Esi,GA02
0240000004,Yaw,AS01
0240000005,Fuseini,NR01
