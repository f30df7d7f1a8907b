item,shelf,width_cm,height_cm,depth_cm,weight_kg,description,zones,pinned
K101,B1-3,60,30,40,8,Torch,,
K102,B2-3,50,20,40,11,AA batteries,,
K103,C4-3,90,35,40,4,Masking tape,,
K104,C1-3,90,35,40,11,Paint roller,,
K105,B1-2,90,30,40,55,White paint,,
K106,C2-2,90,30,40,28,Wood screws,,
K107,B4-3,60,35,40,13,Wall plugs,,
K108,C3-2,50,30,40,9,Work gloves,,
K109,A4-2,90,30,40,9,Light bulbs,,
K110,C2-1,80,30,40,8,Cable ties,,
K111,B1-1,60,30,40,13,Sandpaper,,
K112,B2-1,50,35,40,6,Wood glue,,
K113,A2-1,80,35,40,10,Padlock,,
K114,A2-3,50,30,40,10,Door hinges,,
K115,C4-1,80,35,40,30,Garden hose,,
K116,A3-3,80,30,40,8,Hose nozzle,,
K117,A4-3,50,30,40,3,Tape measure,,
K118,C3-3,80,35,40,5,Dust sheets,,
K119,C4-2,90,30,40,26,Filler,,
K120,B3-2,50,30,40,13,Bin bags,,
K121,A3-2,80,20,40,12,Hacksaw,locked,
K122,A1-2,50,30,40,16,Spirit level,,
K123,A4-1,90,30,40,9,Door mat,,
K124,B4-2,80,20,40,40,Bird seed,,
K125,C1-1,60,20,40,100,Rock salt,,yes
K126,B3-3,80,30,40,7,Plant pots,,
K127,B4-1,80,35,40,8,Twine,,
K128,A1-1,80,20,40,3,Mouse traps,,
K129,C2-3,60,30,40,17,Doorbell,,
K130,A1-3,80,35,40,14,Picture hooks,,
K131,A2-2,90,20,40,6,Plunger,,
K132,C3-1,60,20,40,16,Tarpaulin,,
K133,C1-2,50,20,40,4,Chain oil,,
K134,A3-1,60,35,40,8,Fuse wire,,
K135,B2-2,90,35,40,4,Coal scuttle,,
K136,B3-1,80,20,40,10,Snow shovel,,
