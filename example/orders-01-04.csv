date,order,item
2027-01-04,1001,K119
2027-01-04,1002,K116
2027-01-04,1003,K110
2027-01-04,1004,K105
2027-01-04,1005,K104
2027-01-04,1005,K103
2027-01-04,1005,K105
2027-01-04,1006,K102
2027-01-04,1007,K119
2027-01-04,1008,K102
2027-01-04,1009,K102
2027-01-04,1010,K106
2027-01-04,1011,K122
2027-01-04,1012,K103
2027-01-04,1013,K107
2027-01-04,1014,K104
2027-01-04,1014,K103
2027-01-04,1014,K125
2027-01-04,1015,K101
2027-01-04,1015,K102
2027-01-04,1015,K104
2027-01-04,1015,K105
2027-01-04,1016,K103
2027-01-04,1017,K105
2027-01-04,1017,K125
2027-01-04,1018,K118
2027-01-04,1019,K102
2027-01-04,1019,K117
2027-01-04,1020,K103
2027-01-04,1021,K131
2027-01-04,1022,K121
2027-01-04,1023,K131
2027-01-04,1024,K102
2027-01-04,1024,K104
2027-01-04,1024,K103
2027-01-04,1025,K110
2027-01-04,1026,K122
2027-01-04,1027,K109
2027-01-04,1027,K107
2027-01-04,1028,K104
2027-01-04,1028,K105
2027-01-04,1028,K103
2027-01-04,1029,K101
2027-01-04,1030,K123
2027-01-04,1031,K101
2027-01-04,1031,K102
2027-01-04,1031,K130
2027-01-04,1032,K103
2027-01-04,1032,K124
2027-01-04,1033,K126
2027-01-04,1034,K101
2027-01-04,1034,K102
2027-01-04,1035,K101
2027-01-04,1035,K102
2027-01-04,1035,K107
2027-01-04,1036,K101
2027-01-04,1036,K102
2027-01-04,1037,K125
2027-01-04,1037,K103
2027-01-04,1038,K119
2027-01-04,1039,K131
2027-01-04,1040,K104
2027-01-04,1040,K105
2027-01-04,1041,K115
2027-01-04,1042,K101
2027-01-04,1042,K102
2027-01-04,1043,K117
2027-01-04,1043,K103
2027-01-04,1044,K104
2027-01-04,1044,K103
2027-01-04,1044,K105
2027-01-04,1045,K123
2027-01-04,1045,K102
2027-01-04,1046,K128
2027-01-04,1047,K104
2027-01-04,1047,K105
2027-01-04,1048,K101
2027-01-04,1048,K102
2027-01-04,1049,K121
2027-01-04,1050,K107
2027-01-04,1051,K112
2027-01-04,1052,K110
2027-01-04,1053,K107
2027-01-04,1054,K116
2027-01-04,1055,K105
2027-01-04,1055,K101
2027-01-04,1055,K102
2027-01-04,1056,K103
2027-01-04,1057,K135
2027-01-04,1058,K101
2027-01-04,1058,K102
2027-01-04,1059,K116
2027-01-04,1060,K103
2027-01-04,1060,K122
2027-01-04,1061,K109
2027-01-04,1062,K104
2027-01-04,1062,K103
2027-01-04,1062,K105
2027-01-04,1063,K103
2027-01-04,1063,K104
2027-01-04,1063,K105
2027-01-04,1064,K101
2027-01-04,1064,K102
2027-01-04,1064,K125
2027-01-04,1065,K117
2027-01-04,1065,K111
2027-01-04,1066,K104
2027-01-04,1066,K105
2027-01-04,1067,K103
2027-01-04,1067,K101
2027-01-04,1068,K101
2027-01-04,1068,K130
2027-01-04,1069,K118
2027-01-04,1070,K101
2027-01-04,1070,K102
