date,order,item
2027-01-05,1071,K110
2027-01-05,1072,K115
2027-01-05,1073,K101
2027-01-05,1073,K102
2027-01-05,1074,K102
2027-01-05,1074,K116
2027-01-05,1075,K103
2027-01-05,1075,K128
2027-01-05,1076,K123
2027-01-05,1077,K125
2027-01-05,1078,K102
2027-01-05,1078,K103
2027-01-05,1079,K103
2027-01-05,1079,K109
2027-01-05,1080,K125
2027-01-05,1081,K106
2027-01-05,1082,K102
2027-01-05,1083,K108
2027-01-05,1084,K102
2027-01-05,1085,K105
2027-01-05,1085,K107
2027-01-05,1086,K104
2027-01-05,1086,K103
2027-01-05,1086,K105
2027-01-05,1087,K101
2027-01-05,1087,K133
2027-01-05,1088,K108
2027-01-05,1089,K126
2027-01-05,1090,K105
2027-01-05,1091,K128
2027-01-05,1091,K124
2027-01-05,1092,K101
2027-01-05,1092,K102
2027-01-05,1093,K101
2027-01-05,1093,K102
2027-01-05,1094,K117
2027-01-05,1095,K109
2027-01-05,1095,K112
2027-01-05,1096,K102
2027-01-05,1096,K106
2027-01-05,1096,K107
2027-01-05,1097,K102
2027-01-05,1098,K101
2027-01-05,1098,K102
2027-01-05,1099,K102
2027-01-05,1099,K124
2027-01-05,1100,K101
2027-01-05,1100,K102
2027-01-05,1101,K113
2027-01-05,1101,K107
2027-01-05,1102,K101
2027-01-05,1102,K102
2027-01-05,1102,K123
2027-01-05,1103,K101
2027-01-05,1104,K106
2027-01-05,1104,K107
2027-01-05,1105,K123
2027-01-05,1106,K106
2027-01-05,1106,K107
2027-01-05,1107,K122
2027-01-05,1108,K101
2027-01-05,1108,K102
2027-01-05,1109,K102
2027-01-05,1110,K101
2027-01-05,1110,K102
2027-01-05,1110,K131
2027-01-05,1111,K101
2027-01-05,1111,K102
2027-01-05,1112,K102
2027-01-05,1113,K101
2027-01-05,1113,K102
2027-01-05,1113,K126
2027-01-05,1114,K136
2027-01-05,1115,K122
2027-01-05,1115,K111
2027-01-05,1115,K119
2027-01-05,1116,K120
2027-01-05,1117,K108
2027-01-05,1117,K101
2027-01-05,1117,K102
2027-01-05,1118,K103
2027-01-05,1119,K119
2027-01-05,1119,K104
2027-01-05,1119,K103
2027-01-05,1120,K102
2027-01-05,1121,K108
2027-01-05,1121,K116
2027-01-05,1122,K109
2027-01-05,1123,K118
2027-01-05,1124,K124
2027-01-05,1125,K123
2027-01-05,1126,K133
2027-01-05,1126,K101
2027-01-05,1126,K102
2027-01-05,1127,K135
2027-01-05,1128,K128
2027-01-05,1129,K112
2027-01-05,1130,K106
2027-01-05,1131,K102
2027-01-05,1132,K103
2027-01-05,1133,K126
2027-01-05,1133,K112
2027-01-05,1134,K106
2027-01-05,1135,K120
2027-01-05,1135,K101
2027-01-05,1135,K102
2027-01-05,1136,K109
2027-01-05,1137,K124
2027-01-05,1138,K101
2027-01-05,1138,K102
2027-01-05,1139,K103
2027-01-05,1140,K114
2027-01-05,1140,K118
