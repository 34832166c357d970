# With many duplicates, this once made two accounts' confirmations multiply without end.
founder u22@c22 1
founder u16@c16 20
founder u36@c12 20
founder u38@c14 40
founder u32@c8 3
founder u31@c7 1
founder u15@c15 1000000000
founder u29@c5 3
founder u1@c1 40
founder u27@c3 20
founder u14@c14 40
founder u18@c18 1
founder u3@c3 1000000000
founder u11@c11 1
founder u6@c6 40
founder u4@c4 3
founder u26@c2 20
endorse u6@c6 u12@c12 3
endorse u2@c2 u33@c9 50
endorse u16@c16 u26@c2 50
endorse u33@c9 u39@c15 2
endorse u31@c7 u23@c23 1
endorse u1@c1 u16@c16 1
endorse u5@c5 u7@c7 1
endorse u34@c10 u13@c13 1
endorse u18@c18 u32@c8 3
endorse u36@c12 u16@c16 1
endorse u6@c6 u36@c12 50
endorse u8@c8 u6@c6 2
endorse u36@c12 u22@c22 3
endorse u34@c10 u31@c7 1
endorse u23@c23 u34@c10 3
endorse u28@c4 u24@c0 3
endorse u25@c1 u4@c4 1
endorse u10@c10 u25@c1 1
endorse u15@c15 u5@c5 50
endorse u15@c15 u11@c11 50
endorse u27@c3 u37@c13 1
endorse u37@c13 u39@c15 1
endorse u17@c17 u36@c12 2
endorse u25@c1 u28@c4 1
endorse u4@c4 u2@c2 1
endorse u26@c2 u35@c11 1
endorse u36@c12 u9@c9 1
endorse u27@c3 u0@c0 50
endorse u34@c10 u12@c12 2
endorse u14@c14 u12@c12 50
endorse u14@c14 u15@c15 2
endorse u12@c12 u27@c3 1
endorse u23@c23 u33@c9 3
endorse u37@c13 u35@c11 50
endorse u13@c13 u10@c10 1
endorse u29@c5 u6@c6 3
endorse u27@c3 u36@c12 1
endorse u26@c2 u16@c16 3
endorse u8@c8 u32@c8 1
endorse u33@c9 u37@c13 1
endorse u26@c2 u25@c1 2
endorse u26@c2 u22@c22 1
endorse u24@c0 u37@c13 3
endorse u21@c21 u14@c14 3
endorse u25@c1 u11@c11 1
endorse u7@c7 u30@c6 1
endorse u20@c20 u21@c21 50
endorse u4@c4 u10@c10 3
endorse u4@c4 u16@c16 3
endorse u12@c12 u17@c17 3
endorse u7@c7 u39@c15 1
endorse u24@c0 u6@c6 1
endorse u11@c11 u21@c21 1
endorse u7@c7 u2@c2 2
endorse u38@c14 u11@c11 1
endorse u38@c14 u5@c5 3
endorse u24@c0 u12@c12 2
endorse u19@c19 u31@c7 1
