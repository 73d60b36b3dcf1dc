place U1 C7 D7 E7 F7 F10 E10 D10 C10
place R1 A12 D12
place R2 D14 E14
place R3 E5 H5
place C1 D3 I3
place D1 H7 I7
place J1 A1 B1
jumper A4 F4
jumper A11 C11
jumper B2 I2
jumper B6 C6
jumper D6 G6
jumper E12 G12
cut C8
cut D8
cut E8
cut F8
