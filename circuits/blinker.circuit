# A 555 timer that blinks an LED about once a second.
board 16 9

part U1 dip8 NE555
part R1 resistor 10k
part R2 resistor 68k
part R3 resistor 470R
part C1 electrolytic 10uF
part D1 led red
part J1 header2 9V battery
legs J1 + -

net VCC J1.+ U1.8 U1.4 R1.1
net GND J1.- U1.1 C1.- D1.K
net DISCHARGE U1.7 R1.2 R2.1
net TIMING U1.2 U1.6 R2.2 C1.+
net OUT U1.3 R3.1
net LED R3.2 D1.A
