board 9 3                 # holes along a strip, and strips
part J1 header2 battery   # a name, a shape, and a value if you like
legs J1 + -               # your own names for a part's legs, if you like
part R1 resistor 470R
part D1 led red
net VCC J1.+ R1.1         # a name, and the legs that have to be connected
net LED R1.2 D1.A
net GND D1.K J1.-
