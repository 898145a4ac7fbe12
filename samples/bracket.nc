(Bracket outline, 6 mm end mill)
G21 G90 G17
M3 S12000
G0 X-3 Y-3 Z5
G1 Z-1.5 F150 (plunge slowly here, because the stock is only held down by the two clamps on the left)
G1 X63 F600
G1 Y28 ; the short side
G2 X48 Y43 R15
G1 X-3
G1 Y-3
G0 Z5
M5
M30
