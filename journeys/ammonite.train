# A shell, coiled by a row of dining cars. Each one slips behind the one before it.
# Try: give the Whorl `bend 8` to tighten the whole coil, or put `mirrors` in Lorraine.
train "The Ammonite"
from x 784 y 729 facing 285 scale 165

engine long 22 size 2
dining "Whorl" long 25 bend 7 size 98
dining like "Whorl" size 96
dining like "Whorl" size 94
dining like "Whorl" size 92
dining like "Whorl" size 90
dining like "Whorl" size 88
dining like "Whorl" size 86
dining like "Whorl" size 84
dining like "Whorl" size 82
dining like "Whorl" size 80
dining like "Whorl" size 78
mail "Sand" size 210

via Swabia
via Jura      shrinks 21 turns 8
via Burgundy  shrinks 20 turns 8
via Lorraine  shrinks 19 turns 9
via Champagne shrinks 18 turns 10
via Picardy   shrinks 17 turns 12
via Normandy  shrinks 16 turns 14
via Kent      shrinks 16 turns 16
via Sussex    shrinks 16 turns 18
via Wight     shrinks 18 turns 22
via Purbeck   shrinks 20 turns 20
via Portland  shrinks 22 turns 20
via Dorset    grows 1100 turns 25
