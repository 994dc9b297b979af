# A wave, which loses its spray and then its curl as it runs up the beach.
# Try: make the shunter `long 20`, or have Brittany `turns 25`.
train "The Breakers"
from x 35 y 786 facing 90 scale 154

engine long 70 size 5
shunter long 58 bend -24 size 4
sleeper long 250 bend -58 size 44
sleeper long 250 bend 62 size 38
sleeper long 170 bend 70 size 28
sleeper long 125 bend 75 size 22
sleeper long 95 bend 80 size 18
sleeper long 72 bend 85 size 14
sleeper long 52 bend 90 size 10
dining long 28 bend 50 size 16
tank size 30
mail "Foam" size 110
mail "Spray" size 230

via Brittany shrinks 6
via Cornwall shrinks 6
via Galicia  shrinks 6
