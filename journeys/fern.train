# The shunter grows the stem, and the mirrors put each frond on the other side of it.
# Try: `turns 8` in both countries to curl it, or take out one `mirrors`.
train "The Fern Express"
from x 54 y 804 facing 48 scale 162

engine long 28 size 5
shunter long 54 bend 68 size 9
observation long 24 size 20 bend -2
observation long 28 size 44 bend -2
observation long 28 size 46 bend -2
observation long 27 size 45 bend -2
observation long 26 size 43 bend -3
observation long 25 size 41 bend -3
observation long 24 size 39 bend -3
observation long 23 size 37 bend -3
observation long 22 size 34 bend -3
observation long 21 size 31 bend -4
observation long 20 size 28 bend -4
observation long 18 size 25 bend -4
observation long 16 size 22 bend -5
observation long 14 size 19 bend -5
observation long 12 size 16 bend -5
observation long 10 size 13 bend -6
dining size 5
mail "Spores" size 50

via Sylvania  mirrors shrinks 3 turns 1.5
via Ruritania mirrors shrinks 3 turns 1.5
