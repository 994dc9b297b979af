# The one to start with. Follow it from the dark end, and watch a figure go missing at each border.
# Try: swap two carriages, or add `mirrors` to Moravia.
train "The Little Owl"
from x 73 y 606 facing 335 scale 119

engine long 50 size 6
sleeper "Morpheus" long 240 bend 80 size 40
observation long 110 size 110 bend -10
dining size 50
tank size 68
guard long 150 bend -30 size 70
mail size 170

via Bohemia turns 22 shrinks 8
via Moravia turns 22 shrinks 8
