# A shunter that goes nowhere brings the train back to the middle in every country.
# Try: `turns 20` in all three countries, or give the first sleeper `bend 120` to curl it up.
train "Dandelion Mail"
from x 443 y 326 facing 0 scale 144

engine long 44 size 4
shunter long 0 bend 0 size 30
sleeper long 130 bend 40 size 26
dining long 14 size 16
observation long 40 size 44 bend 10
observation long 34 size 38 bend 14
observation long 30 size 30 bend 18
sleeper long 70 bend 40 size 12
dining long 20 size 22
tank size 34
sleeper long 80 bend -60 size 10
guard long 25 size 34
mail size 90
sleeper long 80 bend -160 size 8
dining size 10
mail size 70

via Flanders turns 23
via Brabant  turns 23
via Zeeland  turns 23
