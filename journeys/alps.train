# Mountain ranges, climbed by hairpins. Each border mirrors the train and sends it back the other way.
# Try: raise every `rattles` to 60, or make the first coal wagon a `dining` car.
train "Over the Alps"
from x 88 y 776 facing 86 scale 94.3

engine long 70 size 3
coal long 110 size 130
coal long 130 size 180
coal long 130 size 135
coal "Matterhorn" long 130 size 200
coal long 130 size 140
coal long 130 size 170
coal long 120 size 125
coal long 110 size 95

via Savoy                        rattles 25
via Piedmont  mirrors turns -171 rattles 25
via Ticino    mirrors turns  170 rattles 25
via Tyrol     mirrors turns -168 rattles 25
via Carinthia mirrors turns  166 rattles 25
via Carniola  mirrors turns -164 rattles 25
via Friuli    mirrors turns  160 rattles 25
via Istria    mirrors turns -160
via Dalmatia  turns -10 grows 300
