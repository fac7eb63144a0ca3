# A 100 x 100 x 2 mm aluminum heat spreader, whose fan fails after ten minutes.
cell 0.02
thickness 0.002
start 25
material a aluminum conductivity 205 density 2700 specific-heat 900
heater H chip of a
face front air 25 film 60 then 10 at 600
face back air 25 film 10
power H 20 at 0
method implicit
step 1
until 1200
limit junction 85 in H
probe chip r3c3
map
aaaaa
aaaaa
aaHaa
aaaaa
aaaaa
