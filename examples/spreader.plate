# A 100 x 100 x 2 mm aluminum heat spreader, in still air on both faces and every edge.
cell 0.02
thickness 0.002
start 25
material a aluminum conductivity 205 density 2700 specific-heat 900
heater H chip of a
face front air 25 film 10
face back air 25 film 10
edge left air 25 film 10
edge right air 25 film 10
edge top air 25 film 10
edge bottom air 25 film 10
power H 10 at 0
method implicit
step 10
until 3600
map
aaaaa
aaaaa
aaHaa
aaaaa
aaaaa
