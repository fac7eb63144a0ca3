# A 60 x 30 x 2 mm copper strip with a hole. A chip heats one end, and air cools the other.
cell 0.01
thickness 0.002
start 20
material C copper conductivity 400 density 8960 specific-heat 385
heater H chip of C
cutout .
edge right air 20 film 50
power H 15 at 0
power H 0 at 40     # off again
method explicit
step 0.2
until 60
limit glue 85
probe tip r2c6
sample every 20
map
CCCCCC
HC..CC
CCCCCC
