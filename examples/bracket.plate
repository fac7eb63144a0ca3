# An aluminum bracket with two power transistors, bolted to a cold wall by a steel tab.
cell 0.004
thickness 0.003
start 20

material a aluminum conductivity 205 density 2700 specific-heat 900
material S steel    conductivity 50  density 7850 specific-heat 470
heater P driver of a
heater Q brake  of a
cutout .

edge left held 20
edge top air 25 film 60
edge right air 25 film 60

power P 14 at 0
power P 0 at 150
power Q 30 at 60
power Q 0 at 120

method explicit
step 0.04
until 300

limit junction 125 in PQ
limit label 100 in a
limit tab 150 in S

probe driver r3c16
probe brake r8c34
probe tab r5c3
sample every 60
heatmap at 120

map
......aaaaaaaaaaaaaaaaaaaaaaaaaaaaaaaaaa
......aaaaaaaaPPPPaaaaaa..aaaaaaaaaaaaaa
......aaaaaaaaPPPPaaaaaa..aaaaaaaaaaaaaa
SSSSSSaaaaaaaaaaaaaaaaaa..aaaaaaaaaaaaaa
SSSSSSaaaaaaaaaaaaaaaaaa..aaaaaaaaaaaaaa
SSSSSSaaaaaa......aaaaaa..aaaaaaaaaaaaaa
SSSSSSaaaaaa......aaaaaa..aaaaaaQQQQaaaa
......aaaaaa......aaaaaa..aaaaaaQQQQaaaa
......aaaaaaaaaaaaaaaaaa..aaaaaaaaaaaaaa
......aaaaaaaaaaaaaaaaaaaaaaaaaaaaaaaaaa
