# What a washed hat has to measure
size preemie: 9-11 in around, 4-5 in tall, stretches to 12 in
size newborn: 12-13.5 in around, 5-6.5 in tall, stretches to 14.5 in

forbidden fibers: animal, metallic
forbidden decorations: pompom, button, bead, tie
seams: flat
holes: up to 0.25 in
