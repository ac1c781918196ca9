# A plain newborn hat with a ribbed brim
cast on: 64
rounds 1-8: *k2, p2; repeat from * to end
rounds 9-28: knit
round 29: *k6, k2tog*
round 30: knit
round 31: *k5, k2tog*
round 32: knit
round 33: *k4, k2tog*
round 34: *k3, k2tog*
round 35: *k2, k2tog*
round 36: *k1, k2tog*
round 37: *k2tog*
finish: gather
decorations: none
