== Pooling plan ==

9 materials in 3 products, with 9 toys to take apart.
Numbers have a decimal point. A reading in ppm is mg per kg of the whole sample.

  Test        Materials  Samples  Saved
  Metals              9        4      5
  Phthalates          6        3      3
  All tests          15        7      8


== Toys to take apart ==

Xe đua: 6 toys
  Material   Per toy mg  Collect mg
  Sơn đỏ          120.0       191.6
  Sơn vàng         45.0       166.6
  Sơn trắng        30.0       180.0  part of 191.6 mg
  Mực đen          25.0       125.0
  ABS xanh      42000.0       133.3
  PVC đen        6000.0       208.3
  Trục thép      3500.0       100.0

Vịt tắm: 3 toys
  Material   Per toy mg  Collect mg
  Sơn trắng         8.5        11.6  part of 191.6 mg
  PVC vàng      28000.0       208.3
  Sơn cam          60.0       175.0

Xe mini: no toys, since its materials come from other products


== Weighing sheet: Metals ==

Metals #1: pool of 4, 100.0 mg
  Material   Kind   Weigh mg  Reserve mg  Weighed mg
  Sơn đỏ     paint      25.0       100.0  __________
  Sơn trắng  paint      25.0       100.0  __________
  Mực đen    ink        25.0       100.0  __________  no past results
  Sơn cam    paint      25.0       100.0  __________  no past results
  Analyte  Retest each above ppm  Reading ppm
  Pb                          18  __________
  Cd                          15  __________

Metals #2: pool of 3, 99.9 mg
  Material  Kind  Weigh mg  Reserve mg  Weighed mg
  ABS xanh  ABS       33.3       100.0  __________  no past results
  PVC đen   PVC       33.3       100.0  __________  no past results
  PVC vàng  PVC       33.3       100.0  __________
  Analyte  Retest each above ppm  Reading ppm
  Pb                     26.6666  __________
  Cd                     26.6666  __________

Metals #3: alone, 100.0 mg
  Material  Kind   Weigh mg  Reserve mg  Weighed mg
  Sơn vàng  paint     100.0         0.0  __________  likely failure
  Analyte  Fails above ppm  Reading ppm
  Pb                    90  __________
  Cd                    75  __________

Metals #4: alone, 100.0 mg
  Material   Kind   Weigh mg  Reserve mg  Weighed mg
  Trục thép  metal     100.0         0.0  __________  no past results
  Analyte  Fails above ppm  Reading ppm
  Pb                   100  __________
  Cd                   100  __________


== Weighing sheet: Phthalates ==

Phthalates #1: pool of 2, 50.0 mg
  Material  Kind  Weigh mg  Reserve mg  Weighed mg
  PVC vàng  PVC       25.0        50.0  __________
  PVC đen   PVC       25.0        50.0  __________  no past results
  Analyte  Retest each above ppm  Reading ppm
  DEHP                       400  __________
  DINP                       400  __________

Phthalates #2: pool of 3, 49.8 mg
  Material   Kind   Weigh mg  Reserve mg  Weighed mg
  Sơn đỏ     paint      16.6        50.0  __________
  Sơn vàng   paint      16.6        50.0  __________  no past results
  Sơn trắng  paint      16.6        50.0  __________  no past results
  Analyte  Retest each above ppm  Reading ppm
  DEHP                  266.6666  __________
  DINP                  266.6666  __________

Phthalates #3: alone, 50.0 mg
  Material  Kind   Weigh mg  Reserve mg  Weighed mg
  Sơn cam   paint      50.0         0.0  __________  no past results
  Analyte  Fails above ppm  Reading ppm
  DEHP                1000  __________
  DINP                1000  __________
