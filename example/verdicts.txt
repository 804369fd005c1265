== Verdicts ==

3 products: 1 fail, 1 retest, 0 waiting, 1 pass.

Xe đua: fail
  Material   Test        Verdict  Samples  Analytes
  Sơn đỏ     Metals      pass     1
  Sơn đỏ     Phthalates  pass     2
  Sơn vàng   Metals      fail     3        Pb
  Sơn vàng   Phthalates  pass     2
  Sơn trắng  Metals      pass     1
  Sơn trắng  Phthalates  pass     2
  Mực đen    Metals      pass     1
  ABS xanh   Metals      pass     2
  PVC đen    Metals      pass     2
  PVC đen    Phthalates  retest   1        DEHP
  Trục thép  Metals      pass     4

Vịt tắm: retest
  Material   Test        Verdict  Samples  Analytes
  Sơn đỏ     Metals      pass     1
  Sơn đỏ     Phthalates  pass     2
  Sơn trắng  Metals      pass     1
  Sơn trắng  Phthalates  pass     2
  PVC vàng   Metals      pass     2
  PVC vàng   Phthalates  retest   1        DEHP
  Sơn cam    Metals      pass     1
  Sơn cam    Phthalates  pass     3

Xe mini: pass
  Material  Test        Verdict  Samples  Analytes
  Sơn đỏ    Metals      pass     1
  Sơn đỏ    Phthalates  pass     2
  ABS xanh  Metals      pass     2


== Retests ==

  Test        Material  Analytes  Weigh mg  Source
  Phthalates  PVC đen   DEHP          50.0  reserve
  Phthalates  PVC vàng  DEHP          50.0  reserve
