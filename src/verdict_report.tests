// Whole reports, from the rows of a job and of its results.

import ./tables { Tables, metals, metals_and_phthalates }

test "a product waits until every analyte of its materials is in" {
  job = """
    Xe đua,Sơn đỏ,paint,120
    Xe đua,Sơn trắng,paint,30
    Xe đua,Trục thép,steel,3500
    Vịt tắm,PVC vàng,PVC,28000
    Vịt tắm,Sơn đỏ,paint,18
    Xe mini,Sơn trắng,paint,2
    Bút,Mực đen,ink,25
    """
  results = """
    Metals,1,Sơn đỏ,50,,
    Metals,1,Sơn trắng,50,,
    Metals,1,,,Pb,36
    Metals,1,,,Cd,ND
    Metals,2,Trục thép,100,,
    Metals,2,,,Pb,100
    Metals,2,,,Cd,<LOQ
    Metals,3,PVC vàng,100.4,,
    Metals,3,,,Pb,<10
    Metals,3,,,Cd,
    Phthalates,1,Sơn đỏ,25,,
    Phthalates,1,Sơn trắng,25,,
    Phthalates,1,,,DEHP,400
    Phthalates,2,PVC vàng,,,
    Phthalates,2,,,DEHP,
    """
  expect Tables { ..metals_and_phthalates, job, results }.printed(:verdicts) == """
    == Verdicts ==

    4 products: 0 fail, 0 retest, 2 waiting, 2 pass.

    Xe đua: pass
      Material   Test        Verdict  Samples  Analytes
      Sơn đỏ     Metals      pass     1
      Sơn đỏ     Phthalates  pass     1
      Sơn trắng  Metals      pass     1
      Sơn trắng  Phthalates  pass     1
      Trục thép  Metals      pass     2

    Vịt tắm: waiting
      Material  Test        Verdict  Samples  Analytes
      Sơn đỏ    Metals      pass     1
      Sơn đỏ    Phthalates  pass     1
      PVC vàng  Metals      waiting  3
      PVC vàng  Phthalates  waiting  2

    Xe mini: pass
      Material   Test        Verdict  Samples  Analytes
      Sơn trắng  Metals      pass     1
      Sơn trắng  Phthalates  pass     1

    Bút: waiting
      Material  Test    Verdict  Samples  Analytes
      Mực đen   Metals  waiting


    == Retests ==

    None.

    """
}

test "each member of a pool is judged by the mass that was really weighed" {
  tables = Tables { ..metals, has_semicolons: true }.plus(
    tests: "Screen,100,10,5,0,50",
    analytes: "Screen,Pb,10",
    kinds: "Screen,paint,coatings",
    limits: "Screen,Pb,paint,90",
  )

  job = """
    Xe đua,Sơn đỏ,paint,120
    Xe đua,Sơn trắng,paint,120
    Xe đua,Sơn cam,paint,120
    Xe đua,Mực đen,ink,120
    Xe đua,Sơn lam,paint,120
    Xe đua,Sơn tím,paint,120
    """
  results = """
    Metals,1,Sơn đỏ,25,,
    Metals,1,Sơn trắng,24.9,,
    Metals,1,Sơn cam,27.6,,
    Metals,1,Mực đen,22.5,,
    Metals,1,,,Pb,18
    Metals,1,,,Cd,ND
    Metals,2,Sơn lam,50,,
    Metals,2,Sơn tím,50,,
    Metals,2,,,Pb,500
    Metals,2,,,Cd,30.0001
    Screen,1,Sơn đỏ,50,,
    Screen,1,Sơn trắng,50.1,,
    Screen,1,,,Pb,45
    Screen,2,Sơn cam,50,,
    Screen,2,Sơn lam,50,,
    Screen,2,,,Pb,45
    Screen,3,Sơn tím,100,,
    Screen,3,,,Pb,89.5
    """
  expect Tables { ..tables, job, results }.printed(:verdicts) == """
    == Verdicts ==

    1 product: 0 fail, 1 retest, 0 waiting, 0 pass.

    Xe đua: retest
      Material   Test    Verdict  Samples  Analytes
      Sơn đỏ     Metals  pass     1
      Sơn đỏ     Screen  retest   1        Pb
      Sơn trắng  Metals  retest   1        Pb
      Sơn trắng  Screen  pass     1
      Sơn cam    Metals  pass     1
      Sơn cam    Screen  retest   2        Pb
      Mực đen    Metals  pass     1
      Sơn lam    Metals  retest   2        Pb, Cd
      Sơn lam    Screen  retest   2        Pb
      Sơn tím    Metals  retest   2        Pb, Cd
      Sơn tím    Screen  pass     3


    == Retests ==

      Test    Material   Analytes  Weigh mg  Source
      Metals  Sơn trắng  Pb           100.0  reserve
      Metals  Sơn lam    Pb, Cd       100.0  reserve
      Metals  Sơn tím    Pb, Cd       100.0  reserve
      Screen  Sơn đỏ     Pb           100.0  reserve
      Screen  Sơn cam    Pb           100.0  reserve
      Screen  Sơn lam    Pb           100.0  reserve

    """
}

test "retests are added rows, and a failure reaches every product that has the material" {
  tables = Tables { ..metals, history: "Sơn trắng,Metals,Pb,140" }
  job = """
    Xe đua,Sơn đỏ,paint,120
    Xe đua,Sơn trắng,paint,30
    Vịt tắm,Sơn cam,paint,60
    Vịt tắm,Sơn trắng,paint,8.5
    Xe mini,Sơn lam,paint,40
    Xe mini,Sơn đỏ,paint,1
    Trống,Sơn trắng,paint,5
    Kèn,Sơn lam,paint,9
    """
  results = """
    Metals,1,Sơn đỏ,25,,
    Metals,1,Sơn trắng,25,,
    Metals,1,Sơn cam,25,,
    Metals,1,Sơn lam,25,,
    Metals,1,,,Pb,40
    Metals,1,,,Cd,ND
    Metals,1b,,,Pb,12
    Metals,1a,,,Pb,90.0001
    Metals,1a,Sơn đỏ,100,,
    metals,1B,SƠN TRẮNG,99.8,,
    Metals,1c,Sơn cam,100.2,,
    Metals,again,Sơn đỏ,100,,
    Metals,again,,,Pb,70
    Metals,again,,,Cd,ND
    """
  expect Tables { ..tables, job, results }.printed(:verdicts) == """
    == Verdicts ==

    5 products: 2 fail, 1 retest, 1 waiting, 1 pass.

    Xe đua: fail
      Material   Test    Verdict  Samples       Analytes
      Sơn đỏ     Metals  fail     1, 1a, again  Pb
      Sơn trắng  Metals  pass     1, 1b

    Vịt tắm: waiting
      Material   Test    Verdict  Samples  Analytes
      Sơn trắng  Metals  pass     1, 1b
      Sơn cam    Metals  waiting  1, 1c

    Xe mini: fail
      Material  Test    Verdict  Samples       Analytes
      Sơn đỏ    Metals  fail     1, 1a, again  Pb
      Sơn lam   Metals  retest   1             Pb

    Trống: pass
      Material   Test    Verdict  Samples  Analytes
      Sơn trắng  Metals  pass     1, 1b

    Kèn: retest
      Material  Test    Verdict  Samples  Analytes
      Sơn lam   Metals  retest   1        Pb


    == Retests ==

      Test    Material  Analytes  Weigh mg  Source
      Metals  Sơn lam   Pb           100.0  reserve

    """
}

test "light samples, small portions and bounds only clear what they can show" {
  tables = Tables {}.plus(
    tests: "Export,100,10,5,20,50",
    analytes: "Export,Pb,10",
    kinds: "Export,PVC,plastics",
    limits: "Export,Pb,PVC,1000",
  )

  job = """
    Xe đua,A,paint,120
    Xe đua,B,paint,120
    Xe đua,C,paint,120
    Xe đua,D,paint,120
    Xe đua,E,paint,120
    Xe đua,F,paint,120
    Xe đua,G,paint,120
    Xe đua,H,paint,120
    Xe đua,I,paint,120
    Xe đua,J,paint,120
    Vịt tắm,K,PVC,9000
    Vịt tắm,L,PVC,9000
    Vịt tắm,M,PVC,9000
    """
  results = """
    Lead,1,A,11.2,,
    Lead,1,,,Pb,ND
    Lead,2,B,11.1,,
    Lead,2,,,Pb,0
    Lead,3,C,100,,
    Lead,3,,,Pb,<500
    Lead,4,D,100,,
    Lead,4,,,Pb,>90
    Lead,5,E,100,,
    Lead,5,,,Pb,>50
    Lead,6,F,13.9,,
    Lead,6,G,13.8,,
    Lead,6,,,Pb,ND
    Lead,7,H,50,,
    Lead,7,I,50,,
    Lead,7,,,Pb,>20
    Lead,8,I,100,,
    Lead,8,,,Pb,<90.5
    Lead,9,J,100,,
    Lead,9,,,Pb,<90
    Export,1,K,80.1,,
    Export,1,L,10,,
    Export,1,M,9.9,,
    Export,1,,,Pb,ND
    """
  expect Tables { ..tables, job, results }.printed(:verdicts) == """
    == Verdicts ==

    2 products: 1 fail, 1 retest, 0 waiting, 0 pass.

    Xe đua: fail
      Material  Test  Verdict  Samples  Analytes
      A         Lead  pass     1
      B         Lead  retest   2        Pb
      C         Lead  retest   3        Pb
      D         Lead  fail     4        Pb
      E         Lead  retest   5        Pb
      F         Lead  pass     6
      G         Lead  retest   6        Pb
      H         Lead  retest   7        Pb
      I         Lead  retest   7, 8     Pb
      J         Lead  pass     9

    Vịt tắm: retest
      Material  Test    Verdict  Samples  Analytes
      K         Export  pass     1
      L         Export  pass     1
      M         Export  retest   1        Pb


    == Retests ==

      Test    Material  Analytes  Weigh mg  Source
      Lead    B         Pb           100.0  collect more
      Lead    C         Pb           100.0  collect more
      Lead    E         Pb           100.0  collect more
      Lead    G         Pb           100.0  reserve
      Lead    H         Pb           100.0  reserve
      Lead    I         Pb           100.0  collect more
      Export  M         Pb           100.0  reserve

    """
}

test "1 and 01 are two samples, and a retest with no row for an analyte leaves it waiting" {
  job = "Xe đua,A,paint,120\nXe đua,B,paint,120\n\"Vịt\ntắm\",C,paint,120\nGấu,D,paint,120"
  results = """
    Metals,1,A,50,,
    Metals,1,B,50,,
    Metals,1,,,Pb,<36
    Metals,1,,,Cd,<30
    Metals,01,C,50,,
    Metals,01,D,50,,
    Metals,01,,,Pb,<36.0001
    Metals,01,,,Cd,>1
    Metals,2,C,100,,
    Metals,2,,,Pb,ND
    """
  expect Tables { ..metals, job, results }.printed(:verdicts) == """
    == Verdicts ==

    3 products: 0 fail, 1 retest, 1 waiting, 1 pass.

    Xe đua: pass
      Material  Test    Verdict  Samples  Analytes
      A         Metals  pass     1
      B         Metals  pass     1

    Vịt tắm: waiting
      Material  Test    Verdict  Samples  Analytes
      C         Metals  waiting  01, 2

    Gấu: retest
      Material  Test    Verdict  Samples  Analytes
      D         Metals  retest   01       Pb, Cd


    == Retests ==

      Test    Material  Analytes  Weigh mg  Source
      Metals  D         Pb, Cd       100.0  reserve

    """
}
