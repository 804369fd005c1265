import ./fixtures { job_of, lead_test }
import ./lab { KindRule }
import ./names { Spelling }
import ./tables { Tables }

fn report_of(job: Job) -> Text {
  var lead = lead_test()
  lead.kinds["paint"] = KindRule { group: "coatings", limits: [90] }
  lead.history["m0"] = [70]
  lead.history["m1"] = [0]
  lead.tested = Set.of(["m0", "m1"])
  tests = [lead, Test { ..lead_test(), name: Spelling("Azo") }]
  text(tests, job, plan.make(tests, job))
}

test "a whole report" {
  job = job_of(3, [[(0, 50)], [(1, 150), (2, 1)], [(0, 40), (1, 80)]])
  expect report_of(job) == """
    == Pooling plan ==

    3 materials in 3 products, with 3 toys to take apart.
    Numbers have a decimal point. A reading in ppm is mg per kg of the whole sample.

      Test       Materials  Samples  Saved
      Lead               3        2      1
      Azo                0        0      0
      All tests          3        2      1


    == Toys to take apart ==

    p0: 2 toys
      Material  Per toy mg  Collect mg
      m0              50.0       100.0
      m2              40.0        80.0  part of 150.0 mg

    p1: 1 toy
      Material  Per toy mg  Collect mg
      m1             150.0       150.0
      m2              80.0        70.0  part of 150.0 mg

    p2: no toys, since its materials come from other products


    == Weighing sheet: Lead ==

    Lead #1: pool of 2, 100.0 mg
      Material  Kind   Weigh mg  Reserve mg  Weighed mg
      m1        paint      50.0       100.0  __________
      m2        paint      50.0       100.0  __________  no past results
      Analyte  Retest each above ppm  Reading ppm
      Pb                          36  __________

    Lead #2: alone, 100.0 mg
      Material  Kind   Weigh mg  Reserve mg  Weighed mg
      m0        paint     100.0         0.0  __________  likely failure
      Analyte  Fails above ppm  Reading ppm
      Pb                    90  __________

    """
}

test "with no margin the retest reading is just under the diluted limit, and Azo has no sheet" {
  tables = Tables {
    tests: "Lead,100,10,5,0,50",
    job: "Xe đua,Sơn đỏ,paint,120\nXe đua,Sơn trắng,paint,30\nXe đua,Sơn cam,paint,60",
  }

  with_azo = tables.plus(
    tests: "Azo,100,10,5,20,50",
    analytes: "Azo,Benzidine,5",
    kinds: "Azo,textile,fabrics",
    limits: "Azo,Benzidine,textile,30",
  )
  expect with_azo.printed(:plan) == """
    == Pooling plan ==

    3 materials in 1 product, with 5 toys to take apart.
    Numbers have a decimal point. A reading in ppm is mg per kg of the whole sample.

      Test       Materials  Samples  Saved
      Lead               3        1      2
      Azo                0        0      0
      All tests          3        1      2


    == Toys to take apart ==

    Xe đua: 5 toys
      Material   Per toy mg  Collect mg
      Sơn đỏ          120.0       133.3
      Sơn trắng        30.0       133.3
      Sơn cam          60.0       133.3


    == Weighing sheet: Lead ==

    Lead #1: pool of 3, 99.9 mg
      Material   Kind   Weigh mg  Reserve mg  Weighed mg
      Sơn đỏ     paint      33.3       100.0  __________  no past results
      Sơn trắng  paint      33.3       100.0  __________  no past results
      Sơn cam    paint      33.3       100.0  __________  no past results
      Analyte  Retest each above ppm  Reading ppm
      Pb                     29.9999  __________

    """
}

test "a name can't add a line or an escape code to the sheets" {
  var job = job_of(1, [[(0, 50)]])
  plain = report_of(job)
  job.products[0].name = Spelling("Car\n\u{1b}[2J")
  job.materials[0].name = Spelling("Red\n\u{1b}[2J")
  expect report_of(job).lines().size == plain.lines().size and not report_of(job).has('\u{1b}')
}

test "a large count has no comma that could pass for a decimal mark" {
  report = report_of(job_of(1, [[(0, 0.1)]]))
  expect report.contains("with 1000 toys to take apart") and report.contains("p0: 1000 toys")
}
