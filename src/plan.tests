import ./fixtures { job_of, lead_test }
import ./lab { KindRule }
import ./names { Spelling }

fn required_of(kinds: [Str]) -> Test {
  var lead = lead_test()
  for kind in kinds {
    lead.kinds[kind] = KindRule { group: Text(kind), limits: [90] }
  }

  lead
}

fn materials_in(samples: [Sample]) -> List<List<Size>> {
  samples.map(sample => sample.members.map(member => member.material))
}

test "a material's need adds up its portions and reserves over every test" {
  job = job_of(1, [[(0, 10)], [(0, 500)]])
  plan = make([required_of(["paint"]), required_of(["paint"])], job)
  expect plan.teardown == Teardown { toys: [30], taken: [[300], [300]] }
}

test "a test takes only the kinds that require it" {
  var job = job_of(1, [[(0, 50)], [(0, 50)], [(0, 50)]])
  job.materials[1].kind = Spelling("pvc")
  plan = make([required_of(["paint", "pvc"]), required_of(["pvc"]), required_of(["wood"])], job)
  expect plan.samples.map(samples => materials_in(samples)) == [[[0, 2], [1]], [[1]], []]
  expect plan.teardown.taken == [[150], [200], [150]]
}

test "each test is planned by its own history" {
  var failed = required_of(["paint"])
  failed.history["m0"] = [120]
  plan = make([failed, required_of(["paint"])], job_of(1, [[(0, 50)], [(0, 50)]]))
  expect plan.samples.map(samples => materials_in(samples)) == [[[0], [1]], [[0, 1]]]
}
