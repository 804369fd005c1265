import ./fixtures { job_of }

test "the scarcest material sets a product's count, which is rounded up" {
  job = job_of(1, [[(0, 50)], [(0, 12)]])
  expect collect(job, [120, 120], [20]) == Teardown { toys: [10], taken: [[120], [120]] }
  expect collect(job, [120, 120.1], [20]).toys == [11]
}

test "a shared material comes from one product if the suggested toys allow" {
  job = job_of(2, [[(0, 10), (1, 60)]])
  expect collect(job, [100], [3, 2]) == Teardown { toys: [0, 2], taken: [[0, 100]] }
  expect collect(job, [100], [4, 1]) == Teardown { toys: [4, 1], taken: [[40, 60]] }
}

test "a huge count of toys doesn't overflow a plentiful material's yield" {
  job = job_of(1, [[(0, 0.1)], [(0, 1_000_000_000)]])
  expect collect(job, [2_000_000_000, 100], [20_000_000_000]).toys == [20_000_000_000]
}
