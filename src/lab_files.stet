// Reads the lab's standing tables, and checks that they agree with each other.

import csv { Csv }
import ./history { Finding, PastResult }
import ./input { File, Place }
import ./lab { Analyte, KindRule, Level, Limit, Margin, Mass, Method, Percent, PoolSize, Test }
import ./names { Name, Spelling, key }
import ./reading

pub data Files { tests: File, analytes: File, kinds: File, limits: File, history: File }

// `findings` has an item for each row of history.csv.
pub data Lab { tests: List<Test>, findings: List<Finding> }

data TestRow {
  test: Name,
  sample_mg: Mass,
  min_portion_mg: Mass,
  max_pool: PoolSize,
  margin_percent: Margin,
  alone_percent: Percent,
}

data AnalyteRow { test: Name, analyte: Name, detection_ppm: Limit }
data KindRow { test: Name, kind: Name, pool_group: Text }
data LimitRow { test: Name, analyte: Name, kind: Name, limit_ppm: Limit }
data HistoryRow { material: Text, test: Text, analyte: Text, result_ppm: Text }
data MeasuredRow { result_ppm: Level }

TestRow is Csv
AnalyteRow is Csv
KindRow is Csv
LimitRow is Csv
HistoryRow is Csv
MeasuredRow is Csv

pub fn read(files: Files) -> Lab {
  claim if succeeds {
    every test in result.tests { lab.is_complete(test) }
  }

  claim if succeeds { has_history_of(files.history, result.findings, result.tests) }

  var tests = read_tests(files.tests)
  read_analytes(files.analytes, edit tests)
  read_kinds(files.kinds, edit tests)
  read_limits(files.limits, edit tests)
  findings = read_history(files.history, edit tests)
  Lab { tests, findings }
}

fn read_tests(file: File) -> List<Test> {
  claim if succeeds {
    every test in result { test.history.is_empty() }
  }

  var tests = List<Test>(), rows = input.rows<TestRow>(file)
  while rows.next() {
    row = rows.read<TestRow>()
    if tests.any(test => test.name.key == key(row.test)) {
      fail rows.problem("{row.test} is listed twice")
    }

    method = Method {
      sample: row.sample_mg,
      min_portion: row.min_portion_mg,
      max_pool: row.max_pool,
      margin_percent: row.margin_percent,
      alone_percent: row.alone_percent,
    }

    tests.push(Test {
      name: Spelling(row.test),
      method,
      analytes: [],
      kinds: Map(),
      history: Map(),
    })
  }

  if tests.is_empty() { fail file.problem("there are no tests") }
  tests
}

fn read_analytes(file: File, edit tests: List<Test>) {
  proved require every test in tests { test.history.is_empty() }
  claim if succeeds {
    every test in tests { awaits_history(test) }
  }

  var rows = input.rows<AnalyteRow>(file)
  while rows.next() {
    row = rows.read<AnalyteRow>()
    edit test = tests[find_test(rows.place(), tests, Spelling(row.test))]
    if test.analytes.any(analyte => analyte.name.key == key(row.analyte)) {
      fail rows.problem("{row.analyte} is listed twice for {test.name.typed}")
    }

    test.analytes.push(Analyte { name: Spelling(row.analyte), detection: row.detection_ppm })
  }

  for test in tests {
    if test.analytes.is_empty() { fail file.problem("{test.name.typed} has no analytes") }
  }
}

// Leaves each rule's limits empty, for `read_limits` to fill.
fn read_kinds(file: File, edit tests: List<Test>) {
  proved require every test in tests { awaits_history(test) }
  claim if succeeds {
    every test in tests { awaits_history(test) }
  }

  var rows = input.rows<KindRow>(file)
  while rows.next() {
    row = rows.read<KindRow>()
    edit test = tests[find_test(rows.place(), tests, Spelling(row.test))]
    if test.kinds.has(key(row.kind)) {
      fail rows.problem("{row.kind} is listed twice for {test.name.typed}")
    }

    test.kinds[key(row.kind)] = KindRule {
      group: lab.PoolGroup.of(key(row.pool_group)),
      limits: [],
    }
  }

  for test in tests {
    if test.kinds.is_empty() {
      fail file.problem("{test.name.typed} isn't required of any kind")
    }
  }
}

// A kind needs a limit for every analyte of its tests, so that a forgotten row can't pass a
// material.
fn read_limits(file: File, edit tests: List<Test>) {
  proved require every test in tests { awaits_history(test) }
  claim if succeeds {
    every test in tests { awaits_history(test) and lab.has_every_limit(test) }
  }

  var limits = Map<(Size, Size, Text), Limit>(), rows = input.rows<LimitRow>(file)
  while rows.next() {
    invariant can_detect(tests, limits)

    row = rows.read<LimitRow>()
    test_at = find_test(rows.place(), tests, Spelling(row.test))
    test = tests[test_at]
    analyte_at = find_analyte(rows.place(), test, Spelling(row.analyte))
    if not test.kinds.has(key(row.kind)) {
      fail rows.problem("kinds.csv doesn't require {test.name.typed} of the kind {row.kind}")
    }

    if row.limit_ppm < test.analytes[analyte_at].detection {
      fail rows.problem(
        "the limit is below the least {row.analyte} that {test.name.typed} can detect"
      )
    }

    place = (test_at, analyte_at, key(row.kind))
    if limits.has(place) {
      fail rows.problem("{row.kind} has two {row.analyte} limits for {test.name.typed}")
    }

    limits[place] = row.limit_ppm
  }

  for test_at, edit test in tests {
    invariant can_detect(tests, limits)
    invariant every done in tests[..test_at] { lab.has_every_limit(done) }

    for kind, edit rule in test.kinds {
      invariant every done, each in test.kinds {
        _rest.has(done) or lab.are_detectable(each.limits, test.analytes)
      }

      var of_kind = List<Limit>()
      for analyte_at, analyte in test.analytes {
        invariant lab.are_detectable(of_kind, test.analytes[..analyte_at])

        limit = limits.get((test_at, analyte_at, kind))
          else fail file.problem("{kind} has no {analyte.name.typed} limit for {test.name.typed}")
        of_kind.push(limit)
      }

      rule.limits = of_kind
    }
  }
}

// Whether each limit, which is keyed by its test, analyte and kind, could be seen in a full sample.
spec fn can_detect(tests: [Test], limits: Map<(Size, Size, Text), Limit>) -> Bool {
  every place, limit in limits {
    place.0 < tests.size
      and place.1 < tests[place.0].analytes.size
      and limit >= tests[place.0].analytes[place.1].detection
  }
}

spec fn awaits_history(test: Test) -> Bool { test.analytes.size > 0 and test.history.is_empty() }

fn read_history(file: File, edit tests: List<Test>) -> List<Finding> {
  proved require every test in tests { lab.is_complete(test) }
  claim every test in tests { lab.is_complete(test) }
  claim if succeeds { has_history_of(file, result, tests) }

  findings = findings_in(file, tests, past_results(file))
  for edit test in tests {
    test.history = history.highest(findings, test)
    test.tested = history.tested_by(findings, test)
  }

  findings
}

// Fails for an unknown test or analyte, whose result would otherwise be lost.
fn findings_in(file: File, tests: [Test], take rows: List<PastResult>) -> List<Finding> {
  claim if succeeds { are_findings_of(old rows, result, tests) }

  var findings = List<Finding>()
  for at, row in take rows {
    invariant are_findings_of((old rows)[..at], findings, tests)

    place = Place { file, line: row.line }
    test = tests[find_test(place, tests, row.test)]
    analyte = test.analytes[find_analyte(place, test, row.analyte)]
    findings.push(Finding { level: history.level_of(row.reading, analyte.detection), row })
  }

  findings
}

// Each row is there with what it counts as.
spec fn are_findings_of(rows: [PastResult], findings: [Finding], tests: [Test]) -> Bool {
  rows.size == findings.size and every at, row in rows {
    findings[at].row == row and history.counts_as(row, findings[at].level, tests)
  }
}

// The findings are the file's rows, and each test has the highest of them.
pub spec fn has_history_of(file: File, findings: [Finding], tests: [Test]) -> Bool {
  past_results(file) returns rows
    and are_findings_of(rows, findings, tests)
    and every test in tests { history.is_recorded(findings, test) }
}

pub fn past_results(file: File) -> List<PastResult> {
  var results = List<PastResult>(), rows = input.rows<HistoryRow>(file)
  while rows.next() {
    row = rows.read<HistoryRow>()
    results.push(PastResult {
      line: rows.place().line,
      material: rows.name("material", row.material),
      test: rows.name("test", row.test),
      analyte: rows.name("analyte", row.analyte),
      reading: reading.upper_bound(rows, "result_ppm", row.result_ppm)
        else :exactly(rows.read<MeasuredRow>().result_ppm),
    })
  }

  results
}

pub fn find_test(row: Place, tests: [Test], name: Spelling) -> Size {
  tests.find_where(test => test.name.key == name.key)
    else fail row.problem("tests.csv has no test {name.typed}")
}

pub fn find_analyte(row: Place, test: Test, name: Spelling) -> Size {
  test.analytes.find_where(analyte => analyte.name.key == name.key)
    else fail row.problem("analytes.csv has no analyte {name.typed} for {test.name.typed}")
}
