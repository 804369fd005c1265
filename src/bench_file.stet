// Reads the form once the bench has filled it in. Its rows may come in any order.

import csv { Csv }
import ./bench { Portion, Run }
import ./form
import ./input { File, Place, Rows }
import ./job { Job }
import ./lab { KindRule, Level, Mass, Test }
import ./lab_files { find_analyte, find_test }
import ./names { Spelling, key }
import ./reading { Reading, lower_bound, upper_bound }

data MassCell { weighed_mg: Mass }
data ReadingCell { reading_ppm: Level }

MassCell is Csv
ReadingCell is Csv

// A sample as the rows so far describe it. `analytes` has those with a row, even a blank one.
type Listed {
  name: Text,
  portions: List<Portion> = [],
  analytes: Set<Size> = Set(),
  readings: Map<Size, Reading> = Map(),
  first_reading_line: Size? = none,
}

// Returns a list for each test, with its samples in the order that they first appear.
pub fn read(file: File, tests: [Test], job: Job) -> List<List<Run>> {
  claim if succeeds {
    result.size == tests.size and every at, runs in result {
      every run in runs { is_allowed(tests[at], job, run.portions) }
    }
  }

  var positions = Map<Text, Size>()
  for at, material in job.materials { positions[material.name.key] = at }

  var samples = List.filled(tests.size, Map<Text, Listed>()), rows = input.rows<form.Row>(file)
  while rows.next() {
    invariant samples.size == tests.size and every at, of_test in samples {
      every _, each in of_test { is_allowed(tests[at], job, each.portions) }
    }

    row = rows.read<form.Row>()
    test_at = find_test(rows.place(), tests, rows.name("test", row.test))
    name = rows.name("sample", row.sample)
    edit listed = samples[test_at].get_or_insert_by(name.key, () => Listed { name: name.typed })
    (material, analyte) = (Spelling(row.material), Spelling(row.analyte))
    if material.key.is_empty() == analyte.key.is_empty() {
      fail rows.problem("a row must have either a material or an analyte")
    }

    if analyte.key.is_empty() {
      if is_filled(row.reading_ppm) { fail rows.problem("a material's row can't have reading_ppm") }
      at = positions.get(material.key)
        else fail rows.problem("the job has no material {material.typed}")
      portion = Portion { material: at, mass: mass_in(rows, row.weighed_mg) }
      listed.add_portion(rows.place(), tests[test_at], job, portion)
    } else {
      if is_filled(row.weighed_mg) { fail rows.problem("an analyte's row can't have weighed_mg") }
      at = find_analyte(rows.place(), tests[test_at], analyte)
      listed.add_analyte(rows.place(), tests[test_at], at, reading_in(rows, row.reading_ppm))
    }
  }

  early = samples.flat_map(of_test => of_test.filter_map((_, listed) => listed.early_reading()))
  if early.min_by(((line, _)) => line) is some((line, message)) {
    fail Place { file, line }.problem(message)
  }

  samples.map(of_test => of_test.map((_, listed) => listed.run()))
}

fn is_filled(cell: Str) -> Bool { not key(cell).is_empty() }

fn mass_in(rows: Rows, cell: Str) -> Mass? {
  if is_filled(cell) { rows.read<MassCell>().weighed_mg } else { none }
}

fn reading_in(rows: Rows, cell: Str) -> Reading? {
  if not is_filled(cell) { return none }
  upper_bound(rows, "reading_ppm", cell)
    else lower_bound(rows, "reading_ppm", cell)
    else :exactly(rows.read<ReadingCell>().reading_ppm)
}

fn Listed.add_portion(edit self, row: Place, test: Test, job: Job, portion: Portion) {
  proved require is_allowed(test, job, @portions)
  claim is_allowed(test, job, @portions)

  material = job.materials[portion.material]
  rule = test.kinds.get(material.kind.key)
    else fail row.problem("{test.name.typed} isn't required of {material.name.typed}")
  if @portions.any(other => other.material == portion.material) {
    fail row.problem("{material.name.typed} is listed twice in sample {@name}")
  }

  if @portions.size == test.method.max_pool {
    fail row.problem("sample {@name} has more members than the max_pool of {test.name.typed}")
  }

  if @portions.first() is some(first) {
    other = job.materials[first.material]
    if rule.group is none or rule.group != test.kinds.get(other.kind.key)?.group {
      fail row.problem(
        "{material.name.typed} can't be pooled with {other.name.typed} for {test.name.typed}"
      )
    }
  }

  // A mass that was typed too large would make its member's share look safe.
  total = @portions.sum(each => each.mass?.units else 0) + (portion.mass?.units else 0)
  if not @portions.is_empty() and total * 2 > test.method.sample.units * 3 {
    fail row.problem(
      "the masses in sample {@name} of {test.name.typed} add up to more than 1.5 times its sample_mg"
    )
  }

  @portions.push(portion)
}

fn Listed.add_analyte(edit self, row: Place, test: Test, analyte: Size, reading: Reading?) {
  if @analytes.has(analyte) {
    fail row.problem("{test.analytes[analyte].name.typed} is listed twice in sample {@name}")
  }

  @analytes.add(analyte)
  @readings[analyte] = reading else return
  if @first_reading_line is none { @first_reading_line = row.line }
}

// Returns the line and the message if the sample was read before it was fully weighed.
fn Listed.early_reading(self) -> (Size, Text)? {
  line = try @first_reading_line
  if @portions.is_empty() { return (line, "sample {@name} has a reading but no members") }

  if @portions.all(portion => portion.mass is not none) { return none }
  (line, "sample {@name} has a reading but a blank weighed_mg")
}

fn Listed.run(self) -> Run {
  Run { name: @name, portions: @portions, readings: @readings }
}

// Each member needs the test and is there once, and a pool is of one group, within max_pool and not
// too heavy.
pub spec fn is_allowed(test: Test, job: Job, portions: [Portion]) -> Bool {
  portions.size <= test.method.max_pool
    and not is_heavy_pool(test, portions)
    and every at, portion in portions {
      rule_for(test, job, portion) is some(rule)
        and (portions.size == 1
          or (rule.group is not none and rule.group == rule_for(test, job, portions[0])?.group))
        and every earlier in 0..at { portions[earlier].material != portion.material }
    }
}

// Whether two or more members weigh more than 1.5 full samples. A blank mass adds nothing.
pub spec fn is_heavy_pool(test: Test, portions: [Portion]) -> Bool {
  portions.size >= 2
    and portions.sum(portion => bench.mass_of(portion)) * 10 > test.method.sample.units * 15
}

pub spec fn rule_for(test: Test, job: Job, portion: Portion) -> KindRule? {
  test.kinds.get((try job.materials.get(portion.material)).kind.key)
}
