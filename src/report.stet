// Writes a plan out for the bench: a summary, the toys to take apart, and the weighing sheets.

import ./job { Job, Product }
import ./lab { Mg, Test }
import ./layout { counted, heading, indented_table, printable }
import ./plan { Plan, in_sheet_order }
import ./pool { Member, Sample }
import ./teardown { Teardown }

pub fn text(tests: [Test], job: Job, plan: Plan) -> Text {
  var sections: List<Text> = [summary(tests, job, plan), toys_sheet(job, plan.teardown)]
  for at, test in tests {
    if not plan.samples[at].is_empty() {
      sections.push(weighing_sheet(test, job, plan.samples[at]))
    }
  }

  sections.join("\n\n")
}

fn summary(tests: [Test], job: Job, plan: Plan) -> Text {
  var rows: List<List<Text>> = [["Test", "Materials", "Samples", "Saved"]]
  for at, test in tests { rows.push(savings(test.name.typed, plan.samples[at])) }
  rows.push(savings("All tests", plan.samples.flat_map(samples => samples)))

  materials = counted(job.materials.size, "material")
  products = counted(job.products.size, "product")
  toys = counted(plan.teardown.toys.sum(), "toy")
  heading("Pooling plan")
    + "{materials} in {products}, with {toys} to take apart.\n"
    + "Numbers have a decimal point. A reading in ppm is mg per kg of the whole sample.\n\n"
    + indented_table(rows, [:left, :right, :right, :right])
}

fn savings(name: Str, samples: [Sample]) -> List<Text> {
  materials = samples.sum(sample => sample.members.size)
  [name, "{materials}", "{samples.size}", "{materials - samples.size}"]
}

fn toys_sheet(job: Job, teardown: Teardown) -> Text {
  var rows = List.filled(job.products.size, List<List<Text>>())
  for at, material in job.materials {
    amounts = teardown.taken[at]
    is_split = amounts.count(amount => amount > 0) > 1
    for source_at, source in material.sources {
      if amounts[source_at] == 0 { continue }
      note: Text = if is_split { "part of {amounts.sum()} mg" } else { "" }
      rows[source.product].push([
        material.name.typed,
        "{source.per_toy}",
        "{amounts[source_at]}",
        note,
      ])
    }
  }

  blocks = List.filled_by(
    job.products.size,
    at => product_block(job.products[at], teardown.toys[at], rows[at]),
  )
  heading("Toys to take apart") + blocks.join("\n")
}

fn product_block(product: Product, toys: Int, rows: [List<Text>]) -> Text {
  name = printable(product.name.typed)
  if toys == 0 {
    return "{name}: no toys, since its materials come from other products\n"
  }

  header: List<List<Text>> = [["Material", "Per toy mg", "Collect mg"]]
  on_hand: Text = if product.on_hand is some(count) { " ({count} on hand)" } else { "" }
  "{name}: {counted(toys, "toy")}{on_hand}\n"
    + indented_table(header + rows, [:left, :right, :right])
}

fn weighing_sheet(test: Test, job: Job, samples: [Sample]) -> Text {
  ordered = in_sheet_order(samples)
  blocks = List.filled_by(samples.size, at => sample_block(test, job, at + 1, ordered[at]))
  heading("Weighing sheet: {test.name.typed}") + blocks.join("\n")
}

// Room to write by hand.
const blank = "__________"

fn sample_block(test: Test, job: Job, number: Int, sample: Sample) -> Text {
  var portions: List<List<Text>> = [["Material", "Kind", "Weigh mg", "Reserve mg", "Weighed mg"]]
  for member in sample.members {
    material = job.materials[member.material]
    portions.push([
      material.name.typed,
      material.kind.typed,
      "{sample.portion}",
      "{sample.reserve}",
      blank,
      remark(test, job, member),
    ])
  }

  threshold_title: Text = if sample.is_pool() { "Retest each above ppm" } else { "Fails above ppm" }
  var readings: List<List<Text>> = [["Analyte", threshold_title, "Reading ppm"]]
  for at, analyte in test.analytes {
    readings.push([
      analyte.name.typed,
      sample.thresholds[at].text().without_trailing_zeros(),
      blank,
    ])
  }

  size: Text = if sample.is_pool() { "pool of {sample.members.size}" } else { "alone" }
  "{printable(test.name.typed)} #{number}: {size}, {sample.portion * sample.members.size} mg\n"
    + indented_table(portions, [:left, :left, :right, :right])
    + indented_table(readings, [:left, :right])
}

// A material that this test has no results for is pointed out, in case its name was misspelled.
fn remark(test: Test, job: Job, member: Member) -> Text {
  if pool.is_likely_failure(test.method, member) { return "likely failure" }
  if test.tested.has(job.materials[member.material].name.key) { "" } else { "no past results" }
}
