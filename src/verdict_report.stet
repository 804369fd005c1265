// Writes the verdicts out: the counts of products, each product's materials, and the retests.

import ./job { Job }
import ./lab { Test }
import ./layout { counted, heading, indented_table, printable }
import ./verdict { Outcome, Verdict, Verdicts }

pub fn text(tests: [Test], job: Job, verdicts: Verdicts) -> Text {
  counts = Verdict.all.map(each => "{verdicts.products.count(given => given == each)} {each.word}")
  blocks = List.filled_by(job.products.size, at => product_block(tests, job, verdicts, at))
  heading("Verdicts")
    + "{counted(job.products.size, "product")}: {counts.join(", ")}.\n\n"
    + blocks.join("\n")
    + "\n\n"
    + heading("Retests")
    + retests(tests, job, verdicts)
}

fn product_block(tests: [Test], job: Job, verdicts: Verdicts, product: Size) -> Text {
  var rows: List<List<Text>> = [["Material", "Test", "Verdict", "Samples", "Analytes"]]
  for material_at, material in job.materials {
    if not material.is_in(product) { continue }
    for test_at, test in tests {
      outcome = verdicts.outcomes[material_at][test_at] else continue
      samples = outcome.runs.map(run => run.name).join(", ")
      rows.push([
        material.name.typed,
        test.name.typed,
        outcome.verdict.word,
        samples,
        analytes(test, outcome),
      ])
    }
  }

  "{printable(job.products[product].name.typed)}: {verdicts.products[product].word}\n"
    + indented_table(rows, [])
}

fn retests(tests: [Test], job: Job, verdicts: Verdicts) -> Text {
  var rows = List<List<Text>>()
  for test_at, test in tests {
    for material_at, material in job.materials {
      outcome = verdicts.outcomes[material_at][test_at] else continue
      if outcome.verdict != :retest { continue }
      source = if outcome.has_reserve() { "reserve" } else { "collect more" }
      rows.push([
        test.name.typed,
        material.name.typed,
        analytes(test, outcome),
        "{test.method.sample}",
        source,
      ])
    }
  }

  if rows.is_empty() { return "None.\n" }
  header: List<List<Text>> = [["Test", "Material", "Analytes", "Weigh mg", "Source"]]
  indented_table(header + rows, [:left, :left, :left, :right])
}

fn analytes(test: Test, outcome: Outcome) -> Text {
  outcome.analytes.map(at => test.analytes[at].name.typed).join(", ")
}
