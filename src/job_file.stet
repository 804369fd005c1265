// Reads the job, which has a row for each material of each product.

import csv { Csv }
import ./input { File, Name, key }
import ./job { Job, Material, Source }
import ./lab { Mass, Test }

data JobRow { product: Name, material: Name, kind: Name, mg_per_toy: Mass }
JobRow is Csv

// A material as the rows so far describe it. `per_toy` is keyed by the product's position.
type Listed { name: Text, kind: Text, per_toy: Map<Size, Mass> = Map() }

pub fn read(file: File, tests: [Test]) -> Job {
  claim if succeeds {
    every material in result.materials { job.has_keys(material) }
  }

  var products = List<Text>(), positions = Map<Text, Size>(), materials = Map<Text, Listed>()
  var rows = input.rows<JobRow>(file)
  while rows.next() {
    row = rows.read<JobRow>()
    kind_key = key(row.kind)

    // A misspelled kind would otherwise go untested.
    if not tests.any(test => test.kinds.has(kind_key)) {
      fail rows.problem("no test is required of the kind {row.kind}")
    }

    product = positions.get_or_insert(key(row.product), products.size)
    if product == products.size { products.push(row.product) }

    edit listed =
      materials.get_or_insert(key(row.material), Listed { name: row.material, kind: row.kind })
    if key(listed.kind) != kind_key {
      fail rows.problem("{row.material} is {row.kind} here, but {listed.kind} in an earlier row")
    }

    if listed.per_toy.has(product) {
      fail rows.problem("{row.material} is listed twice for {row.product}")
    }

    listed.per_toy[product] = row.mg_per_toy
  }

  if materials.is_empty() { fail file.problem("there are no materials") }
  Job { products, materials: materials.map((_, listed) => listed.material()) }
}

pub fn separator(file: File) -> csv.Separator { input.separator_of<JobRow>(file) }

fn Listed.material(self) -> Material {
  sources = @per_toy.map((product, per_toy) => Source { product, per_toy })
  Material {
    name: @name,
    key: key(@name),
    kind: @kind,
    kind_key: key(@kind),
    sources: sources.sorted_by(source => source.product),
  }
}
