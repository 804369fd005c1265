// Reads the job, which has a row for each material of each product.

import csv { Csv }
import ./accents
import ./input { File, Place, Rows }
import ./job { Job, Material, OnHand, Product, Source, max_on_hand }
import ./lab { Mass, Test }
import ./names { Name, Spelling }

// The columns that every job has. It may have toys_on_hand too.
data JobRow { product: Name, material: Name, kind: Name, mg_per_toy: Mass }
JobRow is Csv

// A material as the rows so far describe it. `per_toy` is keyed by the product's position.
type Listed { name: Spelling, kind: Spelling, per_toy: Map<Size, Mass> = Map() }

pub fn read(file: File, tests: [Test]) -> Job {
  claim if succeeds { not accents.has_twins(result.products) }

  var products = accents.Index(), on_hand = Map<Size, OnHand>(), materials = Map<Text, Listed>()
  var rows = input.rows<JobRow>(file)
  while rows.next() {
    invariant not products.has_twins()

    row = rows.read<JobRow>()
    (name, kind) = (Spelling(row.material), Spelling(row.kind))

    // A misspelled kind would otherwise go untested.
    if not tests.any(test => test.kinds.has(kind.key)) {
      fail rows.problem("no test is required of the kind {row.kind}")
    }

    product = find_or_add_product(rows.place(), edit products, Spelling(row.product))
    if toys_on_hand(rows) is some(count) {
      if on_hand.get(product) is some(earlier) and earlier != count {
        fail rows.problem("{row.product} has {count} on hand here, but {earlier} in an earlier row")
      }

      on_hand[product] = count
    }

    edit listed = materials.get_or_insert_by(name.key, () => Listed { name, kind })
    if listed.kind.key != kind.key {
      fail rows.problem(
        "{row.material} is {row.kind} here, but {listed.kind.typed} in an earlier row"
      )
    }

    if listed.per_toy.has(product) {
      fail rows.problem("{row.material} is listed twice for {row.product}")
    }

    listed.per_toy[product] = row.mg_per_toy
  }

  if materials.is_empty() { fail file.problem("there are no materials") }
  Job {
    products: List.filled_by(products.names.size, at => Product {
      name: products.names[at],
      on_hand: on_hand.get(at),
    }),
    materials: materials.map((_, listed) => listed.material()),
  }
}

// Returns the product's position. One that was typed both with and without its accents is refused,
// since it could pass under one name while a material failed under the other.
fn find_or_add_product(row: Place, edit products: accents.Index, name: Spelling) -> Size {
  proved require not products.has_twins()
  claim not products.has_twins()

  match products.find(name) {
    :same(at) => at
    :unknown => products.add(name)
    :twin(at) => {
      twin = products.names[at].typed
      fail row.problem(
        "the product {name.typed} differs from an earlier row's {twin} only by accents"
      )
    }
  }
}

// Only digits will do, since 1.000 may mean one or a thousand.
fn toys_on_hand(rows: Rows) -> OnHand? {
  cell = try rows.optional_cell("toys_on_hand")
  if cell.parse_digits(10) is some(number) and OnHand.of(number) is some(count) { return count }
  fail rows.problem("toys_on_hand must be a whole number from 0 to {max_on_hand}, in digits only")
}

pub fn separator(file: File) -> csv.Separator { input.separator_of<JobRow>(file) }

fn Listed.material(self) -> Material {
  sources = @per_toy.map((product, per_toy) => Source { product, per_toy })
  Material { name: @name, kind: @kind, sources: sources.sorted_by(source => source.product) }
}
