// Reads the job, which has a row for each material of each product.

import csv { Csv }
import ./accents
import ./input { File, Place, Rows }
import ./job { Job, Material, OnHand, Product, Source, max_on_hand }
import ./lab { Mass, Test }
import ./names { Name, key }

// The columns that every job has. It may have toys_on_hand too.
data JobRow { product: Name, material: Name, kind: Name, mg_per_toy: Mass }
JobRow is Csv

// A material as the rows so far describe it. `per_toy` is keyed by the product's position.
type Listed { name: Text, kind: Text, per_toy: Map<Size, Mass> = Map() }

// The products of the rows so far. `by_key` has their positions, and `by_plain_key` has the first
// for each name with its accents dropped.
type Products {
  list: List<Product> = [],
  by_key: Map<Text, Size> = Map(),
  by_plain_key: Map<Text, Size> = Map(),
}
  claim not accents.has_twins(@list)
  claim every product in @list {
    @by_key.has(key(product.name)) and @by_plain_key.has(accents.plain(key(product.name)))
  }

pub fn read(file: File, tests: [Test]) -> Job {
  claim if succeeds {
    every material in result.materials { job.has_keys(material) }
  }

  claim if succeeds { not accents.has_twins(result.products) }

  var products = Products {}, materials = Map<Text, Listed>()
  var rows = input.rows<JobRow>(file)
  while rows.next() {
    row = rows.read<JobRow>()
    kind_key = key(row.kind)

    // A misspelled kind would otherwise go untested.
    if not tests.any(test => test.kinds.has(kind_key)) {
      fail rows.problem("no test is required of the kind {row.kind}")
    }

    product = products.find_or_add(rows.place(), row.product)
    if toys_on_hand(rows) is some(count) {
      if products.list[product].on_hand is some(earlier) and earlier != count {
        fail rows.problem("{row.product} has {count} on hand here, but {earlier} in an earlier row")
      }

      products.set_on_hand(product, count)
    }

    edit listed =
      materials.get_or_insert(key(row.material), Listed { name: row.material, kind: row.kind })
    if key(listed.kind) != kind_key {
      fail rows.problem("{row.material} is {row.kind} here, but {listed.kind} in an earlier row")
    }

    if listed.per_toy.has(product) {
      fail rows.problem("{row.material} is listed twice for {row.product}")
    }

    listed.per_toy[product] = row.mg_per_toy
  }

  if materials.is_empty() { fail file.problem("there are no materials") }
  Job { products: products.list, materials: materials.map((_, listed) => listed.material()) }
}

// Returns the product's position. One that was typed both with and without its accents is refused,
// since it could pass under one name while a material failed under the other.
fn Products.find_or_add(edit self, row: Place, name: Str) -> Size {
  name_key = key(name)
  if @by_key.get(name_key) is some(at) { return at }

  plain_key = accents.plain(name_key)
  if (@by_plain_key.get(name_key) else @by_key.get(plain_key)) is some(at) {
    twin = @list[at].name
    fail row.problem("the product {name} differs from an earlier row's {twin} only by accents")
  }

  position = @list.size
  @list.push(Product { name })
  @by_key[name_key] = position
  _ = @by_plain_key.get_or_insert(plain_key, position)
  position
}

fn Products.set_on_hand(edit self, at: Size, count: OnHand) { @list[at].on_hand = count }

// Only digits will do, since 1.000 may mean one or a thousand.
fn toys_on_hand(rows: Rows) -> OnHand? {
  cell = try rows.optional_cell("toys_on_hand")
  if cell.parse_digits(10) is some(number) and OnHand.of(number) is some(count) { return count }
  fail rows.problem("toys_on_hand must be a whole number from 0 to {max_on_hand}, in digits only")
}

pub fn separator(file: File) -> csv.Separator { input.separator_of<JobRow>(file) }

fn Listed.material(self) -> Material {
  sources = @per_toy.map((product, per_toy) => Source { product, per_toy })
  Material {
    name: @name,
    key: key(@name),
    kind: @kind,
    kind_key: key(@kind),
    sources: sources.sorted_by(source => source.product),
  }
}
