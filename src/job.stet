// The products that are to be checked, and the materials that they're made of.

import ./lab { Mass }
import ./names { Spelling }

// One toy of a product, which is a position in the job, yields `per_toy` of the material.
pub data Source { product: Size, per_toy: Mass }

// Keeping them in order means that no product's yield is counted twice.
pub type Sources = List<Source>
  where it.size > 0 and every at in 1..it.size { it[at - 1].product < it[at].product }

pub data Material { name: Spelling, kind: Spelling, sources: Sources }

pub fn Material.is_in(self, product: Size) -> Bool {
  @sources.any(source => source.product == product)
}

pub const max_on_hand = 1_000_000
pub type OnHand = Int where 0 <= it <= max_on_hand

// `on_hand` is how many of its toys the lab holds. With none, there's no limit.
pub data Product { name: Spelling, on_hand: OnHand? = none }

pub data Job { products: List<Product>, materials: List<Material> }

// The job as it would be with no numbers of toys on hand.
pub fn Job.without_numbers(self) -> Job {
  Job { ..self, products: @products.map(product => Product { name: product.name }) }
}
