import ./fixtures { lead_test, paint, paints }
import ./lab { Analyte, KindRule, Level, Ppm }
import ./names { Spelling }

fn grouped(test: Test, members: [Member]) -> List<List<Size>> {
  group(test, members).map(sample => sample.members.map(member => member.material))
}

expect grouped(lead_test(), []) == []
expect grouped(lead_test(), paints(7)) == [[0, 1, 2, 3, 4], [5, 6]]

test "strict materials are pooled together, so that they don't shrink every pool" {
  members = [paint(0), paint(1, limit: 15), paint(2), paint(3, limit: 15), paint(4)]
  expect grouped(lead_test(), members) == [[1, 3], [0, 2, 4]]
}

test "a likely failure is left alone, and the rest are still pooled" {
  expect grouped(lead_test(), [paint(0), paint(1, past: 200), paint(2)]) == [[1], [0, 2]]
}

test "materials whose past results would add up to a retest are spread out" {
  members = [paint(0, past: 40), paint(1, past: 40), paint(2, past: 32), paint(3)]
  expect grouped(lead_test(), members) == [[0, 2, 3], [1]]
}

// Groups paints with these past results, in a test whose three analytes each have a limit of 90.
// A pool is retested once its members' results for one analyte add up to more than 72.
fn grouped_by_past(pasts: [List<Level>]) -> List<List<Size>> {
  analytes = ["Pb", "Cd", "Hg"].map(name => Analyte { name: Spelling(name), detection: 5 })
  rule = KindRule { group: "coatings", limits: [90, 90, 90] }
  members = List.filled_by(pasts.size, material => Member { material, rule, past: pasts[material] })
  grouped(Test { ..lead_test(), analytes }, members)
}

test "past results that add up to a retest keep materials apart, whichever the analyte" {
  analyte = each(0..3)
  var past = List.filled(3, Level(0)), higher = List.filled(3, Level(0))
  past[analyte] = 36
  higher[analyte] = 36.0001
  expect grouped_by_past([past, past]) == [[0, 1]]
  expect grouped_by_past([higher, past]) == [[0], [1]]
}

test "past results for different analytes aren't added together" {
  expect grouped_by_past([[40, 0, 0], [0, 40, 0], [0, 0, 40]]) == [[0, 1, 2]]
}

type Group = coatings | plastics | unpooled
data Drawn { group: Group, limit: DrawnLimit }
type DrawnLimit = Int where 5 <= it <= 40
type Few = List<Drawn> where it.size <= 7

// The lead test's rule, from the README: 20% margin, 5 ppm detected in 100 mg, and at most 5
// members.
fn may_share(pool: [Drawn]) -> Bool {
  tenths_each = 1000 / pool.size
  pool.size <= 5 and pool.all(each => {
    each.group == pool[0].group
      and each.group != :unpooled
      and each.limit * 80 * tenths_each >= 5 * 1000 * 100
  })
}

// Tries every way to add `left` to the pools.
fn fewest_samples(pools: [List<Drawn>], left: [Drawn]) -> Int {
  next = left.first() else return pools.size
  var fewest = fewest_samples(pools + [[next]], left[1..])
  for at in 0..pools.size {
    var joined = copy pools
    joined[at].push(next)
    if may_share(joined[at]) { fewest = min(fewest, fewest_samples(joined, left[1..])) }
  }

  fewest
}

test "without past results, no grouping has fewer samples" (drawn: Few) {
  members = List.filled_by(drawn.size, at => {
    name: Text? = if drawn[at].group is :unpooled { none } else { Text(drawn[at].group.name) }
    paint(at, limit: Ppm(drawn[at].limit), group: name)
  })

  expect group(lead_test(), members).size == fewest_samples([], drawn)
}
