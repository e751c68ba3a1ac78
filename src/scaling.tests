import random
import ./model
import ./samples { Fault, link }

// Separate triangles with these misses, in thousandths. Each has a standard deviation of 3,000 ps.
fn factor_of(misses: [Int]) -> Factor {
  var links = List<Link>()
  for at, miss in misses {
    (a, b, c) = (3 * at, 3 * at + 1, 3 * at + 2)
    links.extend([
      link(a, b, 500, 1_000),
      link(c, b, -700, 2_000),
      link(a, c, 1_200 + 3 * miss, 2_000),
    ])
  }

  Scale.auto.factor(3 * misses.size, links)
}

test "auto needs ten triangles" {
  expect factor_of(List.filled(each(0, 9), 2_000)) == 1
  expect factor_of(List.filled(10, 2_000)) == 3
}

test "a miss over 50 isn't counted, early or late" {
  (nine, sign) = (List.filled(9, 2_000), each(1, -1))
  expect factor_of(nine + [sign * 49_999]) == 3
  expect factor_of(nine + [sign * 50_001]) == 1
  expect factor_of(nine + [2_000] + List.filled(30, sign * 50_001)) == 3
}

test "the median is the middle miss, or the lower of two" {
  expect factor_of(List.filled(5, -4_000) + List.filled(5, 2_000)) == 3
  expect factor_of(List.filled(5, -4_000) + List.filled(6, 2_000)) == 3
  expect factor_of(List.filled(6, -4_000) + List.filled(5, 2_000)) == 6
}

test "the factor is rounded to a tenth, and kept within 1 to 20" {
  (miss, factor): (Int, Factor) = each((0, 1), (699, 1), (701, 1.1), (13_299, 19.9), (49_000, 20))
  expect factor_of(List.filled(10, miss)) == factor
}

test "auto's factor is the model's, whichever way the links point" (
  seed: Int,
  faults: [Fault?; 2],
) {
  var rng = random.new(seed), links = samples.understated_links(edit rng, 60.0)
  for fault in faults.filter_map(one => one) { fault.spoil(edit links) }
  for edit one in links {
    if rng.chance(0.5) {
      one = Link { ..one, first: one.second, second: one.first, delay: -one.delay }
    }
  }

  factor = Scale.auto.factor(samples.count, links)
  expect model.factors(:auto, links).has(F64(factor.units) / 10.0)
}
