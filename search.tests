import random

import ./reach { Touch }

// Returns a path whose left hand is at `x`.
fn path_to(x: Int, strain: Int) -> Path {
  Path {
    link: Link { grip: 0, parent: 0 },
    hands: Hands { left: Touch { time: 0, x: i16(x), y: 0 } },
    cost: Cost { strain },
  }
}

// Returns as many paths as are ever kept. They cost 10, 20 and so on.
fn full_list() -> List<Path> {
  List.filled_by(paths_per_voicing, x => path_to(x, 10 * x + 10))
}

fn after_offer(path: Path) -> List<Path> {
  var kept = full_list()
  offer(edit kept, path)
  kept
}

test "a full list takes a cheaper path, and drops its dearest" {
  full = full_list()
  last = full.size - 1
  expect after_offer(path_to(-1, 5)) == [path_to(-1, 5)] + full[..last]
  expect after_offer(path_to(-1, 25)) == full[..2] + [path_to(-1, 25)] + full[2..last]

  barely = path_to(-1, full[last].cost.strain - 1)
  expect after_offer(barely) == full[..last] + [barely]
}

test "a full list turns away a path that's no cheaper than its dearest" {
  expect after_offer(path_to(-1, 10 * paths_per_voicing + each(0, 1))) == full_list()
}

test "of two paths with the same hands, a full list keeps the cheaper, and drops nothing else" {
  full = full_list()
  expect after_offer(path_to(2, 5)) == [path_to(2, 5)] + full[..2] + full[3..]
  expect after_offer(path_to(2, 35)) == full
}

test "what's kept is the cheapest path to each of the cheapest hands" (seed: u64) {
  var rng = random.new(seed), strains = List.filled_by(8 * paths_per_voicing, i => i)
  rng.shuffle(edit strains)
  offered = strains.map(strain => path_to(rng.below(3 * paths_per_voicing), strain))

  var kept = List<Path>(), expected = List<Path>()
  for path in offered { offer(edit kept, path) }
  for path in offered.sorted_by(each => each.cost) {
    if not expected.any(each => each.hands == path.hands) { expected.push(path) }
  }

  expect kept == expected.first_items(paths_per_voicing)
}
