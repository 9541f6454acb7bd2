import random

import ./grips { Place, Strike }
import ./reach { Touch }
import ./rolls { Hold }
import ./score { Hand, Spot }

// Returns a path whose left hand is at `x`.
fn path_to(x: Int, strain: Int) -> Path {
  Path {
    link: Link { grip: 0, parent: 0 },
    hands: Hands { left: Touch { time: 0, x: i16(x), y: 0 } },
    cost: Cost { strain },
  }
}

// Returns as many paths as a shortlist holds. They cost 10, 20 and so on.
fn full_list() -> List<Path> { List.filled_by(shortlist_size, x => path_to(x, 10 * x + 10)) }

fn after_offer(path: Path) -> List<Path> {
  var kept = full_list()
  offer_to_shortlist(edit kept, path)
  kept
}

test "a full list takes a cheaper path, and drops its dearest" {
  full = full_list()
  last = full.size - 1
  expect after_offer(path_to(-1, 5)) == [path_to(-1, 5)] + full[..last]
  expect after_offer(path_to(-1, 25)) == full[..2] + [path_to(-1, 25)] + full[2..last]

  barely = path_to(-1, full[last].cost.strain - 1)
  expect after_offer(barely) == full[..last] + [barely]
}

test "a full list turns away a path that's no cheaper than its dearest" {
  expect after_offer(path_to(-1, 10 * shortlist_size + each(0, 1))) == full_list()
}

test "of two paths with the same hands, a full list keeps the cheaper, and drops nothing else" {
  full = full_list()
  expect after_offer(path_to(2, 5)) == [path_to(2, 5)] + full[..2] + full[3..]
  expect after_offer(path_to(2, 35)) == full
}

test "what's kept is the cheapest path to each of the cheapest hands" (seed: u64) {
  var rng = random.new(seed), strains = List.filled_by(8 * shortlist_size, i => i)
  rng.shuffle(edit strains)
  offered = strains.map(strain => path_to(rng.below(3 * shortlist_size), strain))

  var kept = List<Path>(), expected = List<Path>()
  for path in offered { offer_to_shortlist(edit kept, path) }
  for path in offered.sorted_by(each => each.cost) {
    if not expected.any(each => each.hands == path.hands) { expected.push(path) }
  }

  expect kept == expected.first_items(shortlist_size)
}

// Returns a step whose note either hand can strike, on one spot.
fn step_at(start: Millis) -> Step {
  place = Place { pan: 0, index: 0, spot: Spot { pitch: 60, x: 0, y: 0 } }
  strikes = Hand.all.map(hand => Strike { note: 0, start, octaves: 0, hand, place })
  Step { start, gap: :in_run, grips: strikes.map(strike => Grip { low: strike, high: strike }) }
}

test "a long flurry keeps each wait of up to 32 chords, and only 32 longer ones" {
  steps = List.filled_by(200, i => step_at(u32(i)))
  var paths: List<Path> = [Path { ..path_to(0, 0), hands: Hands {} }]
  for at in 0..steps.size { paths = advance(paths, steps, at, Player {}, 1000) }

  // This is how many chords the left hand has waited for, or minus that for the right.
  waits = paths.filter_map(path => Int(try path.hands.right?.time) - Int(try path.hands.left?.time))
  for wait in 1..=32 { expect waits.has(wait) and waits.has(-wait) }
  expect waits.count(wait => wait.abs() > 32) == 32
}

test "every way to hold a roll is kept, however many chords go by" {
  hand = each(Hand.all)
  strikes = List.filled_by(100, x => {
    place = Place { pan: 0, index: x, spot: Spot { pitch: 60, x: i16(x), y: 0 } }
    Strike { note: 0, start: 0, hold: Hold { length: 5000 }, octaves: 0, hand, place }
  })

  var steps = List.filled_by(200, i => step_at(u32(10 * i)))
  steps[0].grips = strikes.map(strike => Grip { low: strike, high: strike })
  var paths: List<Path> = [Path { ..path_to(0, 0), hands: Hands {} }]
  for at in 0..steps.size { paths = advance(paths, steps, at, Player {}, 1000) }
  expect paths.filter_map(path => Int(try path.hands.last(hand)?.x)) == List.filled_by(100, x => x)
}
