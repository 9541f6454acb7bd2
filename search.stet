// Chooses a grip for each chord, by dynamic programming.

import ./grips { Grip }
import ./shape { harm_between, harm_within }

// One chord of the part: which phrase it's in, and the ways to play it.
pub data Step { phrase: Size, grips: List<Grip> }

// Costs are compared from the first field to the last, so no saving in a later field makes up for a
// loss in an earlier one.
data Cost {
  // The harm to the shapes of phrases.
  shape: Int = 0,
  // The octaves that notes have moved, in total.
  octaves: Int = 0,
}

Cost is Ordered

// The end of a path: its last grip, and which of the previous step's paths led there.
data Link { grip: Size, parent: Size }

// A way to play the part up to some step.
data Path { link: Link, cost: Cost }

// Returns the index of the grip to use at each step.
pub fn choose(steps: [Step]) -> List<Size> {
  var paths: List<Path> = [Path { link: Link { grip: 0, parent: 0 }, cost: Cost {} }]
  var trail = List<List<Link>>()
  for at in 0..steps.size {
    paths = advance(paths, steps, at)
    trail.push(paths.map(path => path.link))
  }

  best = paths.find_min_by(path => path.cost) else panic("every chord has a grip")
  follow_back(trail, best)
}

// Extends `paths` by step `at`, and keeps the cheapest that ends in each grip.
fn advance(paths: [Path], steps: [Step], at: Size) -> List<Path> {
  continues_phrase = at > 0 and steps[at - 1].phrase == steps[at].phrase
  var next = List<Path>()
  for index, grip in steps[at].grips {
    var best: Path? = none
    for parent, path in paths {
      var cost = path.cost
      cost.shape += harm_within(grip)
      if continues_phrase {
        cost.shape += harm_between(steps[at - 1].grips[path.link.grip], grip)
      }

      cost.octaves += grip.sum(strike => strike.octaves.abs())
      if best is some(kept) and kept.cost <= cost { continue }
      best = Path { link: Link { grip: index, parent }, cost }
    }

    if best is some(path) { next.push(path) }
  }

  next
}

fn follow_back(trail: [List<Link>], last: Size) -> List<Size> {
  var chosen = List<Size>(), path = last
  for links in reverse trail {
    chosen.push(links[path].grip)
    path = links[path].parent
  }

  chosen.reverse()
  chosen
}
