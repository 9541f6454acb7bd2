// Chooses a grip for each chord, by dynamic programming.
//
// A chord's *voicing* is the octaves that its notes are played in. What the rest of a part costs
// depends only on the last voicing, and on where and when each hand last struck. So of the paths
// that agree on those, only the cheapest is kept.

import ./cost { Cost }
import ./grips { Grip }
import ./reach { Hands }
import ./score { Player }
import ./shape { harm_between, harm_within }

// In a flurry of notes, a waiting hand could have last struck any of them. Keeping only this many
// paths for each voicing makes the work linear in the part's length. The cheapest is always among
// them, and shape doesn't depend on the hands, so this never costs a phrase its shape.
const paths_per_voicing = 32

// One chord of the part: which phrase it's in, and the ways to play it.
pub data Step { phrase: Size, grips: List<Grip> }

// The end of a path: its last grip, and which of the previous step's paths led there.
data Link { grip: Size, parent: Size }

// A way to play the part up to some step.
data Path { link: Link, hands: Hands, cost: Cost }

// Returns the grip to use at each step. A hand that has rested for `full_rest` milliseconds is free
// to be anywhere.
pub fn choose(steps: [Step], player: Player, full_rest: Int) -> List<Grip> {
  claim result.size == steps.size and every at in 0..steps.size { steps[at].grips.has(result[at]) }

  var paths: List<Path> = [
    Path { link: Link { grip: 0, parent: 0 }, hands: Hands {}, cost: Cost {} },
  ]
  var trail = List<List<Link>>()
  for at in 0..steps.size {
    paths = advance(paths, steps, at, player, full_rest)
    trail.push(paths.map(path => path.link))
  }

  best = paths.find_min_by(path => path.cost) else panic("every chord has a grip")
  indexes = follow_back(trail, best)
  List.filled_by(steps.size, at => steps[at].grips[indexes[at]])
}

// Extends `paths` by each grip of step `at`, and returns those that are worth keeping.
fn advance(paths: [Path], steps: [Step], at: Size, player: Player, full_rest: Int) -> List<Path> {
  grips = steps[at].grips
  var next = List<Path>(), kept = List<Path>()
  for _, voicing in by_voicing(grips) {
    // Shape counts before all else, so only the paths that harm it least can be the best.
    shapes = paths.map(path => path.cost.shape + harm_of(grips[voicing[0]], path, steps, at))
    shape = shapes.min() else panic("every chord has a grip")

    kept.clear()
    for parent, path in paths {
      if shapes[parent] > shape { continue }
      for index in voicing {
        grip = grips[index]
        cost = Cost { ..path.cost, shape }.plus_playing(grip, path.hands, player)
        hands = path.hands.forgetting(grip.low.start - full_rest).after(grip)
        offer(edit kept, Path { link: Link { grip: index, parent }, hands, cost })
      }
    }

    next.extend(kept)
  }

  next
}

// Returns the indexes of the grips that have each voicing.
fn by_voicing(grips: [Grip]) -> Map<(Int, Int), List<Size>> {
  var groups = Map<(Int, Int), List<Size>>()
  for index, grip in grips { groups.get_or_insert(grip.voicing(), []).push(index) }
  groups
}

// Returns the harm to shape of playing `grip` at step `at`, after `path`.
fn harm_of(grip: Grip, path: Path, steps: [Step], at: Size) -> Int {
  if at == 0 or steps[at - 1].phrase != steps[at].phrase { return harm_within(grip) }
  harm_within(grip) + harm_between(steps[at - 1].grips[path.link.grip], grip)
}

// `kept` has the best paths to one voicing, cheapest first, and no two with the same hands.
fn offer(edit kept: List<Path>, path: Path) {
  if kept.size == paths_per_voicing and kept[kept.size - 1].cost <= path.cost { return }
  if kept.find_where(other => other.hands == path.hands) is some(rival) {
    if kept[rival].cost <= path.cost { return }
    _ = kept.remove(rival)
  }

  kept.insert(kept.partition_point(other => other.cost <= path.cost), path)
  kept.truncate(paths_per_voicing)
}

fn follow_back(trail: [List<Link>], last: Size) -> List<Size> {
  var chosen = List<Size>(), path = last
  for links in reverse trail {
    chosen.push(links[path].grip)
    path = links[path].parent
  }

  chosen.reverse()
  chosen
}
