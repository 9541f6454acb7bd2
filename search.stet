// Chooses a grip for each chord, by dynamic programming.
//
// A chord's *voicing* is the octaves that its notes are played in. What the rest of a part costs
// depends only on the last voicing, and on where and when each hand last struck. So of the paths
// that agree on those, only the cheapest is kept.

import ./chords { most_chords }
import ./cost { Cost, most_per_chord }
import ./grips { Grip }
import ./reach { Hands }
import ./score { Player }
import ./shape { harm_between, harm_within }

// In a flurry of notes, a waiting hand could have last struck any of them. Keeping only this many
// paths for each voicing makes the work linear in the part's length. The cheapest is always among
// them, and shape doesn't depend on the hands, so this never costs a phrase its shape.
const paths_per_voicing = 32

// One chord of the part: which phrase it's in, and the ways to play it.
pub data Step { phrase: Size, grips: List<Grip> }

// The end of a path: its last grip, and which of the previous step's paths led there.
data Link { grip: Size, parent: Size }

// A way to play the part up to some step.
data Path { link: Link, hands: Hands, cost: Cost }

pub spec fn is_searchable(steps: [Step]) -> Bool {
  steps.size <= most_chords and every step in steps { step.grips.size > 0 }
}

// Says whether the path could be one through the first `count` steps.
spec fn Path.is_through(self, steps: [Step], count: Int) -> Bool {
  0 <= count <= steps.size
    and @cost.is_within(count)
    and (count == 0 or @link.grip < steps[count - 1].grips.size)
}

// Says whether the path is one of `paths`, followed by a grip for step `at`.
spec fn Path.extends(self, paths: [Path], steps: [Step], at: Int) -> Bool {
  @is_through(steps, at + 1) and @link.parent < paths.size
}

// Says whether each link's parent is in the row before it.
spec fn is_linked(trail: [List<Link>]) -> Bool {
  every at in 1..trail.size {
    every link in trail[at] { link.parent < trail[at - 1].size }
  }
}

// Returns the grip to use at each step. A hand that has rested for `full_rest` milliseconds is free
// to be anywhere.
pub fn choose(steps: [Step], player: Player, full_rest: Int) -> List<Grip> {
  proved require is_searchable(steps) and 0 <= full_rest
  claim never panics
  claim result.size == steps.size and every at in 0..steps.size { steps[at].grips.has(result[at]) }

  var paths: List<Path> = [
    Path { link: Link { grip: 0, parent: 0 }, hands: Hands {}, cost: Cost {} },
  ]
  var trail = List<List<Link>>()
  for at in 0..steps.size {
    invariant paths.size > 0 and every path in paths { path.is_through(steps, at) }
    invariant trail.size == at
      and is_linked(trail)
      and (at == 0 or trail[at - 1].size == paths.size)
    invariant every done in 0..at {
      every link in trail[done] { link.grip < steps[done].grips.size }
    }

    paths = advance(paths, steps, at, player, full_rest)
    trail.push(paths.map(path => path.link))
  }

  best = paths.find_min_by(path => path.cost) else panic("every chord has a grip")
  var chosen = List<Grip>()
  chosen.reserve(steps.size)
  for at, index in follow_back(trail, best) { chosen.push(steps[at].grips[index]) }
  chosen
}

// Extends `paths` by each grip of step `at`, and returns those that are worth keeping.
fn advance(paths: [Path], steps: [Step], at: Size, player: Player, full_rest: Int) -> List<Path> {
  proved require is_searchable(steps) and at < steps.size and 0 <= full_rest
  proved require paths.size > 0 and every path in paths { path.is_through(steps, at) }
  claim never panics
  claim result.size > 0 and every path in result { path.extends(paths, steps, at) }

  var next = List<Path>(), kept = List<Path>()
  for _, voicing in by_voicing(steps[at].grips) {
    keep_best(edit kept, voicing, paths, steps, at, player, full_rest)
    next.extend(kept)
  }

  next
}

// Fills `kept` with the best ways to extend `paths` by the grips whose indexes are in `voicing`.
fn keep_best(
  edit kept: List<Path>,
  voicing: [Size],
  paths: [Path],
  steps: [Step],
  at: Size,
  player: Player,
  full_rest: Int,
) {
  proved require is_searchable(steps) and at < steps.size and 0 <= full_rest
  proved require paths.size > 0 and every path in paths { path.is_through(steps, at) }
  proved require voicing.size > 0 and every index in voicing { index < steps[at].grips.size }
  claim never panics
  claim kept.size > 0 and every path in kept { path.extends(paths, steps, at) }

  // Shape counts before all else, so only the paths that harm it least can be the best.
  grips = steps[at].grips
  shapes = paths.map(path => path.cost.shape + harm_of(grips[voicing[0]], path, steps, at))
  shape = shapes.min() else panic("every chord has a grip")

  kept.clear()
  for parent, path in paths {
    invariant every each in kept { each.extends(paths, steps, at) }
    invariant kept.size > 0 or every done in 0..parent { shapes[done] > shape }

    if shapes[parent] > shape { continue }
    for tried, index in voicing {
      invariant every each in kept { each.extends(paths, steps, at) }
      invariant tried == 0 or kept.size > 0

      grip = grips[index]
      cost = Cost { ..path.cost, shape }.plus_playing(grip, path.hands, player)
      hands = path.hands.forgetting(grip.low.start - full_rest).after(grip)
      offer(edit kept, Path { link: Link { grip: index, parent }, hands, cost })
    }
  }
}

// Returns the indexes of the grips that have each voicing.
fn by_voicing(grips: [Grip]) -> Map<(Int, Int), List<Size>> {
  claim every grip in grips { result.has(grip.voicing()) }
  claim every voicing, indexes in result {
    indexes.size > 0
      and every index in indexes { index < grips.size and grips[index].voicing() == voicing }
  }

  var groups = Map<(Int, Int), List<Size>>()
  for index, grip in grips { groups.get_or_insert(grip.voicing(), []).push(index) }
  groups
}

// Returns the harm to shape of playing `grip` at step `at`, after `path`.
fn harm_of(grip: Grip, path: Path, steps: [Step], at: Size) -> Int {
  proved require at < steps.size and path.is_through(steps, at)
  claim never panics
  claim 0 <= result <= most_per_chord

  if at == 0 or steps[at - 1].phrase != steps[at].phrase { return harm_within(grip) }
  harm_within(grip) + harm_between(steps[at - 1].grips[path.link.grip], grip)
}

// `kept` has the best paths to one voicing, cheapest first, and no two with the same hands.
fn offer(edit kept: List<Path>, path: Path) {
  claim kept.size > 0 and every each in kept { each == path or (old kept).has(each) }

  if kept.size == paths_per_voicing and kept[kept.size - 1].cost <= path.cost { return }
  if kept.find_where(other => other.hands == path.hands) is some(rival) {
    if kept[rival].cost <= path.cost { return }
    _ = kept.remove(rival)
  }

  kept.insert(kept.partition_point(other => other.cost <= path.cost), path)
  kept.truncate(paths_per_voicing)
}

fn follow_back(trail: [List<Link>], last: Size) -> List<Size> {
  proved require is_linked(trail) and (trail.size == 0 or last < trail[trail.size - 1].size)
  claim never panics
  claim result.size == trail.size and every at in 0..trail.size {
    any link in trail[at] { link.grip == result[at] }
  }

  var chosen = List<Size>.filled(trail.size, 0), path = last
  for at, links in reverse trail {
    invariant at == 0 or path < trail[at - 1].size

    chosen[at] = links[path].grip
    path = links[path].parent
  }

  chosen
}
