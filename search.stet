// Chooses a grip for each chord, by dynamic programming.
//
// A chord's *voicing* is the octaves that its notes are played in. What the rest of a part costs
// depends only on the last voicing, on where, when and for how long each hand last played, and on
// the voice of a roll that it holds. So of the paths that agree on those, only the cheapest is
// kept.
//
// Rolls and pins never bring a path to a dead end. Every path has as many hands busy at a given
// time. Either hand can play any voicing, except where the pins force a note's hand, and then they
// force any roll that it's under onto the other.

part proofs/hands, proofs/search

import ./chords { most_chords }
import ./cost { Cost, most_per_chord }
import ./gaps { Gap }
import ./grips { Grip, Octaves, Strike, has_either_hand }
import ./reach { Hands }
import ./rules { Section }
import ./score { Hand, Millis, Player }
import ./shape { Harm, harm_across, harm_within, is_leap }

// In a flurry of notes, a waiting hand could have last struck any of them, so keeping every path
// would take quadratic time. A path is only sure to be kept if neither hand has waited for more
// than this many chords, short of a full rest. A hand that holds a roll waits only from its
// release.
const longest_wait = 32

// Pans with dozens of spots for a pitch would take minutes a chord. So paths are only sure to be
// kept while their number, times the voicing's grips, is under this. Four spots for each pitch
// always are: a note has 8 grips, and the other hand is free, or on one of 88 spots for one of 32
// chords or an earlier roll. That's 8 * (1 + 88 * 33) paths.
const most_work = 200_000

// Of its other paths, each voicing keeps this many. The cheapest is always among them, and shape
// doesn't depend on the hands, so this never costs a phrase its shape.
const shortlist_size = 32

// One chord of the part: when it starts, what lies before it, and the ways to play it.
pub data Step { start: Millis, gap: Gap, grips: List<Grip> }

// The end of a path: its last grip, and which of the previous step's paths led there.
data Link { grip: Size, parent: Size }

// A way to play the part up to some step.
data Path { link: Link, hands: Hands, cost: Cost }

// Says whether every step has grips that start at its time, and no cost of so many can overflow.
pub spec fn is_searchable(steps: [Step]) -> Bool {
  steps.size <= most_chords and every step in steps {
    step.grips.size > 0 and every grip in step.grips {
      grip.low.start == step.start and (not grip.is_single() or grip.low == grip.high)
    }
  }
}

// Says whether a new section begins at step `at`, or there's no such step.
pub spec fn starts(section: Section, steps: [Step], at: Int) -> Bool {
  not 0 < at < steps.size or match steps[at].gap {
    :in_run => false
    :pause => section == :run
    :join | :silence => true
  }
}

// Says whether two steps are in one section.
pub spec fn are_together(section: Section, steps: [Step], a: Int, b: Int) -> Bool {
  0 <= a < steps.size
    and 0 <= b < steps.size
    and every at in 0..steps.size { not starts(section, steps, at) or (at <= a) == (at <= b) }
}

// Says whether all of the section that step `at` is in can be played if it moves by so many
// octaves.
pub spec fn fits_whole(section: Section, steps: [Step], at: Int, octaves: Int) -> Bool {
  every other, step in steps {
    not are_together(section, steps, at, other)
      or any grip in step.grips { grip.low.octaves == octaves and grip.high.octaves == octaves }
  }
}

pub spec fn move_alike(a: Grip, b: Grip) -> Bool {
  a.low.octaves == a.high.octaves and a.voicing() == b.voicing()
}

pub spec fn keeps_whole(section: Section, chosen: [Grip], steps: [Step]) -> Bool {
  chosen.size == steps.size and every octaves: Octaves {
    every last in 0..steps.size {
      every first in 0..last + 1 {
        if are_together(section, steps, first, last) and fits_whole(section, steps, last, octaves) {
          move_alike(chosen[first], chosen[last])
        }
      }
    }
  }
}

// Says whether the grip's notes are released by the time that `next` needs their hand.
pub spec fn is_released_for(next: Strike, grip: Grip) -> Bool {
  (grip.low.hand != next.hand or grip.low.release() <= next.start)
    and (grip.high.hand != next.hand or grip.high.release() <= next.start)
}

pub spec fn interrupts_no_roll(chosen: [Grip]) -> Bool {
  every b in 0..chosen.size {
    every a in 0..b {
      is_released_for(chosen[b].low, chosen[a]) and is_released_for(chosen[b].high, chosen[a])
    }
  }
}

// Returns the grip to use at each step. A hand that has rested for `full_rest` milliseconds is free
// to be anywhere.
pub fn choose(steps: [Step], player: Player, full_rest: Int) -> List<Grip> {
  proved require is_searchable(steps) and 0 <= full_rest
  proved require every at in 0..steps.size { is_playable(steps, at) }
  claim never panics
  claim result.size == steps.size and every at in 0..steps.size { steps[at].grips.has(result[at]) }
  claim keeps_whole(:phrase, result, steps) and keeps_whole(:run, result, steps)
  claim interrupts_no_roll(result)

  var paths: List<Path> = [
    Path { link: Link { grip: 0, parent: 0 }, hands: Hands {}, cost: Cost {} },
  ]
  var trail = List<List<Link>>()
  spec var rows: List<List<Path>> = [paths]
  for at in 0..steps.size {
    invariant rows.size == at + 1 and rows[at] == paths
    invariant every done in 0..at { is_next_row(rows[done + 1], rows[done], steps, done) }
    invariant every done in 0..at {
      moves_hands_on(rows[done + 1], rows[done], steps[done].grips)
    }

    invariant every path in paths { is_free_in_time(path.hands, steps, at) }
    invariant trail.size == at
      and is_linked(trail)
      and (at == 0 or trail[at - 1].size == paths.size)
    invariant every done in 0..at {
      trail[done].size == rows[done + 1].size
        and every i in 0..trail[done].size { trail[done][i] == rows[done + 1][i].link }
    }

    proof paths_can_go_on(paths, steps, at)
    paths = advance(paths, steps, at, player, full_rest)
    trail.push(paths.map(path => path.link))
    spec rows = rows + [paths]
  }

  best = paths.find_min_by(path => path.cost) else panic("every chord has a grip")
  route = follow_back(trail, best)
  prove is_best_route(route, rows)  // The lemmas on sections start from this.

  var chosen = List<Grip>()
  chosen.reserve(steps.size)
  for at, path in route {
    invariant chosen.size == at and every done in 0..at {
      rows[done + 1][route[done]].ends_in(chosen[done].voicing(), steps, done)
        and chosen[done] == steps[done].grips[rows[done + 1][route[done]].link.grip]
    }

    chosen.push(steps[at].grips[trail[at][path].grip])
  }

  proof sections_are_whole(:phrase, steps, rows, route, chosen)
  proof sections_are_whole(:run, steps, rows, route, chosen)
  proof rolls_are_held(steps, rows, route, chosen)
  chosen
}

// Extends `paths` by each grip of step `at`, and returns those that are worth keeping.
fn advance(paths: [Path], steps: [Step], at: Size, player: Player, full_rest: Int) -> List<Path> {
  proved require is_searchable(steps) and at < steps.size and 0 <= full_rest
  proved require paths.size > 0 and every path in paths { path.is_through(steps, at) }
  proved require can_play_each_voicing(paths, steps[at].grips)
  claim never panics
  claim result.size > 0 and is_next_row(result, paths, steps, at)
  claim moves_hands_on(result, paths, steps[at].grips)

  var next = List<Path>()
  voicings = by_voicing(steps[at].grips)
  for _, voicing in voicings {
    invariant every path in next { path.extends(paths, steps, at) }
    invariant moves_hands_on(next, paths, steps[at].grips)
    invariant every grip in steps[at].grips {
      _rest.has(grip.voicing()) or any path in next { path.ends_in(grip.voicing(), steps, at) }
    }

    next.append(best_paths(voicing, paths, steps, at, player, full_rest))
    prove next[next.size - 1].ends_in(steps[at].grips[voicing[0]].voicing(), steps, at)
  }

  next
}

// Returns the best ways to extend `paths` by the grips whose indexes are in `voicing`.
fn best_paths(
  voicing: [Size],
  paths: [Path],
  steps: [Step],
  at: Size,
  player: Player,
  full_rest: Int,
) -> List<Path> {
  proved require is_searchable(steps) and at < steps.size and 0 <= full_rest
  proved require paths.size > 0 and every path in paths { path.is_through(steps, at) }
  proved require voicing.size > 0 and every index in voicing { index < steps[at].grips.size }
  proved require every index in voicing {
    steps[at].grips[index].voicing() == steps[at].grips[voicing[0]].voicing()
  }

  proved require every path in paths {
    any index in voicing { path.hands.can_play(steps[at].grips[index]) }
  }

  claim never panics
  claim moves_hands_on(result, paths, steps[at].grips)
  claim result.size > 0 and every path in result {
    path.extends(paths, steps, at) and voicing.has(path.link.grip)
  }

  // Shape counts before all else, so only the paths that harm it least can be the best.
  grips = steps[at].grips
  shapes = paths.map(path => path.cost.shape.plus(harm_of(grips[voicing[0]], path, steps, at)))
  shape = shapes.min() else panic("every chord has a grip")

  earliest = steps[max(0, at - longest_wait)].start
  room = most_work / voicing.size
  var sure = Map<Hands, Path>(), shortlist = List<Path>()
  for parent, path in paths {
    invariant sure.size + shortlist.size > 0 or every done in 0..parent { shapes[done] > shape }

    if shapes[parent] > shape { continue }
    prove is_rightly_chosen(shape, path, grips[voicing[0]].voicing(), paths, steps, at)
    has_leap = leaps_to(grips[voicing[0]], path, steps, at)
    before = path.hands.forgetting(steps[at].start - full_rest)
    for tried, index in voicing {
      invariant every each in shortlist {
        each.extends(paths, steps, at) and voicing.has(each.link.grip)
      }

      invariant every _, each in sure {
        each.extends(paths, steps, at) and voicing.has(each.link.grip)
      }

      invariant moves_hands_on(shortlist, paths, grips)
      invariant every _, each in sure { each.moves_on_from(paths, grips) }
      invariant sure.size + shortlist.size > 0
        or every done in 0..tried { not path.hands.can_play(grips[voicing[done]]) }

      grip = grips[index]
      if not path.hands.can_play(grip) { continue }
      cost = Cost { ..path.cost, shape }.plus_playing(grip, path.hands, has_leap, player)
      hands = before.after(grip)
      next = Path { link: Link { grip: index, parent }, hands, cost }
      if hands.is_waiting_from_before(earliest) or sure.size >= room {
        offer_to_shortlist(edit shortlist, next)
      } else {
        keep_cheapest(edit sure, next)
      }
    }
  }

  sure.values() + shortlist
}

// Returns the indexes of the grips that have each voicing.
fn by_voicing(grips: [Grip]) -> Map<(Int, Int), List<Size>> {
  claim every index, grip in grips {
    result.get(grip.voicing()) is some(indexes) and indexes.has(index)
  }

  claim every voicing, indexes in result {
    indexes.size > 0
      and every index in indexes { index < grips.size and grips[index].voicing() == voicing }
  }

  var groups = Map<(Int, Int), List<Size>>()
  for index, grip in grips { groups.get_or_insert(grip.voicing(), []).push(index) }
  groups
}

// Returns the harm to shape of playing `grip` at step `at`, after `path`.
fn harm_of(grip: Grip, path: Path, steps: [Step], at: Size) -> Harm {
  proved require is_searchable(steps) and at < steps.size and path.is_through(steps, at)
  proved require steps[at].grips.has(grip)
  claim never panics
  claim 0 <= result.in_runs <= most_per_chord and 0 <= result.across_pauses <= most_per_chord
  claim is_harm_of(result, grip.voicing(), path, steps, at)

  within = Harm { in_runs: harm_within(grip) }
  if at == 0 { return within }
  within.plus(harm_across(steps[at].gap, steps[at - 1].grips[path.link.grip], grip))
}

// Says whether playing `grip` at step `at`, after `path`, makes a leap at a join.
fn leaps_to(grip: Grip, path: Path, steps: [Step], at: Size) -> Bool {
  proved require at < steps.size and path.is_through(steps, at)
  claim never panics

  at > 0 and is_leap(steps[at].gap, steps[at - 1].grips[path.link.grip], grip)
}

// `kept` has the cheapest path to each way of leaving the hands.
fn keep_cheapest(edit kept: Map<Hands, Path>, path: Path) {
  claim kept.size > 0 and every _, each in kept {
    each == path or any _, before in old kept { each == before }
  }

  // A path is lost only to one with the same hands, and never to a dearer one.
  claim kept.get(path.hands) is some(best) and best.cost <= path.cost
  claim every hands, before in old kept {
    kept.get(hands) is some(best) and best.cost <= before.cost
  }

  edit best = kept.get_or_insert(path.hands, path)
  if path.cost < best.cost { best = path }
}

// `kept` has the best paths that it was offered, cheapest first, and no two with the same hands.
fn offer_to_shortlist(edit kept: List<Path>, path: Path) {
  proved require is_ranked(kept)
  claim is_ranked(kept)
  claim kept.size > 0 and every each in kept { each == path or (old kept).has(each) }

  // A path is lost only to one with the same hands, or to a full list, and never to a dearer one.
  claim path.is_matched_in(kept) and every each in old kept { each.is_matched_in(kept) }

  if kept.size == shortlist_size and kept[kept.size - 1].cost <= path.cost { return }
  if kept.find_where(other => other.hands == path.hands) is some(rival) {
    if kept[rival].cost <= path.cost { return }
    _ = kept.remove(rival)
  }

  kept.insert(kept.partition_point(other => other.cost <= path.cost), path)
  kept.truncate(shortlist_size)
}

// Returns where one path is in each row of the trail, given where it is in the last.
fn follow_back(trail: [List<Link>], last: Size) -> List<Size> {
  proved require is_linked(trail) and (trail.size == 0 or last < trail[trail.size - 1].size)
  claim never panics
  claim result.size == trail.size and every at in 0..trail.size { result[at] < trail[at].size }
  claim every at in 1..trail.size { result[at - 1] == trail[at][result[at]].parent }
  claim trail.size == 0 or result[trail.size - 1] == last

  var route = List.filled(trail.size, last)
  for at in reverse 1..trail.size { route[at - 1] = trail[at][route[at]].parent }

  route
}
