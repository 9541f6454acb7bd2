// Why the search stays in range, and why it moves a phrase or a run whole if it can.
//
// `rows[at]` has the paths that were kept before step `at`, and `route[at]` is where the chosen
// path is in the row after it.

part of search

// Says whether the path could be one through the first `count` steps.
spec fn Path.is_through(self, steps: [Step], count: Int) -> Bool {
  0 <= count <= steps.size
    and @cost.is_within(count)
    and (count == 0 or @link.grip < steps[count - 1].grips.size)
}

// Says whether the path plays step `at`, which is its last, in this voicing.
spec fn Path.ends_in(self, voicing: (Int, Int), steps: [Step], at: Int) -> Bool {
  0 <= at < steps.size
    and @link.grip < steps[at].grips.size
    and steps[at].grips[@link.grip].voicing() == voicing
}

// Returns the harm that's inside sections. Whichever they are, less harm never has more inside
// them.
spec fn inside(section: Section, harm: Harm) -> Harm {
  if section == :run { Harm { in_runs: harm.in_runs } } else { harm }
}

// Says whether the path can go on to play step `at` in this voicing, with no interval changed
// inside a section.
spec fn Path.flows_into(
  self,
  section: Section,
  voicing: (Int, Int),
  steps: [Step],
  at: Int,
) -> Bool {
  voicing.0 == voicing.1 and (starts(section, steps, at) or @ends_in(voicing, steps, at - 1))
}

// Says whether this could be the harm of playing step `at` in this voicing, after `path`.
spec fn is_harm_of(harm: Harm, voicing: (Int, Int), path: Path, steps: [Step], at: Int) -> Bool {
  every section: Section {
    (inside(section, harm) == Harm {}) == path.flows_into(section, voicing, steps, at)
  }
}

spec fn Path.harms_no_more_than(self, section: Section, paths: [Path]) -> Bool {
  every other in paths {
    inside(section, @cost.shape) <= inside(section, other.cost.shape)
  }
}

// Says whether `parent` is a right choice among `paths` to play step `at` in this voicing, with so
// much harm in all.
spec fn is_rightly_chosen(
  harm: Harm,
  parent: Path,
  voicing: (Int, Int),
  paths: [Path],
  steps: [Step],
  at: Int,
) -> Bool {
  every section: Section {
    (before, after) = (inside(section, parent.cost.shape), inside(section, harm))
    before <= after
      and (before < after or parent.flows_into(section, voicing, steps, at))
      and (not starts(section, steps, at) or parent.harms_no_more_than(section, paths))
      and every other in paths {
        not other.flows_into(section, voicing, steps, at)
          or after <= inside(section, other.cost.shape)
      }
  }
}

// Says whether the path is one of `paths` followed by a grip for step `at`, and whether that one
// was rightly chosen for its shape.
spec fn Path.extends(self, paths: [Path], steps: [Step], at: Int) -> Bool {
  if at < 0 or not @is_through(steps, at + 1) or @link.parent >= paths.size { return false }
  voicing = steps[at].grips[@link.grip].voicing()
  is_rightly_chosen(@cost.shape, paths[@link.parent], voicing, paths, steps, at)
}

// Says whether `next` extends `paths` by step `at`, and has a path to each of its voicings.
spec fn is_next_row(next: [Path], paths: [Path], steps: [Step], at: Int) -> Bool {
  0 <= at < steps.size
    and every path in next { path.extends(paths, steps, at) }
    and every grip in steps[at].grips {
      any path in next { path.ends_in(grip.voicing(), steps, at) }
    }
}

spec fn is_search_of(rows: [List<Path>], steps: [Step]) -> Bool {
  rows.size == steps.size + 1
    and every at in 0..steps.size { is_next_row(rows[at + 1], rows[at], steps, at) }
}

// Says whether the paths are within the limit, and come cheapest first.
spec fn is_ranked(kept: [Path]) -> Bool {
  kept.size <= shortlist_size and every b in 0..kept.size {
    every a in 0..b { kept[a].cost <= kept[b].cost }
  }
}

// Says whether `kept` has as cheap a path with the same hands, or is full of paths that are as
// cheap.
spec fn Path.is_matched_in(self, kept: [Path]) -> Bool {
  (any other in kept { other.hands == @hands and other.cost <= @cost })
    or (kept.size == shortlist_size and kept[kept.size - 1].cost <= @cost)
}

// Says whether each link's parent is in the row before it.
spec fn is_linked(trail: [List<Link>]) -> Bool {
  every at in 1..trail.size {
    every link in trail[at] { link.parent < trail[at - 1].size }
  }
}

// Says whether `route` follows the parents back from a last path that harms shape least.
spec fn is_best_route(route: [Size], rows: [List<Path>]) -> Bool {
  rows.size == route.size + 1
    and every at in 0..route.size { route[at] < rows[at + 1].size }
    and every at in 1..route.size { route[at - 1] == rows[at + 1][route[at]].link.parent }
    and (route.size == 0
      or rows[route.size][route[route.size - 1]].harms_no_more_than(:phrase, rows[route.size]))
}

spec fn is_played_by(chosen: [Grip], route: [Size], rows: [List<Path>], steps: [Step]) -> Bool {
  is_best_route(route, rows) and chosen.size == route.size and every at in 0..chosen.size {
    rows[at + 1][route[at]].ends_in(chosen[at].voicing(), steps, at)
  }
}

// Going forward through a section that fits, the path that stays in its octave takes no new harm.
proof fn whole_path_is_kept(
  section: Section,
  steps: [Step],
  rows: [List<Path>],
  octaves: Octaves,
  at: Int,
) {
  require is_search_of(rows, steps), 0 <= at < steps.size, fits_whole(section, steps, at, octaves)
  claim any path in rows[at + 1] {
    path.ends_in((octaves, octaves), steps, at) and path.harms_no_more_than(section, rows[at])
  }

  decreases at

  if not starts(section, steps, at) { whole_path_is_kept(section, steps, rows, octaves, at - 1) }
}

// Going back from the section's end, the chosen path is never worse than that one.
proof fn route_takes_no_harm(
  section: Section,
  steps: [Step],
  rows: [List<Path>],
  route: [Size],
  octaves: Octaves,
  at: Int,
) {
  require is_search_of(rows, steps), is_best_route(route, rows)
  require 0 <= at < steps.size, fits_whole(section, steps, at, octaves)
  claim rows[at + 1][route[at]].harms_no_more_than(section, rows[at])
  decreases steps.size - at

  if not starts(section, steps, at + 1) {
    route_takes_no_harm(section, steps, rows, route, octaves, at + 1)
  }

  // At a section's end this holds because what follows can go on from any path, and takes the best.
  prove rows[at + 1][route[at]].harms_no_more_than(section, rows[at + 1])
  whole_path_is_kept(section, steps, rows, octaves, at)
}

// So it plays all of the section, from step `first` to step `last`, in one octave.
proof fn route_is_whole(
  section: Section,
  steps: [Step],
  rows: [List<Path>],
  route: [Size],
  chosen: [Grip],
  octaves: Octaves,
  first: Int,
  last: Int,
) {
  require is_searchable(steps), is_search_of(rows, steps)
  require is_played_by(chosen, route, rows, steps)
  require 0 <= first <= last < steps.size, are_together(section, steps, first, last)
  require fits_whole(section, steps, last, octaves)
  claim move_alike(chosen[first], chosen[last])
  decreases last

  route_takes_no_harm(section, steps, rows, route, octaves, last)
  prove is_next_row(rows[last + 1], rows[last], steps, last)
  if first < last {
    route_is_whole(section, steps, rows, route, chosen, octaves, first, last - 1)
  }
}

proof fn sections_are_whole(
  section: Section,
  steps: [Step],
  rows: [List<Path>],
  route: [Size],
  chosen: [Grip],
) {
  require is_searchable(steps), is_search_of(rows, steps), is_played_by(chosen, route, rows, steps)
  claim keeps_whole(section, chosen, steps)

  prove every octaves: Octaves {
    every last in 0..steps.size {
      every first in 0..last + 1 {
        if are_together(section, steps, first, last) and fits_whole(section, steps, last, octaves) {
          move_alike(chosen[first], chosen[last])
        }
      }
    }
  } by {
    route_is_whole(section, steps, rows, route, chosen, octaves, first, last)
  }
}
