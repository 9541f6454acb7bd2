// Why every path has a free hand for each note, and why the chosen one interrupts no roll.

part of search

// Returns the times from which one hand is free of the first `count` steps, and both are.
pub spec fn free_times(steps: [Step], count: Int) -> (Int, Int) {
  if not 0 < count <= steps.size { return (0, 0) }
  grip = steps[count - 1].grips.first() else return (0, 0)
  free_times_after(grip, free_times(steps, count - 1).1)
}

spec fn free_times_after(grip: Grip, both_free: Int) -> (Int, Int) {
  other = if grip.is_single() { both_free } else { grip.high.release() }
  (min(grip.low.release(), other), max(grip.low.release(), other))
}

// Says whether the earlier rolls leave enough hands for this grip of step `at`, and whether it
// leaves as many as the step's other grips do.
pub spec fn has_hands_for(grip: Grip, steps: [Step], at: Int) -> Bool {
  step = steps.get(at) else return false
  (one_free, both_free) = free_times(steps, at)
  grip.low.start == step.start
    and grip.high.start == step.start
    and grip.is_single() == step.grips.first()?.is_single()
    and free_times_after(grip, both_free) == free_times(steps, at + 1)
    and (if grip.is_single() {
      grip.low == grip.high and one_free <= step.start
    } else {
      grip.low.hand != grip.high.hand and both_free <= step.start
    })
    and if grip.shared_roll() is some(roll) {
      both_free <= step.start
        and roll.release() == grip.release()
        and (at + 1 == steps.size or roll.release() <= steps[at + 1].start)
    } else {
      true
    }
}

// Says whether some grip of the first `count` steps doesn't release `hand` before `time`.
pub spec fn may_hold_until(time: Int, hand: Hand, steps: [Step], count: Int) -> Bool {
  count <= steps.size and any before in 0..count {
    any grip in steps[before].grips {
      (grip.low.hand == hand and time <= grip.low.release())
        or (grip.high.hand == hand and time <= grip.high.release())
    }
  }
}

// Says whether step `at` only has hands that are free as it starts, however the steps before it are
// played.
pub spec fn needs_no_choice(steps: [Step], at: Int) -> Bool {
  0 <= at < steps.size and every grip in steps[at].grips {
    not may_hold_until(Int(steps[at].start) + 1, grip.low.hand, steps, at)
  }
}

pub spec fn is_playable(steps: [Step], at: Int) -> Bool {
  0 <= at < steps.size
    and (at + 1 == steps.size or steps[at].start < steps[at + 1].start)
    and (has_either_hand(steps[at].grips) or needs_no_choice(steps, at))
    and every grip in steps[at].grips { has_hands_for(grip, steps, at) }
}

// Says whether the hands are no busier, from step `at` on, than free_times says, and are only
// busy with notes that they could have been given.
spec fn is_free_in_time(hands: Hands, steps: [Step], at: Int) -> Bool {
  now = steps.get(at)?.start else return true
  (one_free, both_free) = free_times(steps, at)
  (left, right) = (hands.free_from(:left), hands.free_from(:right))
  min(left, right) <= max(Int(now), one_free)
    and max(left, right) <= max(Int(now), both_free)
    and (left <= now or may_hold_until(left, :left, steps, at))
    and (right <= now or may_hold_until(right, :right, steps, at))
}

spec fn can_play_each_voicing(paths: [Path], grips: [Grip]) -> Bool {
  every path in paths {
    every grip in grips {
      any other in grips {
        other.voicing() == grip.voicing() and path.hands.can_play(other)
      }
    }
  }
}

// Says whether `before` can play the grip, and is then as busy as `hands`, which may have forgotten
// a note that's over.
spec fn is_after(hands: Hands, before: Hands, grip: Grip) -> Bool {
  now = Int(grip.low.start)
  exact = before.after(grip)
  before.can_play(grip)
    and max(now, hands.free_from(:left)) == max(now, exact.free_from(:left))
    and max(now, hands.free_from(:right)) == max(now, exact.free_from(:right))
}

spec fn Path.moves_on_from(self, paths: [Path], grips: [Grip]) -> Bool {
  @link.parent < paths.size
    and @link.grip < grips.size
    and is_after(@hands, paths[@link.parent].hands, grips[@link.grip])
}

spec fn moves_hands_on(next: [Path], paths: [Path], grips: [Grip]) -> Bool {
  every path in next { path.moves_on_from(paths, grips) }
}

proof fn paths_can_go_on(paths: [Path], steps: [Step], at: Int) {
  require is_playable(steps, at), every path in paths { is_free_in_time(path.hands, steps, at) }
  claim can_play_each_voicing(paths, steps[at].grips)
}

// Says whether `chosen` has the grips of the paths along `route`.
spec fn is_route_of(chosen: [Grip], route: [Size], rows: [List<Path>], steps: [Step]) -> Bool {
  chosen.size == steps.size
    and is_played_by(chosen, route, rows, steps)
    and every at, step in steps {
      is_playable(steps, at)
        and every path in rows[at] { is_free_in_time(path.hands, steps, at) }
        and moves_hands_on(rows[at + 1], rows[at], step.grips)
        and chosen[at] == step.grips[rows[at + 1][route[at]].link.grip]
    }
}

proof fn route_moves_on(steps: [Step], rows: [List<Path>], route: [Size], chosen: [Grip], at: Int) {
  require is_route_of(chosen, route, rows, steps), 0 <= at < steps.size

  spec path = rows[at + 1][route[at]]
  claim has_hands_for(chosen[at], steps, at)
  claim path.link.parent < rows[at].size
    and is_after(path.hands, rows[at][path.link.parent].hands, chosen[at])
  claim is_free_in_time(rows[at][path.link.parent].hands, steps, at)
  claim at == 0 or (path.link.parent == route[at - 1] and steps[at - 1].start < steps[at].start)
}

// Says whether each of the grip's rolls that's still held at `time` keeps its hand busy.
spec fn remembers(hands: Hands, grip: Grip, time: Int) -> Bool {
  grip.low.release() <= max(time, hands.free_from(grip.low.hand))
    and grip.high.release() <= max(time, hands.free_from(grip.high.hand))
}

proof fn roll_is_remembered(
  steps: [Step],
  rows: [List<Path>],
  route: [Size],
  chosen: [Grip],
  a: Int,
  b: Int,
) {
  require is_route_of(chosen, route, rows, steps), 0 <= a <= b < steps.size
  claim remembers(rows[b + 1][route[b]].hands, chosen[a], steps[b].start)
  decreases b

  route_moves_on(steps, rows, route, chosen, b)
  if a < b { roll_is_remembered(steps, rows, route, chosen, a, b - 1) }
}

proof fn rolls_are_held(steps: [Step], rows: [List<Path>], route: [Size], chosen: [Grip]) {
  require is_route_of(chosen, route, rows, steps)
  claim interrupts_no_roll(chosen)

  prove every b in 0..chosen.size {
    every a in 0..b {
      is_released_for(chosen[b].low, chosen[a]) and is_released_for(chosen[b].high, chosen[a])
    }
  } by {
    roll_is_remembered(steps, rows, route, chosen, a, b - 1)
    route_moves_on(steps, rows, route, chosen, b)
  }
}
