// Lists the places where a fitted part is still awkward.

import ./awkward { is_listed }
import ./grips { Grip, Strike }
import ./reach { Hands }
import ./score { Millis, Passage, Player, Trouble }
import ./search { Step }
import ./shape { harm_between, harm_within, is_leap }

// Returns where the hands are after the first `count` grips.
pub spec fn hands_after(chosen: [Grip], count: Int) -> Hands {
  if 0 < count <= chosen.size {
    hands_after(chosen, count - 1).after(chosen[count - 1])
  } else {
    Hands {}
  }
}

// Says whether `place` is an awkward one that ends at step `at`.
pub spec fn is_found_at(
  at: Int,
  place: Passage,
  steps: [Step],
  chosen: [Grip],
  player: Player,
) -> Bool {
  if not (0 <= at < chosen.size
      and chosen.size == steps.size
      and place.last == chosen[at].low.start) {
    return false
  }

  if place.trouble == :leap_at_join {
    return at > 0
      and place.first == chosen[at - 1].low.start
      and steps[at - 1].phrase != steps[at].phrase
      and is_leap(chosen[at - 1], chosen[at])
  }

  if place.trouble != :changed_shape {
    return is_bad_reach(place, hands_after(chosen, at), chosen[at], player)
  }

  (place.first == place.last and harm_within(chosen[at]) > 0)
    or (at > 0
      and place.first == chosen[at - 1].low.start
      and steps[at - 1].phrase == steps[at].phrase
      and harm_between(chosen[at - 1], chosen[at]) > 0)
}

spec fn is_bad_reach(place: Passage, hands: Hands, grip: Grip, player: Player) -> Bool {
  stance = hands.striking(grip)
  spans_hands = stance.left is some(left)
    and stance.right is some(right)
    and place.first == min(left.time, right.time)
  place.last == grip.low.start and match place.trouble {
    :changed_shape | :leap_at_join => false
    :fast_reach => is_late_from(place.first, hands, grip.low, player)
      or is_late_from(place.first, hands, grip.high, player)
      or joins_late_from(place.first, stance, grip, player)
    :crossed_hands => spans_hands and stance.crossing(player) > 0
    :wide_stretch => spans_hands and stance.stretch(player) > 0
    :one_handed_roll => spans_hands and hands.rolls_through(grip.low)
    :crossed_voices => spans_hands and hands.crosses_roll(grip.low)
  }
}

pub spec fn is_late_from(time: Int, hands: Hands, strike: Strike, player: Player) -> Bool {
  hands.last(strike.hand) is some(from)
    and from.time == time
    and hands.reach_for(strike, player).lateness() > 0
}

pub spec fn joins_late_from(time: Int, stance: Hands, grip: Grip, player: Player) -> Bool {
  grip.shared_roll() is some(roll)
    and stance.last(roll.hand.other()) is some(from)
    and from.time == time
    and stance.reach_to_join(roll, player).lateness() > 0
}

spec fn has_moment(passage: Passage, trouble: Trouble, time: Int) -> Bool {
  passage.trouble == trouble and passage.first <= time <= passage.last
}

// Says whether each moment of the passage is in one of the places.
spec fn is_made_of(passage: Passage, places: [Passage]) -> Bool {
  every time: Millis {
    if passage.first <= time <= passage.last {
      any place in places { has_moment(place, passage.trouble, time) }
    }
  }
}

// Returns the awkward passages in order of time, when `chosen[i]` is played at `steps[i]`.
pub fn awkward_passages(steps: [Step], chosen: [Grip], player: Player) -> List<Passage> {
  require chosen.size == steps.size
  claim every at in 0..chosen.size {
    every place: Passage {
      if is_found_at(at, place, steps, chosen, player) { is_listed(place, result) }
    }
  }

  claim every passage in result {
    every time: Millis {
      if passage.first <= time <= passage.last {
        any at in 0..chosen.size {
          any place: Passage {
            is_found_at(at, place, steps, chosen, player)
              and has_moment(place, passage.trouble, time)
          }
        }
      }
    }
  }

  var found = List<Passage>(), hands = Hands {}
  for at, grip in chosen {
    invariant hands == hands_after(chosen, at)
    invariant every done in 0..at {
      every place: Passage {
        if is_found_at(done, place, steps, chosen, player) { found.has(place) }
      }
    }

    invariant every place in found {
      any done in 0..at { is_found_at(done, place, steps, chosen, player) }
    }

    now = grip.low.start
    if harm_within(grip) > 0 {
      found.push(Passage { trouble: :changed_shape, first: now, last: now })
    }

    if at > 0
        and steps[at - 1].phrase == steps[at].phrase
        and harm_between(chosen[at - 1], grip) > 0 {
      found.push(Passage { trouble: :changed_shape, first: chosen[at - 1].low.start, last: now })
    }

    if at > 0 and steps[at - 1].phrase != steps[at].phrase and is_leap(chosen[at - 1], grip) {
      found.push(Passage { trouble: :leap_at_join, first: chosen[at - 1].low.start, last: now })
    }

    add_reaches(edit found, hands, grip, player)
    hands = hands.after(grip)
  }

  joined(found)
}

fn add_reaches(edit found: List<Passage>, hands: Hands, grip: Grip, player: Player) {
  claim every place: Passage {
    found.has(place) == ((old found).has(place) or is_bad_reach(place, hands, grip, player))
  }

  last = grip.low.start
  for strike in [grip.low, grip.high] {
    if hands.last(strike.hand) is some(from) and hands.reach_for(strike, player).lateness() > 0 {
      found.push(Passage { trouble: :fast_reach, first: from.time, last })
    }
  }

  stance = hands.striking(grip)
  if grip.shared_roll() is some(roll)
      and stance.last(roll.hand.other()) is some(from)
      and stance.reach_to_join(roll, player).lateness() > 0 {
    found.push(Passage { trouble: :fast_reach, first: from.time, last })
  }

  left = stance.left else return
  right = stance.right else return
  first = min(left.time, right.time)
  if stance.crossing(player) > 0 { found.push(Passage { trouble: :crossed_hands, first, last }) }
  if stance.stretch(player) > 0 { found.push(Passage { trouble: :wide_stretch, first, last }) }
  if hands.rolls_through(grip.low) {
    found.push(Passage { trouble: :one_handed_roll, first, last })
  }

  if hands.crosses_roll(grip.low) {
    found.push(Passage { trouble: :crossed_voices, first, last })
  }
}

// Joins the passages that have the same trouble and share a note.
fn joined(found: [Passage]) -> List<Passage> {
  claim every place in found { is_listed(place, result) }
  claim every passage in result { is_made_of(passage, found) }

  var passages = List<Passage>()
  for at, trouble in Trouble.all {
    places = found.filter(each => each.trouble == trouble).sorted_by(each => each.first)
    for done, next in places {
      invariant every place in found { Int(place.trouble) >= at or is_listed(place, passages) }
      invariant every place in places[..done] { is_listed(place, passages) }
      invariant if passages.last() is some(open) {
        Int(open.trouble) < at
          or (done > 0 and open.trouble == trouble and open.first <= places[done - 1].first)
      }

      invariant every passage in passages { is_made_of(passage, found) }

      join(edit passages, next)
    }
  }

  passages.sorted_by(each => each.first)
}

// Adds `next` to the last passage, or else begins a new one.
fn join(edit passages: List<Passage>, next: Passage) {
  proved require if passages.last() is some(open) {
    open.trouble != next.trouble or open.first <= next.first
  }

  claim passages.last() is some(open) and open.trouble == next.trouble and open.first <= next.first
  claim every place: Passage {
    if place == next or is_listed(place, old passages) { is_listed(place, passages) }
  }

  claim every passage in passages { is_made_of(passage, old passages + [next]) }

  if edit passages.last() is some(open)
      and open.trouble == next.trouble
      and next.first <= open.last {
    open.last = max(open.last, next.last)
  } else {
    passages.push(next)
  }
}
