// Lists the places where a fitted part is still awkward.

import ./awkward { is_listed }
import ./grips { Grip, Strike }
import ./reach { Hands }
import ./score { Millis, Passage, Player, Trouble }
import ./search { Step }
import ./shape { Harm, harm_across, harm_within, is_leap }

// Returns where the hands are after the first `count` grips.
pub spec fn hands_after(chosen: [Grip], count: Int) -> Hands {
  if 0 < count <= chosen.size {
    hands_after(chosen, count - 1).after(chosen[count - 1])
  } else {
    Hands {}
  }
}

// Says whether `place` is an awkward one that ends at step `at`.
pub spec fn is_found_at(
  at: Int,
  place: Passage,
  steps: [Step],
  chosen: [Grip],
  player: Player,
) -> Bool {
  if not (0 <= at < chosen.size
      and chosen.size == steps.size
      and place.last == chosen[at].low.start) {
    return false
  }

  (grip, hands) = (chosen[at], hands_after(chosen, at))
  stance = hands.striking(grip)
  is_from_last_chord = at > 0 and place.first == chosen[at - 1].low.start
  is_from_other_hand = stance.left is some(left)
    and stance.right is some(right)
    and place.first == min(left.time, right.time)
  is_from_roll = hands.held_roll(grip)?.time == place.first
  match place.trouble {
    :changed_shape => (place.first == place.last and harm_within(grip) > 0)
      or (is_from_last_chord and harm_across(steps[at].gap, chosen[at - 1], grip) != Harm {})
    :fast_reach => is_late_from(place.first, hands, grip.low, player)
      or (not grip.is_single() and is_late_from(place.first, hands, grip.high, player))
      or joins_late_from(place.first, stance, grip, player)
    :crossed_hands => is_from_other_hand and stance.crossing(player) > 0
    :wide_stretch => is_from_other_hand and stance.stretch(player) > 0
    :leap_at_join => is_from_last_chord and is_leap(steps[at].gap, chosen[at - 1], grip)
    :one_handed_roll => is_from_roll and grip.low.is_plain()
    :crossed_voices => is_from_roll and hands.crosses_roll(grip)
  }
}

pub spec fn is_late_from(time: Int, hands: Hands, strike: Strike, player: Player) -> Bool {
  hands.last(strike.hand) is some(from)
    and from.time == time
    and hands.reach_for(strike, player).lateness() > 0
}

pub spec fn joins_late_from(time: Int, stance: Hands, grip: Grip, player: Player) -> Bool {
  grip.shared_roll() is some(roll)
    and stance.last(roll.hand.other()) is some(from)
    and from.time == time
    and stance.reach_to_join(roll, player).lateness() > 0
}

spec fn has_moment(passage: Passage, trouble: Trouble, time: Int) -> Bool {
  passage.trouble == trouble and passage.first <= time <= passage.last
}

// Says whether each moment of the passage is in one of the places.
spec fn is_made_of(passage: Passage, places: [Passage]) -> Bool {
  every time: Millis {
    if passage.first <= time <= passage.last {
      any place in places { has_moment(place, passage.trouble, time) }
    }
  }
}

// Returns the awkward passages in order of time, when `chosen[i]` is played at `steps[i]`.
pub fn awkward_passages(steps: [Step], chosen: [Grip], player: Player) -> List<Passage> {
  require chosen.size == steps.size
  claim every at in 0..chosen.size {
    every place: Passage {
      if is_found_at(at, place, steps, chosen, player) { is_listed(place, result) }
    }
  }

  claim every passage in result {
    every time: Millis {
      if passage.first <= time <= passage.last {
        any at in 0..chosen.size {
          any place: Passage {
            is_found_at(at, place, steps, chosen, player)
              and has_moment(place, passage.trouble, time)
          }
        }
      }
    }
  }

  var found = List<Passage>(), hands = Hands {}
  for at, grip in chosen {
    // These are the exact hands. Unlike the search, this forgets no note after a rest.
    invariant hands == hands_after(chosen, at)
    invariant every done in 0..at {
      every place: Passage {
        if is_found_at(done, place, steps, chosen, player) { found.has(place) }
      }
    }

    invariant every place in found {
      any done in 0..at { is_found_at(done, place, steps, chosen, player) }
    }

    add_places_at(edit found, at, steps, chosen, hands, player)
    hands = hands.after(grip)
  }

  merged(found)
}

// Adds the awkward places that end at step `at`, which is played from `hands`.
fn add_places_at(
  edit found: List<Passage>,
  at: Size,
  steps: [Step],
  chosen: [Grip],
  hands: Hands,
  player: Player,
) {
  proved require at < chosen.size and chosen.size == steps.size and hands == hands_after(chosen, at)
  claim every place: Passage {
    found.has(place) == ((old found).has(place) or is_found_at(at, place, steps, chosen, player))
  }

  grip = chosen[at]
  add_interval_troubles(edit found, at, steps, chosen)
  add_fast_reaches(edit found, hands, grip, player)
  add_stance_troubles(edit found, hands, grip, player)
  add_roll_troubles(edit found, hands, grip)
}

fn add_interval_troubles(edit found: List<Passage>, at: Size, steps: [Step], chosen: [Grip]) {
  grip = chosen[at]
  last = grip.low.start
  if harm_within(grip) > 0 {
    found.push(Passage { trouble: :changed_shape, first: last, last })
  }

  if at == 0 { return }

  (gap, before) = (steps[at].gap, chosen[at - 1])
  first = before.low.start
  if harm_across(gap, before, grip) != Harm {} {
    found.push(Passage { trouble: :changed_shape, first, last })
  }

  if is_leap(gap, before, grip) { found.push(Passage { trouble: :leap_at_join, first, last }) }
}

fn add_fast_reaches(edit found: List<Passage>, hands: Hands, grip: Grip, player: Player) {
  last = grip.low.start
  for strike in [grip.low, grip.high] {
    if hands.last(strike.hand) is some(from) and hands.reach_for(strike, player).lateness() > 0 {
      found.push(Passage { trouble: :fast_reach, first: from.time, last })
    }

    if grip.is_single() { break }
  }

  roll = grip.shared_roll() else return
  stance = hands.striking(grip)
  if stance.last(roll.hand.other()) is some(from)
      and stance.reach_to_join(roll, player).lateness() > 0 {
    found.push(Passage { trouble: :fast_reach, first: from.time, last })
  }
}

// The *stance* is where the two hands are as the grip starts.
fn add_stance_troubles(edit found: List<Passage>, hands: Hands, grip: Grip, player: Player) {
  stance = hands.striking(grip)
  left = stance.left else return
  right = stance.right else return
  (first, last) = (min(left.time, right.time), grip.low.start)
  if stance.crossing(player) > 0 { found.push(Passage { trouble: :crossed_hands, first, last }) }
  if stance.stretch(player) > 0 { found.push(Passage { trouble: :wide_stretch, first, last }) }
}

// A held roll leaves only one hand for the grip, so `grip.low` is its only note.
fn add_roll_troubles(edit found: List<Passage>, hands: Hands, grip: Grip) {
  roll = hands.held_roll(grip) else return
  (first, last) = (roll.time, grip.low.start)
  if grip.low.is_plain() {
    found.push(Passage { trouble: :one_handed_roll, first, last })
  }

  if hands.crosses_roll(grip) {
    found.push(Passage { trouble: :crossed_voices, first, last })
  }
}

// Merges the places that have the same trouble and share a note.
fn merged(found: [Passage]) -> List<Passage> {
  claim every place in found { is_listed(place, result) }
  claim every passage in result { is_made_of(passage, found) }

  var passages = List<Passage>()
  for at, trouble in Trouble.all {
    places = found.filter(each => each.trouble == trouble).sorted_by(each => each.first)
    for done, next in places {
      invariant every place in found { Int(place.trouble) >= at or is_listed(place, passages) }
      invariant every place in places[..done] { is_listed(place, passages) }
      invariant if passages.last() is some(open) {
        Int(open.trouble) < at
          or (done > 0 and open.trouble == trouble and open.first <= places[done - 1].first)
      }

      invariant every passage in passages { is_made_of(passage, found) }

      merge_into(edit passages, next)
    }
  }

  passages.sorted_by(each => each.first)
}

// Adds `next` to the last passage, or else begins a new one.
fn merge_into(edit passages: List<Passage>, next: Passage) {
  proved require if passages.last() is some(open) {
    open.trouble != next.trouble or open.first <= next.first
  }

  claim passages.last() is some(open) and open.trouble == next.trouble and open.first <= next.first
  claim every place: Passage {
    if place == next or is_listed(place, old passages) { is_listed(place, passages) }
  }

  claim every passage in passages { is_made_of(passage, old passages + [next]) }

  if edit passages.last() is some(open)
      and open.trouble == next.trouble
      and next.first <= open.last {
    open.last = max(open.last, next.last)
  } else {
    passages.push(next)
  }
}
