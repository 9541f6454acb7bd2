// Why the places that passages.stet finds among the grips are the awkward ones among the notes.

part of steelpan

spec fn Fit.played_by(self, player: Player) -> Performance {
  Performance { written: @written, notes: @notes, phrase_starts: @marks, pans: @pans, player }
}

// Says whether the first `count` steps are just those that have started by `time`.
spec fn Fit.has_reached(self, count: Int, time: Int) -> Bool {
  0 <= count <= @steps.size and every at, step in @steps { (at < count) == (step.start <= time) }
}

// Says whether the note's hand is where and when it struck that note.
spec fn rests_on(hands: Hands, note: Note, pans: [Pan]) -> Bool {
  stroke = note.stroke else return false
  spot = spot_of(note, pans) else return false
  hands.last(stroke.hand) == touch(note.start, spot)
}

spec fn touch(time: Millis, spot: Spot) -> Touch { Touch { time, x: spot.x, y: spot.y } }

// reach.stet divides by the hand's speed and rounds up, where awkward.stet multiplies.
proof fn lateness_is_measured(
  hands: Hands,
  time: Millis,
  from: Spot,
  strike: Strike,
  player: Player,
) {
  require hands.last(strike.hand) == touch(time, from), time <= strike.start
  claim (hands.reach_for(strike, player).lateness() > 0) == is_too_far(
    millimeters(from, strike.place.spot),
    Int(strike.start) - time - player.strike_time,
    player,
  )
}

proof fn stance_is_measured(
  hands: Hands,
  left_time: Millis,
  left: Spot,
  right_time: Millis,
  right: Spot,
  player: Player,
) {
  require hands.left == touch(left_time, left), hands.right == touch(right_time, right)

  spec time = (Int(left_time) - right_time).abs()
  claim (hands.crossing(player) > 0)
    == is_too_far(excess_of(:crossed_hands, left, right, player), time, player)
  claim (hands.stretch(player) > 0)
    == is_too_far(excess_of(:wide_stretch, left, right, player), time, player)
}

proof fn hand_rests_on_its_latest(fit: Fit, i: Size, count: Int, time: Int) {
  require fit.is_sound(), i < fit.notes.size, fit.has_reached(count, time)
  require is_latest_of_its_hand(fit.notes[i], time, fit.notes)
  claim rests_on(hands_after(fit.chosen, count), fit.notes[i], fit.pans)
  decreases count

  grip = fit.chosen[count - 1]
  if fit.step_of(fit.notes[i]) < count - 1 {
    hand_rests_on_its_latest(fit, i, count - 1, grip.low.start - 1)
  }
}

// Note `a` is the last that the strike's hand played before step `at`.
proof fn reach_is_judged(fit: Fit, player: Player, a: Size, at: Int, strike: Strike) {
  require fit.is_sound(), a < fit.notes.size, 0 <= at < fit.chosen.size
  require strike == fit.chosen[at].low or strike == fit.chosen[at].high
  require fit.notes[a].stroke?.hand == strike.hand,
    is_latest_of_its_hand(fit.notes[a], strike.start - 1, fit.notes)

  spec hands = hands_after(fit.chosen, at)
  claim hands.last(strike.hand)?.time == fit.notes[a].start
  claim (hands.reach_for(strike, player).lateness() > 0)
    == fit.played_by(player).is_awkward(:fast_reach, a, strike.note)

  hand_rests_on_its_latest(fit, a, at, strike.start - 1)
  prove spot_of(fit.notes[strike.note], fit.pans) == strike.place.spot
  if spot_of(fit.notes[a], fit.pans) is some(from) {
    lateness_is_measured(hands, fit.notes[a].start, from, strike, player)
  }
}

// Note `b` is in step `at`, and note `a` is the last that the other hand has played by then.
proof fn stance_is_judged(fit: Fit, player: Player, a: Size, b: Size, at: Int) {
  require fit.is_sound(), a < fit.notes.size, b < fit.notes.size, 0 <= at < fit.steps.size
  require fit.notes[b].start == fit.steps[at].start,
    fit.notes[a].stroke?.hand != fit.notes[b].stroke?.hand
  require is_latest_of_its_hand(fit.notes[a], fit.notes[b].start, fit.notes)

  spec hands = hands_after(fit.chosen, at).after(fit.chosen[at])
  claim hands.left is some(left)
    and hands.right is some(right)
    and min(left.time, right.time) == fit.notes[a].start
  claim (hands.crossing(player) > 0) == fit.played_by(player).is_awkward(:crossed_hands, a, b)
  claim (hands.stretch(player) > 0) == fit.played_by(player).is_awkward(:wide_stretch, a, b)

  (first, last) = (fit.notes[a], fit.notes[b])
  hand_rests_on_its_latest(fit, a, at + 1, last.start)
  hand_rests_on_its_latest(fit, b, at + 1, last.start)
  if spot_of(first, fit.pans) is some(from) and spot_of(last, fit.pans) is some(to) {
    if first.stroke?.hand == :left {
      stance_is_measured(hands, first.start, from, last.start, to, player)
    } else {
      stance_is_measured(hands, last.start, to, first.start, from, player)
    }
  }
}

// Each awkward place is found, at the step of its later note.
proof fn changed_shape_is_found(fit: Fit, player: Player, a: Size, b: Size) {
  require fit.is_sound(), fit.played_by(player).is_awkward(:changed_shape, a, b)
  claim fit.finds(:changed_shape, a, b, player)
}

proof fn leap_is_found(fit: Fit, player: Player, a: Size, b: Size) {
  require fit.is_sound(), fit.played_by(player).is_awkward(:leap_at_join, a, b)
  claim fit.finds(:leap_at_join, a, b, player)
}

spec fn Fit.finds(self, trouble: Trouble, a: Size, b: Size, player: Player) -> Bool {
  if a >= @notes.size or b >= @notes.size { return false }
  place = Passage { trouble, first: @notes[a].start, last: @notes[b].start }
  is_found_at(@step_of(@notes[b]), place, @steps, @chosen, player)
}

proof fn awkward_place_is_found(fit: Fit, player: Player, trouble: Trouble, a: Size, b: Size) {
  require fit.is_sound(), fit.played_by(player).is_awkward(trouble, a, b)
  claim fit.finds(trouble, a, b, player)

  note_is_played(fit, b)
  at = fit.step_of(fit.notes[b])
  grip = fit.chosen[at]
  match trouble {
    :changed_shape => changed_shape_is_found(fit, player, a, b)
    :leap_at_join => leap_is_found(fit, player, a, b)
    :fast_reach =>
      reach_is_judged(fit, player, a, at, if grip.low.note == b { grip.low } else { grip.high })
    :crossed_hands | :wide_stretch | :one_handed_roll => stance_is_judged(fit, player, a, b, at)
  }
}

proof fn awkward_places_are_listed(fit: Fit, player: Player, passages: [Passage]) {
  require fit.is_sound()
  require every at in 0..fit.chosen.size {
    every place: Passage {
      if is_found_at(at, place, fit.steps, fit.chosen, player) { is_listed(place, passages) }
    }
  }

  claim fit.played_by(player).is_covered_by(passages)

  prove every trouble: Trouble {
    every a, first in fit.notes {
      every b, last in fit.notes {
        if fit.played_by(player).is_awkward(trouble, a, b) {
          is_listed(Passage { trouble, first: first.start, last: last.start }, passages)
        }
      }
    }
  } by {
    awkward_place_is_found(fit, player, trouble, a, b)
  }
}

// Returns the index of the last note that `hand` has struck by `time`.
spec fn Fit.latest_of(self, hand: Hand, time: Int) -> Int {
  @notes.find_where(note => note.stroke?.hand == hand and is_latest_of_its_hand(note, time, @notes))
    else 0
}

proof fn placed_hand_has_a_latest(fit: Fit, hand: Hand, count: Int, time: Int) {
  require fit.is_sound(), fit.has_reached(count, time)
  require hands_after(fit.chosen, count).last(hand) is not none
  claim any note in fit.notes {
    note.stroke?.hand == hand and is_latest_of_its_hand(note, time, fit.notes)
  }

  decreases count

  grip = fit.chosen[count - 1]
  if grip.low.hand != hand and grip.high.hand != hand {
    placed_hand_has_a_latest(fit, hand, count - 1, grip.low.start - 1)
  }
}

spec fn Fit.is_awkward_place(self, place: Passage, player: Player) -> Bool {
  any a, first in @notes {
    any b, last in @notes {
      @played_by(player).is_awkward(place.trouble, a, b)
        and first.start == place.first
        and last.start == place.last
    }
  }
}

// In the other direction, each place that's found is between two notes that have that trouble.
proof fn found_shape_is_awkward(fit: Fit, player: Player, at: Int, place: Passage) {
  require fit.is_sound(),
    is_found_at(at, place, fit.steps, fit.chosen, player),
    place.trouble == :changed_shape
  claim fit.is_awkward_place(place, player)
}

proof fn found_leap_is_awkward(fit: Fit, player: Player, at: Int, place: Passage) {
  require fit.is_sound(),
    is_found_at(at, place, fit.steps, fit.chosen, player),
    place.trouble == :leap_at_join
  claim fit.is_awkward_place(place, player)
}

proof fn found_reach_is_awkward(fit: Fit, player: Player, at: Int, place: Passage) {
  require fit.is_sound(),
    is_found_at(at, place, fit.steps, fit.chosen, player),
    place.trouble == :fast_reach
  claim fit.is_awkward_place(place, player)

  grip = fit.chosen[at]
  strike = if is_late_from(place.first, hands_after(fit.chosen, at), grip.low, player) {
    grip.low
  } else {
    grip.high
  }

  placed_hand_has_a_latest(fit, strike.hand, at, strike.start - 1)
  a = fit.latest_of(strike.hand, strike.start - 1)
  reach_is_judged(fit, player, a, at, strike)
}

proof fn found_stance_is_awkward(fit: Fit, player: Player, at: Int, place: Passage) {
  require fit.is_sound(),
    is_found_at(at, place, fit.steps, fit.chosen, player),
    place.trouble is :crossed_hands | :wide_stretch
  claim fit.is_awkward_place(place, player)

  strike = fit.chosen[at].low
  other: Hand = if strike.hand == :left { :right } else { :left }
  placed_hand_has_a_latest(fit, other, at + 1, strike.start)
  a = fit.latest_of(other, strike.start)
  stance_is_judged(fit, player, a, strike.note, at)
}

proof fn found_places_are_awkward(fit: Fit, player: Player) {
  require fit.is_sound()
  claim every at in 0..fit.chosen.size {
    every place: Passage {
      if is_found_at(at, place, fit.steps, fit.chosen, player) {
        fit.is_awkward_place(place, player)
      }
    }
  } by {
    match place.trouble {
      :changed_shape => found_shape_is_awkward(fit, player, at, place)
      :leap_at_join => found_leap_is_awkward(fit, player, at, place)
      :fast_reach => found_reach_is_awkward(fit, player, at, place)
      :crossed_hands | :wide_stretch | :one_handed_roll =>
        found_stance_is_awkward(fit, player, at, place)
    }
  }
}
