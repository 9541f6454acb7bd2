// Why the places that passages.stet finds among the grips are the awkward ones among the notes.

part of steelpan

spec fn Fit.played(self) -> Performance {
  Performance {
    written: @written,
    notes: @notes,
    phrase_starts: @marks,
    pans: @pans,
    player: @player,
  }
}

// Says whether the first `count` steps are just those that have started by `time`.
spec fn Fit.has_reached(self, count: Int, time: Int) -> Bool {
  0 <= count <= @steps.size and every at, step in @steps { (at < count) == (step.start <= time) }
}

// Returns where the hands are as step `at` starts.
spec fn Fit.stance(self, at: Int) -> Hands {
  grip = @chosen.get(at) else return Hands {}
  hands_after(@chosen, at).striking(grip)
}

// Says whether the touch has the place and the times of note `i`.
spec fn Fit.is_touch_of(self, i: Int, touch: Touch?) -> Bool {
  note = @notes.get(i) else return false
  spot = spot_of(note, @pans) else return false
  touch is some(last)
    and is_at(spot, last)
    and last.time == note.start
    and last.release() == release_of(note, @player)
    and if last.roll is some(roll) { @is_voice_of(i, roll.voice) }
}

spec fn Fit.is_voice_of(self, i: Int, voice: Voice) -> Bool {
  written = @written.get(i) else return false
  note = @notes.get(i) else return false
  voice.played == note.pitch and voice.written == written.pitch + @key_change
}

spec fn is_at(spot: Spot, touch: Touch) -> Bool { touch.x == spot.x and touch.y == spot.y }

// reach.stet divides by the hand's speed and rounds up, where awkward.stet multiplies.
proof fn lateness_is_measured(
  hands: Hands,
  last: Touch,
  from: Spot,
  strike: Strike,
  player: Player,
) {
  require hands.last(strike.hand) == last, is_at(from, last), last.release() <= strike.start

  spec aside = hands.way_made(strike.hand, player)
  claim (hands.reach_for(strike, player).lateness() > 0) == is_too_far(
    aside.abs() + millimeters_from(from, aside, strike.place.spot),
    Int(strike.start) - last.release() - player.strike_time,
    player,
  )
}

proof fn joining_is_measured(hands: Hands, last: Touch, from: Spot, roll: Strike, player: Player) {
  require hands.last(roll.hand.other()) == last, is_at(from, last), last.release() <= roll.release()
  claim (hands.reach_to_join(roll, player).lateness() > 0) == is_too_far(
    millimeters(from, roll.place.spot),
    roll.release() - last.release() - player.strike_time,
    player,
  )
}

proof fn stance_is_measured(
  left: Touch,
  left_spot: Spot,
  right: Touch,
  right_spot: Spot,
  player: Player,
) {
  require is_at(left_spot, left), is_at(right_spot, right)

  spec hands = Hands { left, right }
  spec time = max(0, max(Int(left.time) - right.release(), Int(right.time) - left.release()))
  claim (hands.crossing(player) > 0)
    == is_too_far(crossed_by(left_spot, right_spot, player), time, player)
  claim (hands.stretch(player) > 0)
    == is_too_far(stretched_by(left_spot, right_spot, player), time, player)
}

proof fn hand_rests_on_its_latest(fit: Fit, i: Int, hand: Hand, count: Int, time: Int) {
  require fit.is_sound(), fit.has_reached(count, time), fit.played().is_latest(i, hand, time)
  claim fit.is_touch_of(i, hands_after(fit.chosen, count).last(hand))
  decreases count

  note_is_played(fit, i)
  grip = fit.chosen[count - 1]
  if fit.step_of(fit.notes[i]) < count - 1 {
    hand_rests_on_its_latest(fit, i, hand, count - 1, grip.low.start - 1)
  }
}

proof fn hand_is_on_its_note(fit: Fit, i: Int, hand: Hand, at: Int) {
  require fit.is_sound(), 0 <= at < fit.steps.size, fit.played().is_on(i, hand, fit.steps[at].start)
  claim fit.is_touch_of(i, fit.stance(at).last(hand)) and fit.notes[i].start <= fit.steps[at].start

  grip = fit.chosen[at]
  if grip.low.hand != hand and grip.high.hand != hand {
    hand_rests_on_its_latest(fit, i, hand, at, grip.low.start - 1)
  }
}

// The hand that last played `a` makes way for the other's latest note, and for no other.
proof fn way_is_judged(fit: Fit, a: Size, other: Int, at: Int, strike: Strike) {
  require fit.is_sound(), 0 <= at < fit.chosen.size
  require strike == fit.chosen[at].low or strike == fit.chosen[at].high
  require fit.played().is_latest(a, strike.hand, strike.start - 1)

  spec is_latest = fit.played().is_latest(other, strike.hand.other(), strike.start - 1)
  claim fit.played().way_made(a, other, fit.notes[strike.note])
    == if is_latest {
      hands_after(fit.chosen, at).way_made(strike.hand, fit.player)
    } else {
      0
    }

  hand_rests_on_its_latest(fit, a, strike.hand, at, strike.start - 1)
  if is_latest {
    hand_rests_on_its_latest(fit, other, strike.hand.other(), at, strike.start - 1)
  }
}

// Note `a` is the last that the strike's hand played before step `at`.
proof fn reach_is_judged(fit: Fit, a: Size, at: Int, strike: Strike) {
  require fit.is_sound(), 0 <= at < fit.chosen.size
  require strike == fit.chosen[at].low or strike == fit.chosen[at].high
  require fit.played().is_latest(a, strike.hand, strike.start - 1)

  spec hands = hands_after(fit.chosen, at)
  claim hands.last(strike.hand)?.time == fit.notes[a].start
  claim (hands.reach_for(strike, fit.player).lateness() > 0)
    == fit.played().strikes_late(a, strike.note)

  hand_rests_on_its_latest(fit, a, strike.hand, at, strike.start - 1)
  note = fit.notes[strike.note]
  aside = hands.way_made(strike.hand, fit.player)
  prove every other in 0..fit.notes.size {
    fit.played().way_made(a, other, note) == 0 or fit.played().way_made(a, other, note) == aside
  } by {
    way_is_judged(fit, a, other, at, strike)
  }

  if aside != 0 {
    placed_hand_has_a_latest(fit, strike.hand.other(), at, strike.start - 1)
    way_is_judged(fit, a, fit.latest_of(strike.hand.other(), at), at, strike)
  }

  prove fit.played().strikes_late(a, strike.note)
    == fit.played().is_out_of_reach(a, aside, note, note.start)
  prove spot_of(fit.notes[strike.note], fit.pans) == strike.place.spot
  if spot_of(fit.notes[a], fit.pans) is some(from) and hands.last(strike.hand) is some(last) {
    lateness_is_measured(hands, last, from, strike, fit.player)
  }
}

// Note `a` is the one that the other hand is on as the roll starts.
proof fn joining_is_judged(fit: Fit, a: Size, at: Int, roll: Strike) {
  require fit.is_sound(), 0 <= at < fit.chosen.size, fit.chosen[at].shared_roll() == roll
  require fit.played().is_on(a, roll.hand.other(), roll.start)

  spec hands = fit.stance(at)
  claim hands.last(roll.hand.other())?.time == fit.notes[a].start
  claim (hands.reach_to_join(roll, fit.player).lateness() > 0)
    == fit.played().joins_in_late(a, roll.note)

  hand_is_on_its_note(fit, a, roll.hand.other(), at)
  prove spot_of(fit.notes[roll.note], fit.pans) == roll.place.spot
  if spot_of(fit.notes[a], fit.pans) is some(from) and hands.last(roll.hand.other()) is some(last) {
    joining_is_measured(hands, last, from, roll, fit.player)
  }
}

// Note `a` is the one that the other hand is on as the strike is made.
proof fn stance_is_judged(fit: Fit, a: Size, at: Int, strike: Strike) {
  require fit.is_sound(), 0 <= at < fit.chosen.size
  require strike == fit.chosen[at].low or strike == fit.chosen[at].high
  require fit.played().is_on(a, strike.hand.other(), strike.start)

  spec hands = fit.stance(at)
  claim hands.left is some(left)
    and hands.right is some(right)
    and min(left.time, right.time) == fit.notes[a].start
  claim (hands.crossing(fit.player) > 0) == fit.played().is_awkward(:crossed_hands, a, strike.note)
  claim (hands.stretch(fit.player) > 0) == fit.played().is_awkward(:wide_stretch, a, strike.note)

  hand_is_on_its_note(fit, a, strike.hand.other(), at)
  prove fit.is_touch_of(strike.note, hands.last(strike.hand))
  prove spot_of(fit.notes[strike.note], fit.pans) == strike.place.spot
  if spot_of(fit.notes[a], fit.pans) is some(from)
      and hands.left is some(left)
      and hands.right is some(right) {
    if strike.hand == :right {
      stance_is_measured(left, from, right, strike.place.spot, fit.player)
    } else {
      stance_is_measured(left, strike.place.spot, right, from, fit.player)
    }
  }
}

// Note `a` is a roll that's still held at a later step, which leaves that step only the other hand.
proof fn held_roll_is_judged(fit: Fit, a: Size, at: Int) {
  require fit.is_sound(), a < fit.notes.size, 0 <= at < fit.chosen.size
  require fit.notes[a].start < fit.steps[at].start < release_of(fit.notes[a], fit.player)

  spec strike = fit.chosen[at].low
  claim fit.chosen[at].high == strike
  claim fit.is_touch_of(a, hands_after(fit.chosen, at).last(strike.hand.other()))
  claim hands_after(fit.chosen, at).crosses_roll(fit.chosen[at])
    == fit.played().is_awkward(:crossed_voices, a, strike.note)

  rolls_are_not_interrupted(fit)
  hand_rests_on_its_latest(fit, a, strike.hand.other(), at, strike.start - 1)
}

// Each awkward place is found, at the step of its later note.
proof fn changed_shape_is_found(fit: Fit, a: Size, b: Size) {
  require fit.is_sound(), fit.played().is_awkward(:changed_shape, a, b)
  claim fit.finds(:changed_shape, a, b)
}

proof fn leap_is_found(fit: Fit, a: Size, b: Size) {
  require fit.is_sound(), fit.played().is_awkward(:leap_at_join, a, b)
  claim fit.finds(:leap_at_join, a, b)
}

spec fn Fit.finds(self, trouble: Trouble, a: Size, b: Size) -> Bool {
  if a >= @notes.size or b >= @notes.size { return false }
  place = Passage { trouble, first: @notes[a].start, last: @notes[b].start }
  is_found_at(@step_of(@notes[b]), place, @steps, @chosen, @player)
}

proof fn awkward_place_is_found(fit: Fit, trouble: Trouble, a: Size, b: Size) {
  require fit.is_sound(), fit.played().is_awkward(trouble, a, b)
  claim fit.finds(trouble, a, b)

  note_is_played(fit, b)
  at = fit.step_of(fit.notes[b])
  grip = fit.chosen[at]
  strike = if grip.low.note == b { grip.low } else { grip.high }
  match trouble {
    :changed_shape => changed_shape_is_found(fit, a, b)
    :leap_at_join => leap_is_found(fit, a, b)
    :fast_reach if fit.played().strikes_late(a, b) => reach_is_judged(fit, a, at, strike)
    :fast_reach => joining_is_judged(fit, a, at, strike)
    :crossed_hands | :wide_stretch => stance_is_judged(fit, a, at, strike)
    :one_handed_roll | :crossed_voices => held_roll_is_judged(fit, a, at)
  }
}

proof fn awkward_places_are_listed(fit: Fit, passages: [Passage]) {
  require fit.is_sound()
  require every at in 0..fit.chosen.size {
    every place: Passage {
      if is_found_at(at, place, fit.steps, fit.chosen, fit.player) { is_listed(place, passages) }
    }
  }

  claim fit.played().is_covered_by(passages)

  prove every trouble: Trouble {
    every a, first in fit.notes {
      every b, last in fit.notes {
        if fit.played().is_awkward(trouble, a, b) {
          is_listed(Passage { trouble, first: first.start, last: last.start }, passages)
        }
      }
    }
  } by {
    awkward_place_is_found(fit, trouble, a, b)
  }
}

// Returns the index of the last note that `hand` plays in the first `count` steps.
spec fn Fit.latest_of(self, hand: Hand, count: Int) -> Int {
  if not 0 < count <= @chosen.size { return 0 }
  grip = @chosen[count - 1]
  if grip.shared_roll() is some(roll) { return roll.note }
  if grip.low.hand == hand { return grip.low.note }
  if grip.high.hand == hand { grip.high.note } else { @latest_of(hand, count - 1) }
}

proof fn placed_hand_has_a_latest(fit: Fit, hand: Hand, count: Int, time: Int) {
  require fit.is_sound(), fit.has_reached(count, time)
  require hands_after(fit.chosen, count).last(hand) is not none
  claim fit.played().is_latest(fit.latest_of(hand, count), hand, time)
  decreases count

  grip = fit.chosen[count - 1]
  if grip.low.hand != hand and grip.high.hand != hand and grip.shared_roll() is none {
    placed_hand_has_a_latest(fit, hand, count - 1, grip.low.start - 1)
  }
}

// Returns the index of the note that `hand` is on as step `at` starts.
spec fn Fit.note_under(self, hand: Hand, at: Int) -> Int {
  grip = @chosen.get(at) else return 0
  if grip.low.hand == hand { return grip.low.note }
  if grip.high.hand == hand { grip.high.note } else { @latest_of(hand, at) }
}

proof fn placed_hand_is_on_a_note(fit: Fit, hand: Hand, at: Int) {
  require fit.is_sound(), 0 <= at < fit.chosen.size, fit.stance(at).last(hand) is not none
  claim fit.played().is_on(fit.note_under(hand, at), hand, fit.steps[at].start)

  grip = fit.chosen[at]
  if grip.low.hand != hand and grip.high.hand != hand {
    placed_hand_has_a_latest(fit, hand, at, grip.low.start - 1)
  }
}

spec fn Fit.is_awkward_place(self, place: Passage) -> Bool {
  any a, first in @notes {
    any b, last in @notes {
      @played().is_awkward(place.trouble, a, b)
        and first.start == place.first
        and last.start == place.last
    }
  }
}

// In the other direction, each place that's found is between two notes that have that trouble.
proof fn found_shape_is_awkward(fit: Fit, at: Int, place: Passage) {
  require fit.is_sound(),
    is_found_at(at, place, fit.steps, fit.chosen, fit.player),
    place.trouble == :changed_shape
  claim fit.is_awkward_place(place)

  // Between two chords, it's the top line or the bottom line that has changed.
  if place.first != place.last {
    (before, grip) = (fit.chosen[at - 1], fit.chosen[at])
    prove fit.played().is_awkward(:changed_shape, before.low.note, grip.low.note)
      or fit.played().is_awkward(:changed_shape, before.high.note, grip.high.note)
  }
}

proof fn found_leap_is_awkward(fit: Fit, at: Int, place: Passage) {
  require fit.is_sound(),
    is_found_at(at, place, fit.steps, fit.chosen, fit.player),
    place.trouble == :leap_at_join
  claim fit.is_awkward_place(place)
}

proof fn found_reach_is_awkward(fit: Fit, at: Int, place: Passage) {
  require fit.is_sound(),
    is_found_at(at, place, fit.steps, fit.chosen, fit.player),
    place.trouble == :fast_reach
  claim fit.is_awkward_place(place)

  grip = fit.chosen[at]
  if grip.shared_roll() is some(roll)
      and joins_late_from(place.first, fit.stance(at), grip, fit.player) {
    placed_hand_is_on_a_note(fit, roll.hand.other(), at)
    joining_is_judged(fit, fit.note_under(roll.hand.other(), at), at, roll)
  } else {
    is_low = is_late_from(place.first, hands_after(fit.chosen, at), grip.low, fit.player)
    strike = if is_low { grip.low } else { grip.high }
    placed_hand_has_a_latest(fit, strike.hand, at, strike.start - 1)
    reach_is_judged(fit, fit.latest_of(strike.hand, at), at, strike)
  }
}

proof fn found_stance_is_awkward(fit: Fit, at: Int, place: Passage) {
  require fit.is_sound(),
    is_found_at(at, place, fit.steps, fit.chosen, fit.player),
    place.trouble is :crossed_hands | :wide_stretch
  claim fit.is_awkward_place(place)

  strike = fit.chosen[at].low
  placed_hand_is_on_a_note(fit, strike.hand.other(), at)
  stance_is_judged(fit, fit.note_under(strike.hand.other(), at), at, strike)
}

proof fn found_roll_is_awkward(fit: Fit, at: Int, place: Passage) {
  require fit.is_sound(),
    is_found_at(at, place, fit.steps, fit.chosen, fit.player),
    place.trouble is :one_handed_roll | :crossed_voices
  claim fit.is_awkward_place(place)

  strike = fit.chosen[at].low
  a = fit.latest_of(strike.hand.other(), at)
  placed_hand_has_a_latest(fit, strike.hand.other(), at, strike.start - 1)
  hand_rests_on_its_latest(fit, a, strike.hand.other(), at, strike.start - 1)
}

proof fn found_places_are_awkward(fit: Fit) {
  require fit.is_sound()
  claim every at in 0..fit.chosen.size {
    every place: Passage {
      if is_found_at(at, place, fit.steps, fit.chosen, fit.player) { fit.is_awkward_place(place) }
    }
  } by {
    match place.trouble {
      :changed_shape => found_shape_is_awkward(fit, at, place)
      :leap_at_join => found_leap_is_awkward(fit, at, place)
      :fast_reach => found_reach_is_awkward(fit, at, place)
      :crossed_hands | :wide_stretch => found_stance_is_awkward(fit, at, place)
      :one_handed_roll | :crossed_voices => found_roll_is_awkward(fit, at, place)
    }
  }
}
