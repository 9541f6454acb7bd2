// Says what's awkward in a fitted part, for fit_part's claims. Like rules.stet, it looks only at
// what the caller can see, and uses none of the code that it judges.

import ./rules { has_both_hands, in_one_phrase, is_roll, release_of }
import ./score { Hand, Millis, Note, Pan, Passage, Player, Spot, Trouble }

// A part as it was written, and as it's now played. Notes are named by their indexes.
pub spec data Performance {
  written: List<Note>,
  notes: List<Note>,
  phrase_starts: List<Millis>,
  pans: List<Pan>,
  player: Player,
}

// Says whether every awkward place lies within a passage that has its trouble.
pub spec fn Performance.is_covered_by(self, passages: [Passage]) -> Bool {
  every trouble: Trouble {
    every a, first in @notes {
      every b, last in @notes {
        if @is_awkward(trouble, a, b) {
          is_listed(Passage { trouble, first: first.start, last: last.start }, passages)
        }
      }
    }
  }
}

// Says whether `time` is within an awkward place that has this trouble.
pub spec fn Performance.is_awkward_at(self, trouble: Trouble, time: Int) -> Bool {
  any a, first in @notes {
    any b, last in @notes {
      @is_awkward(trouble, a, b) and first.start <= time <= last.start
    }
  }
}

// Says whether there's this trouble between note `a` and note `b`, which starts no earlier.
pub spec fn Performance.is_awkward(self, trouble: Trouble, a: Int, b: Int) -> Bool {
  if not (0 <= a < @notes.size and 0 <= b < @notes.size and @written.size == @notes.size) {
    return false
  }

  match trouble {
    :changed_shape => @notes[a].pitch - @written[a].pitch != @notes[b].pitch - @written[b].pitch
      and is_interval(a, b, @written, @phrase_starts)
    :fast_reach => @strikes_late(a, b) or @joins_in_late(a, b)
    :crossed_hands => @spots_of_hands(a, b) is some((left, right))
      and @is_late_to_move(a, b, crossed_by(left, right, @player))
    :wide_stretch => @spots_of_hands(a, b) is some((left, right))
      and @is_late_to_move(a, b, stretched_by(left, right, @player))
    :leap_at_join => width(@notes[a], @notes[b]) > width(@written[a], @written[b])
      and is_across_join(a, b, @written, @phrase_starts, @player)
    :one_handed_roll =>
      starts_during(@notes[b], @notes[a], @player) and not is_roll(@notes[b], @player)
    :crossed_voices => starts_during(@notes[b], @notes[a], @player)
      and ((@written[b].pitch > @written[a].pitch and not @notes[b].pitch > @notes[a].pitch)
        or (@written[b].pitch < @written[a].pitch and not @notes[b].pitch < @notes[a].pitch))
  }
}

// Says whether `note` starts later than `roll`, and while that's held.
spec fn starts_during(note: Note, roll: Note, player: Player) -> Bool {
  roll.start < note.start < release_of(roll, player)
}

// Returns the spots of the left hand and the right as one strikes `b`, if the other is on `a` then.
spec fn Performance.spots_of_hands(self, a: Int, b: Int) -> (Spot, Spot)? {
  note = try @notes.get(b)
  hand = try note.stroke?.hand
  from = try spot_of(try @notes.get(a), @pans)
  to = try spot_of(note, @pans)
  if not @is_on(a, opposite(hand), note.start) { return none }
  if hand == :right { (from, to) } else { (to, from) }
}

// Says whether a hand that leaves `a` at its release can't go so far by the start of `b`.
spec fn Performance.is_late_to_move(self, a: Int, b: Int, distance: Int) -> Bool {
  last = @notes.get(a) else return false
  next = @notes.get(b) else return false
  is_too_far(distance, max(0, next.start - release_of(last, @player)), @player)
}

// Says whether the hand that strikes `b` comes from `a`, and can't be there by the start.
pub spec fn Performance.strikes_late(self, a: Int, b: Int) -> Bool {
  note = @notes.get(b) else return false
  hand = note.stroke?.hand else return false
  @is_latest(a, hand, note.start - 1)
    and if every other in 0..@notes.size { @way_made(a, other, note) == 0 } {
      @is_out_of_reach(a, 0, note, note.start)
    } else {
      any other in 0..@notes.size {
        aside = @way_made(a, other, note)
        aside != 0 and @is_out_of_reach(a, aside, note, note.start)
      }
    }
}

// Returns how far to the right a hand goes to make way for `other`, between leaving `a` and
// striking `next`. That's negative for the left hand, and 0 if `other` doesn't move it.
pub spec fn Performance.way_made(self, a: Int, other: Int, next: Note) -> Int {
  hand = next.stroke?.hand else return 0
  last = @notes.get(a) else return 0
  passing = @notes.get(other) else return 0
  from = spot_of(last, @pans) else return 0
  past = spot_of(passing, @pans) else return 0
  if passing.start <= release_of(last, @player)
      or not @is_latest(other, opposite(hand), next.start - 1) {
    return 0
  }

  if hand == :left {
    -max(0, crossed_by(from, past, @player))
  } else {
    max(0, crossed_by(past, from, @player))
  }
}

// Says whether a hand comes from `a` to join in `b`, and can't be there by the release.
pub spec fn Performance.joins_in_late(self, a: Int, b: Int) -> Bool {
  roll = @notes.get(b) else return false
  hand = roll.stroke?.hand else return false
  has_both_hands(@notes, b, @player)
    and @is_on(a, opposite(hand), roll.start)
    and @is_out_of_reach(a, 0, roll, release_of(roll, @player))
}

// Says whether a hand that leaves `a` at its release, and first goes `aside` millimeters to the
// right, can't strike `next` by `time`.
pub spec fn Performance.is_out_of_reach(self, a: Int, aside: Int, next: Note, time: Int) -> Bool {
  last = @notes.get(a) else return false
  from = spot_of(last, @pans) else return false
  to = spot_of(next, @pans) else return false
  allowed = time - release_of(last, @player) - @player.strike_time
  is_too_far(aside.abs() + millimeters_from(from, aside, to), allowed, @player)
}

// Says whether one of the passages has this place's trouble, and covers all of it.
pub spec fn is_listed(place: Passage, passages: [Passage]) -> Bool {
  any passage in passages {
    passage.trouble == place.trouble and passage.first <= place.first and place.last <= passage.last
  }
}

// Says whether two notes are one chord, or are neighbors in a phrase's top line or its bottom line.
spec fn is_interval(a: Int, b: Int, notes: [Note], phrase_starts: [Millis]) -> Bool {
  from = notes.get(a)?.start else return false
  to = notes.get(b)?.start else return false
  if from >= to { return from == to }
  in_one_phrase(from, to, phrase_starts) and are_neighbors(a, b, notes)
}

// Says whether two notes are neighbors in different phrases, and `b` starts at most 1,000 ms after
// the latest release in the chord of `a`.
spec fn is_across_join(
  a: Int,
  b: Int,
  notes: [Note],
  phrase_starts: [Millis],
  player: Player,
) -> Bool {
  from = notes.get(a)?.start else return false
  to = notes.get(b)?.start else return false
  not in_one_phrase(from, to, phrase_starts)
    and are_neighbors(a, b, notes)
    and any note in notes { note.start == from and to - release_of(note, player) <= 1000 }
}

// Returns the semitones between two notes, up or down.
spec fn width(a: Note, b: Note) -> Int { (Int(a.pitch) - Int(b.pitch)).abs() }

// Says whether `b` comes next after `a` in the top line or the bottom line.
spec fn are_neighbors(a: Int, b: Int, notes: [Note]) -> Bool {
  from = notes.get(a)?.start else return false
  to = notes.get(b)?.start else return false
  from < to
    and every note in notes { not from < note.start < to }
    and ((is_top(a, notes) and is_top(b, notes)) or (is_bottom(a, notes) and is_bottom(b, notes)))
}

spec fn is_top(note: Int, notes: [Note]) -> Bool {
  every other in 0..notes.size { not is_under(note, other, notes) }
}

spec fn is_bottom(note: Int, notes: [Note]) -> Bool {
  every other in 0..notes.size { not is_under(other, note, notes) }
}

// Says whether `a` is below `b` in one chord. In a unison, the earlier in the list is below.
spec fn is_under(a: Int, b: Int, notes: [Note]) -> Bool {
  0 <= a < notes.size
    and 0 <= b < notes.size
    and notes[a].start == notes[b].start
    and (notes[a].pitch, a) < (notes[b].pitch, b)
}

spec fn opposite(hand: Hand) -> Hand {
  if hand == :left { :right } else { :left }
}

// Says whether `hand` strikes the note or joins in it.
spec fn Performance.plays(self, note: Int, hand: Hand) -> Bool {
  0 <= note < @notes.size
    and (@notes[note].stroke?.hand == hand or has_both_hands(@notes, note, @player))
}

// Says whether the note is the last that `hand` plays, of those that start by `time`. Within a
// chord, a hand strikes before it joins in.
pub spec fn Performance.is_latest(self, note: Int, hand: Hand, time: Int) -> Bool {
  @plays(note, hand) and @notes[note].start <= time and every i, other in @notes {
    if i != note and other.start <= time and @plays(i, hand) {
      other.start < @notes[note].start
        or (other.start == @notes[note].start and has_both_hands(@notes, note, @player))
    }
  }
}

// Says whether `hand` is on the note as the chord at `time` starts, before any hand joins in.
pub spec fn Performance.is_on(self, note: Int, hand: Hand, time: Int) -> Bool {
  if every other in @notes { other.start != time or other.stroke?.hand != hand } {
    return @is_latest(note, hand, time - 1)
  }

  0 <= note < @notes.size and @notes[note].start == time and @notes[note].stroke?.hand == hand
}

pub spec fn spot_of(note: Note, pans: [Pan]) -> Spot? {
  stroke = try note.stroke
  pan = try pans.get(stroke.pan)
  pan.spots.get(stroke.spot)
}

// Returns how many millimeters further the hands are crossed than the player likes.
pub spec fn crossed_by(left: Spot, right: Spot, player: Player) -> Int {
  Int(left.x) - Int(right.x) - player.max_crossing
}

// Returns how many millimeters further apart the hands are than the player likes.
pub spec fn stretched_by(left: Spot, right: Spot, player: Player) -> Int {
  millimeters(left, right) - player.max_span
}

// Returns the straight distance between two spots, rounded down.
pub spec fn millimeters(a: Spot, b: Spot) -> Int { millimeters_from(a, 0, b) }

// Returns the straight distance to `b`, rounded down, from `aside` millimeters to the right of `a`.
pub spec fn millimeters_from(a: Spot, aside: Int, b: Spot) -> Int {
  across = Int(a.x) + aside - Int(b.x)
  ahead = Int(a.y) - Int(b.y)
  (across * across + ahead * ahead).isqrt()
}

// Says whether the player's hand can't go so far in that time.
pub spec fn is_too_far(distance: Int, milliseconds: Int, player: Player) -> Bool {
  1000 * distance > milliseconds * player.hand_speed
}
