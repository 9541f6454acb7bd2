// Measures how much moving notes by different octaves harms a phrase's shape, and finds the leaps
// that it makes between phrases, and the voices that it crosses.

import ./gaps { Gap }
import ./grips { Grip, Strike }
import ./score { Pitch, octave }

// Both of these are in semitones, since they're added to the size of an interval.
const change_cost = 12
const turn_cost = 12

// The harm to the shapes of phrases. A *run* is a piece of a phrase that has no pause, and no
// saving across pauses makes up for any harm in one.
pub data Harm { in_runs: Int = 0, across_pauses: Int = 0 }

Harm is Ordered

pub fn Harm.plus(self, other: Harm) -> Harm {
  Harm { in_runs: @in_runs + other.in_runs, across_pauses: @across_pauses + other.across_pauses }
}

// Returns the harm to the interval between a chord's own two notes.
pub fn harm_within(grip: Grip) -> Int { harm(grip.low, grip.high) }

// Returns the harm from one chord to the next. No shape reaches from one phrase into another.
pub inline fn harm_across(gap: Gap, before: Grip, after: Grip) -> Harm {
  match gap {
    :in_run => Harm { in_runs: harm_to_lines(before, after) }
    :pause => Harm { across_pauses: harm_to_lines(before, after) }
    :join | :silence => Harm {}
  }
}

// Returns the harm to the top line and the bottom line, which are one between two single notes.
fn harm_to_lines(before: Grip, after: Grip) -> Int {
  top = harm(before.high, after.high)
  if before.is_single() and after.is_single() { return top }
  top + harm(before.low, after.low)
}

// An interval is unharmed if both notes move alike. Otherwise it's worse if it no longer goes the
// same way, and the wider it ends up. So a run that has to break does so where it already leaps.
fn harm(from: Strike, to: Strike) -> Int {
  if from.octaves == to.octaves { return 0 }
  played = to.pitch() - from.pitch()
  written = written_interval(from, to)
  change_cost + played.abs() + if played.sign() == written.sign() { 0 } else { turn_cost }
}

// Says whether two neighboring chords are a join that has a leap.
pub fn is_leap(gap: Gap, before: Grip, after: Grip) -> Bool {
  gap == :join and (is_widened(before.high, after.high) or is_widened(before.low, after.low))
}

fn is_widened(from: Strike, to: Strike) -> Bool {
  (to.pitch() - from.pitch()).abs() > written_interval(from, to).abs()
}

fn written_interval(from: Strike, to: Strike) -> Int {
  to.pitch() - from.pitch() - octave * (to.octaves - from.octaves)
}

// A note's pitch as it was written, after the key change, and as it's played.
pub data Voice { written: i16, played: Pitch }

pub fn voice_of(strike: Strike) -> Voice {
  Voice { written: i16(strike.pitch() - octave * strike.octaves), played: strike.place.spot.pitch }
}

// Says whether the note was written above or below the other one, and isn't played so.
pub fn Voice.crosses(self, other: Voice) -> Bool {
  (@written > other.written and @played <= other.played)
    or (@written < other.written and @played >= other.played)
}
