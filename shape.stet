// Measures how much moving notes by different octaves harms a phrase's shape.

import ./grips { Grip, Strike }
import ./score { octave }

// Both of these are in semitones, since they're added to the size of an interval.
const change_cost = 12
const turn_cost = 12

// Returns the harm to the interval between a chord's own two notes.
pub fn harm_within(grip: Grip) -> Int { harm(grip.low, grip.high) }

// Returns the harm to the top line and the bottom line, from one chord of a phrase to the next.
pub fn harm_between(before: Grip, after: Grip) -> Int {
  top = harm(before.high, after.high)
  if before.is_single() and after.is_single() { return top }
  top + harm(before.low, after.low)
}

// An interval is unharmed if both notes move alike. Otherwise it's worse if it no longer goes the
// same way, and the wider it ends up. So a phrase that has to break does so where it already leaps.
fn harm(from: Strike, to: Strike) -> Int {
  if from.octaves == to.octaves { return 0 }
  played = to.pitch() - from.pitch()
  written = played - octave * (to.octaves - from.octaves)
  change_cost + played.abs() + if played.sign() == written.sign() { 0 } else { turn_cost }
}
