// Measures how much moving notes by different octaves harms a phrase's shape, and finds the leaps
// that it makes between phrases.

import ./grips { Grip, Strike }
import ./score { octave }

// Both of these are in semitones, since they're added to the size of an interval.
const change_cost = 12
const turn_cost = 12

// Two phrases have a join if the later one starts within this many milliseconds of the release
// of the earlier one's last chord.
const longest_join = 1000

// Returns the harm to the interval between a chord's own two notes.
pub fn harm_within(grip: Grip) -> Int { harm(grip.low, grip.high) }

// Returns the harm to the top line and the bottom line, from one chord of a phrase to the next.
pub fn harm_between(before: Grip, after: Grip) -> Int {
  top = harm(before.high, after.high)
  if before.is_single() and after.is_single() { return top }
  top + harm(before.low, after.low)
}

// An interval is unharmed if both notes move alike. Otherwise it's worse if it no longer goes the
// same way, and the wider it ends up. So a phrase that has to break does so where it already leaps.
fn harm(from: Strike, to: Strike) -> Int {
  if from.octaves == to.octaves { return 0 }
  played = to.pitch() - from.pitch()
  written = written_interval(from, to)
  change_cost + played.abs() + if played.sign() == written.sign() { 0 } else { turn_cost }
}

// Says whether the last chord of one phrase and the first of the next are a join that has a leap.
pub fn is_leap(before: Grip, after: Grip) -> Bool {
  Int(after.low.start) - before.release() <= longest_join
    and (is_widened(before.high, after.high) or is_widened(before.low, after.low))
}

fn is_widened(from: Strike, to: Strike) -> Bool {
  (to.pitch() - from.pitch()).abs() > written_interval(from, to).abs()
}

fn written_interval(from: Strike, to: Strike) -> Int {
  to.pitch() - from.pitch() - octave * (to.octaves - from.octaves)
}
