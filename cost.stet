// Says what makes one fit better than another.

import ./chords { most_chords }
import ./grips { Grip }
import ./reach { Hands, no_reach, reach_across }
import ./score { Player }
import ./shape { Harm }

// The strain that a note counts for each octave that it has moved, in milliseconds.
const octave_strain = 10

// The strain that a leap at a join counts, in milliseconds.
const leap_strain = 200

// The strain that a note counts for crossing a roll, in milliseconds.
const crossed_voice_strain = 200

// Costs are compared from the first field to the last, so no saving in a later field makes up for a
// loss in an earlier one.
pub data Cost {
  shape: Harm = Harm {},

  // The milliseconds by which hands are late, or late in uncrossing or closing a stretch. This
  // isn't a count, since that would trade a few slightly rushed reaches for one that's impossible.
  // Moved notes, leaps at joins and crossed voices add to it too, so that a phrase moves only when
  // that pays.
  strain: Int = 0,

  // The octaves that notes have moved, in total.
  octaves: Int = 0,

  // How hurried the fast reaches are, in milliseconds.
  haste: Int = 0,

  // How far the hands go onto each other's sides, in millimeters.
  across: Int = 0,
}

Cost is Ordered

// No chord adds this much to any field. The slowest hand takes 93,000,000 ms to cross the widest
// pans, and a chord counts at most six times that, even if a hand has made way.
pub const most_per_chord = 600_000_000

// Says whether this could be the cost of so many chords. It's why a cost never overflows.
pub spec fn Cost.is_within(self, chords: Int) -> Bool {
  most = chords * most_per_chord
  0 <= @shape.in_runs <= most
    and 0 <= @shape.across_pauses <= most
    and 0 <= @strain <= most
    and 0 <= @octaves <= most
    and 0 <= @haste <= most
    and 0 <= @across <= most
}

// Adds all that it costs to play `grip` from `hands`, apart from shape. `has_leap` says whether
// it's reached by a leap at a join.
pub fn Cost.plus_playing(self, grip: Grip, hands: Hands, has_leap: Bool, player: Player) -> Cost {
  proved require @is_within(most_chords)
  claim never panics
  claim result.shape == @shape
  claim 0 <= result.strain - @strain <= most_per_chord
  claim 0 <= result.octaves - @octaves <= most_per_chord
  claim 0 <= result.haste - @haste <= most_per_chord
  claim 0 <= result.across - @across <= most_per_chord

  stance = hands.striking(grip)
  low = hands.reach_for(grip.low, player)
  high = if grip.is_single() { no_reach } else { hands.reach_for(grip.high, player) }
  joining = if grip.shared_roll() is some(roll) {
    stance.reach_to_join(roll, player)
  } else {
    no_reach
  }

  hand_strain = low.lateness()
    + high.lateness()
    + joining.lateness()
    + stance.crossing(player)
    + stance.stretch(player)

  moved = grip.sum(strike => strike.octaves.abs())
  leap = if has_leap { leap_strain } else { 0 }

  // A held roll leaves one hand for the grip, so it has at most one note that can cross.
  crossed_voice = if hands.crosses_roll(grip) { crossed_voice_strain } else { 0 }
  Cost {
    shape: @shape,
    strain: @strain + hand_strain + octave_strain * moved + leap + crossed_voice,
    octaves: @octaves + moved,
    haste: @haste + low.haste() + high.haste() + joining.haste(),
    across: @across + grip.sum(reach_across),
  }
}
