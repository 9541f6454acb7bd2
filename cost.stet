// Says what makes one fit better than another.

import ./grips { Grip }
import ./reach { Hands, reach_across }
import ./score { Player }

// Costs are compared from the first field to the last, so no saving in a later field makes up for a
// loss in an earlier one.
pub data Cost {
  // The harm to the shapes of phrases.
  shape: Int = 0,

  // The milliseconds by which hands are late, or late in uncrossing or closing a stretch. This
  // isn't a count, since that would trade a few slightly rushed reaches for one that's impossible.
  strain: Int = 0,

  // The octaves that notes have moved, in total.
  octaves: Int = 0,

  // How hurried the fast reaches are, in milliseconds.
  haste: Int = 0,

  // How far the hands go onto each other's sides, in millimeters.
  across: Int = 0,
}

Cost is Ordered

// Adds all that it costs to play `grip` from `hands`, apart from shape.
pub fn Cost.plus_playing(self, grip: Grip, hands: Hands, player: Player) -> Cost {
  late = grip.sum(strike => hands.lateness_for(strike, player))
  after = hands.after(grip)
  Cost {
    shape: @shape,
    strain: @strain + late + after.crossing(player) + after.stretch(player),
    octaves: @octaves + grip.sum(strike => strike.octaves.abs()),
    haste: @haste + grip.sum(strike => hands.haste_for(strike, player)),
    across: @across + grip.sum(reach_across),
  }
}
