// Fits a steelband part to a player's pans after a change of key.

import ./chords { chords_of }
import ./score { Note, Unfit }

// Fails if the part needs more than two hands.
export fn check_hands(notes: [Note]) fails Unfit { _ = chords_of(notes) }
