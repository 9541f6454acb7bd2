// Works out which hands a part's rolls keep busy, whichever way it's played.

import ./chords { Chord }
import ./score { Millis, Note, Player, Unfit }

// Returns the milliseconds from a note's start to its release, or 0 if it's plain.
fn hold_length(note: Note, player: Player) -> Millis {
  if note.rolled and note.duration > player.release_time {
    note.duration - player.release_time
  } else {
    0
  }
}

// Refuses the first chord that the rolls before it leave too few hands for.
pub fn check_free_hands(chords: [Chord], notes: [Note], player: Player) fails Unfit {
  // These are the times from which one hand is free, and both are.
  var one_free = 0, both_free = 0
  for chord in chords {
    if chord.start < (if chord.is_single() { one_free } else { both_free }) {
      fail Unfit.no_free_hand(max(chord.low, chord.high))
    }

    start = Int(chord.start)
    low = hold_length(notes[chord.low], player)
    high = hold_length(notes[chord.high], player)
    other_hand = if chord.is_single() { both_free } else { start + high }
    one_free = min(start + low, other_hand)
    both_free = max(start + low, other_hand)
  }
}
