// Works out which hands a part's pins leave no choice about.
//
// Two notes that need a hand at the same time must have one each. Rolls can link many notes that
// way into a *chain*, in which any note's hand decides all the others. So a pin can decide the hand
// of a note that's long before it.

import ./chords { Chord }
import ./rolls { Hold }
import ./score { Hand, Note, Unfit }

// How a note's hand follows from that of `leader`, the first note of its chain.
data Tie { leader: Size, is_opposite: Bool = false }

fn Tie.opposite(self) -> Tie { Tie { ..self, is_opposite: not @is_opposite } }

// Turns the leader's hand into the note's, or the note's into the leader's.
fn Tie.across(self, hand: Hand) -> Hand {
  if @is_opposite { hand.other() } else { hand }
}

// Returns the hand that each note must have, or none where either will do. It refuses the first
// pin in the list that can't be followed together with those before it.
pub fn forced_hands(chords: [Chord], notes: [Note], holds: [Hold]) -> List<Hand?> fails Unfit {
  ties = ties_of(chords, holds)
  var leading = List<Hand?>.filled(notes.size, none)
  for i, note in notes {
    pin = note.pinned_hand else continue
    hand = ties[i].across(pin)
    if leading[ties[i].leader] == hand.other() { fail Unfit.pins_clash(i) }
    leading[ties[i].leader] = hand
  }

  ties.map(tie => tie.across(try leading[tie.leader]))
}

// Returns each note's tie, in a part that never needs a third hand.
fn ties_of(chords: [Chord], holds: [Hold]) -> List<Tie> {
  var ties = List.filled_by(holds.size, note => Tie { leader: note })

  // These are the note that's released last of those so far, and its release.
  var held: Size = 0, both_free = 0
  for chord in chords {
    if not chord.is_single() {
      ties[chord.high] = ties[chord.low].opposite()
    } else if chord.start < both_free {
      ties[chord.low] = ties[held].opposite()
    }

    longer = if holds[chord.low].length < holds[chord.high].length { chord.high } else { chord.low }
    release = Int(chord.start) + holds[longer].length
    if release > both_free {
      held = longer
      both_free = release
    }
  }

  ties
}
