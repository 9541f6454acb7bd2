// Works out which hands a part's pins leave no choice about.
//
// Two notes that need a hand at the same time must have one each. Rolls can link many notes that
// way into a *chain*, in which any note's hand decides all the others. So a pin can decide the hand
// of a note that's long before it.

part proofs/pins

import ./chords { Chord, are_chords_of }
import ./rolls { are_held_at, last_start }
import ./rules {
  can_follow_pins, follows_pin, is_first_to_clash, is_sticking, lacks_a_hand, needs_hand_at,
}
import ./score { Hand, Note, Player, Unfit }

// How a note's hand follows from that of `leader`, the first note of its chain.
data Tie { leader: Size, is_opposite: Bool = false }

fn Tie.opposite(self) -> Tie { Tie { ..self, is_opposite: not @is_opposite } }

// Turns the leader's hand into the note's, or the note's into the leader's.
fn Tie.across(self, hand: Hand) -> Hand {
  if @is_opposite { hand.other() } else { hand }
}

// Says whether the pinned notes are forced to their hands, and whatever overlaps a forced note is
// forced to the other.
pub spec fn are_forced_by_pins(forced: [Hand?], notes: [Note], player: Player) -> Bool {
  forced.size == notes.size and every i, note in notes {
    follows_pin(note, forced[i]) and every j, other in notes {
      if i != j and needs_hand_at(note.start, other, player) { forced[j] == forced[i]?.other() }
    }
  }
}

// Returns the hand that each note must have, or none where either will do. It refuses the first
// pin in the list that can't be followed together with those before it.
pub fn forced_hands(chords: [Chord], held_at: [Size?], notes: [Note], player: Player) -> List<Hand?>
    fails Unfit {
  proved require is_for_two_hands(chords, notes, player)
    and are_held_at(held_at, chords, notes, player)
  claim if fails {
    fails :pins_clash(note) and is_first_to_clash(notes, note, player)
  }

  claim if succeeds { are_forced_by_pins(result, notes, player) }

  ties = ties_of(chords, held_at, notes, player)
  var leading = List<Hand?>.filled(notes.size, none)
  for i, note in notes {
    // A leader has a hand just when an earlier pin in its chain gave it one.
    invariant is_led_by_pins(leading, i, ties, notes)

    proof pins_can_be_followed(leading, i, ties, notes, player)
    pin = note.pinned_hand else continue
    hand = ties[i].across(pin)
    if leading[ties[i].leader] == hand.other() { fail Unfit.pins_clash(i) }
    leading[ties[i].leader] = hand
  }

  ties.map(tie => tie.across(try leading[tie.leader]))
}

// Returns each note's tie, in a part that never needs a third hand.
fn ties_of(chords: [Chord], held_at: [Size?], notes: [Note], player: Player) -> List<Tie> {
  proved require is_for_two_hands(chords, notes, player)
    and are_held_at(held_at, chords, notes, player)
  claim separates_overlaps(result, u32.max_value(), notes, player)
  claim are_unavoidable(result, notes, player)

  var ties = List.filled_by(notes.size, note => Tie { leader: note })
  for at, chord in chords {
    invariant separates_overlaps(ties, last_start(chords, at), notes, player)

    if not chord.is_single() {
      ties[chord.high] = ties[chord.low].opposite()
    } else if held_at[at] is some(roll) {
      ties[chord.low] = ties[roll].opposite()
    }
  }

  ties
}
