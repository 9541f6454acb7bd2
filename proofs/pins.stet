// Why the ties say just what it takes for no hand to be needed twice at once.

part of pins

// Says whether the chords are those of a part that never needs a third hand.
spec fn is_for_two_hands(chords: [Chord], notes: [Note], player: Player) -> Bool {
  are_chords_of(chords, notes) and every i in 0..notes.size { not lacks_a_hand(notes, i, player) }
}

// Says whether notes that overlap are tied to opposite hands, among those that start by `time`.
spec fn separates_overlaps(ties: [Tie], time: Int, notes: [Note], player: Player) -> Bool {
  ties.size == notes.size and every i, note in notes {
    every j, other in notes {
      if i != j and note.start <= time and needs_hand_at(note.start, other, player) {
        ties[i] == ties[j].opposite()
      }
    }
  }
}

// Says whether every way to play the part keeps to the ties.
spec fn are_unavoidable(ties: [Tie], notes: [Note], player: Player) -> Bool {
  ties.size == notes.size
    and every tie in ties { tie.leader < notes.size }
    and every hands: List<Hand> {
      if is_sticking(hands, notes, player) {
        every i, tie in ties { hands[tie.leader] == tie.across(hands[i]) }
      }
    }
}

// Says whether `leading` has just the hands that the pins of the first `count` notes give leaders.
spec fn is_led_by_pins(leading: [Hand?], count: Int, ties: [Tie], notes: [Note]) -> Bool {
  0 <= count <= notes.size
    and leading.size == notes.size
    and ties.size == notes.size
    and every tie in ties { tie.leader < notes.size }
    and every i in 0..count {
      if notes[i].pinned_hand is some(pin) { leading[ties[i].leader] == ties[i].across(pin) }
    }
    and every leader, hand in leading {
      hand is none or any i in 0..count {
        ties[i].leader == leader and notes[i].pinned_hand is not none
      }
    }
}

// The pins so far can be followed, whichever hands the other leaders get.
proof fn pins_can_be_followed(
  leading: [Hand?],
  count: Int,
  ties: [Tie],
  notes: [Note],
  player: Player,
) {
  require is_led_by_pins(leading, count, ties, notes),
    separates_overlaps(ties, u32.max_value(), notes, player)
  claim can_follow_pins(notes, count, player)

  hands: List<Hand> = ties.map(tie => tie.across(leading[tie.leader] else Hand.left))
  prove is_sticking(hands, notes, player)
    and every i in 0..count { follows_pin(notes[i], hands[i]) }
}
