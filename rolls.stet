// Works out which hands a part's rolls keep busy, whichever way it's played.

part proofs/rolls

import ./chords { Chord, are_chords_of }
import ./rules { has_both_hands, is_first_without_a_hand, is_roll, lacks_a_hand, release_of }
import ./score { Millis, Note, Player, Unfit }

// How a note keeps the player busy after it's struck.
pub data Hold {
  // The milliseconds from its start to its release, or 0 if it's plain.
  length: Millis = 0,

  // The other hand joins in a roll if it has nothing else to hold or strike before the release.
  has_both_hands: Bool = false,
}

pub spec fn Hold.is_of(self, note: Int, notes: [Note], player: Player) -> Bool {
  0 <= note < notes.size
    and Int(notes[note].start) + @length == release_of(notes[note], player)
    and @has_both_hands == has_both_hands(notes, note, player)
}

// What a part's rolls ask of the hands.
pub data Rolls {
  // Each note's hold.
  holds: List<Hold>,

  // For each chord, the earlier roll that's still held as it starts, as an index into the part.
  held_at: List<Size?>,
}

// Says whether `held` is the one earlier note that's still held at `time`, or none if none is.
pub spec fn is_only_held(held: Size?, time: Int, notes: [Note], player: Player) -> Bool {
  (if held is some(roll) { roll < notes.size }) and every i, note in notes {
    (held == i) == (note.start < time < release_of(note, player))
  }
}

pub spec fn are_held_at(held_at: [Size?], chords: [Chord], notes: [Note], player: Player) -> Bool {
  held_at.size == chords.size
    and every at, held in held_at { is_only_held(held, chords[at].start, notes, player) }
}

fn hold_length(note: Note, player: Player) -> Millis {
  if note.rolled and note.duration > player.release_time {
    note.duration - player.release_time
  } else {
    0
  }
}

// Follows the rolls through the part, or refuses the first chord that they leave too few hands for.
pub fn rolls_of(chords: [Chord], notes: [Note], player: Player) -> Rolls fails Unfit {
  proved require are_chords_of(chords, notes)
  claim if fails {
    fails :no_free_hand(note) and is_first_without_a_hand(notes, note, player)
  }

  claim if succeeds {
    result.holds.size == notes.size and every i, hold in result.holds {
      hold.is_of(i, notes, player) and not lacks_a_hand(notes, i, player)
    }
  }

  claim if succeeds { are_held_at(result.held_at, chords, notes, player) }

  var holds = notes.map(note => Hold { length: hold_length(note, player) })
  var held_at = List<Size?>()
  held_at.reserve(chords.size)

  // These are the times from which one hand is free, and both are.
  var one_free = 0, both_free = 0
  var released_last: Size = 0
  for at, chord in chords {
    invariant are_free_times(one_free, both_free, last_start(chords, at), notes, player)
    invariant are_held_at(held_at, chords[..at], notes, player)
    invariant both_free == 0
      or (released_last < notes.size
        and notes[released_last].start <= last_start(chords, at)
        and release_of(notes[released_last], player) == both_free)

    invariant every i, note in notes {
      if note.start <= last_start(chords, at) {
        holds[i].has_both_hands == has_both_hands(notes, i, player)
          and not lacks_a_hand(notes, i, player)
      }
    }

    proof chord_is_judged(chords, at, one_free, both_free, notes, player)
    if chord.start < (if chord.is_single() { one_free } else { both_free }) {
      fail Unfit.no_free_hand(max(chord.low, chord.high))
    }

    start = Int(chord.start)
    low = holds[chord.low].length
    high = holds[chord.high].length
    held_at.push(if start < both_free { released_last } else { none })
    if start + max(low, high) > both_free {
      released_last = if low < high { chord.high } else { chord.low }
    }

    other_hand = if chord.is_single() { both_free } else { start + high }
    one_free = min(start + low, other_hand)
    both_free = max(start + low, other_hand)

    is_undisturbed =
      one_free <= start and (at + 1 == chords.size or both_free <= chords[at + 1].start)
    holds[chord.low].has_both_hands = low > 0 and is_undisturbed
    holds[chord.high].has_both_hands = high > 0 and is_undisturbed
  }

  Rolls { holds, held_at }
}
