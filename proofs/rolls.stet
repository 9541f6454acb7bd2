// Why two times are all that rolls_of needs, to tell how many hands the earlier rolls keep busy.

part of rolls

// Returns when the last of the first `count` chords starts.
pub spec fn last_start(chords: [Chord], count: Int) -> Int {
  if 0 < count <= chords.size { chords[count - 1].start } else { -1 }
}

// Says whether these are the two latest releases of the notes that start by `time`, or else 0.
spec fn are_free_times(
  one_free: Int,
  both_free: Int,
  time: Int,
  notes: [Note],
  player: Player,
) -> Bool {
  0 <= one_free <= both_free
    and every note in notes { note.start > time or release_of(note, player) <= both_free }
    and every i, a in notes {
      every j, b in notes {
        i == j
          or max(a.start, b.start) > time
          or min(release_of(a, player), release_of(b, player)) <= one_free
      }
    }
    and (both_free == 0
      or any note in notes { note.start <= time and release_of(note, player) == both_free })
    and (one_free == 0 or any i, a in notes {
      any j, b in notes {
        i != j
          and max(a.start, b.start) <= time
          and min(release_of(a, player), release_of(b, player)) == one_free
      }
    })
}

proof fn chord_is_judged(
  chords: [Chord],
  at: Size,
  one_free: Int,
  both_free: Int,
  notes: [Note],
  player: Player,
) {
  require are_chords_of(chords, notes), at < chords.size
  require are_free_times(one_free, both_free, last_start(chords, at), notes, player)

  spec chord = chords[at]
  spec is_refused = chord.start < (if chord.is_single() { one_free } else { both_free })
  spec low = release_of(notes[chord.low], player)
  spec other = if chord.is_single() { both_free } else { release_of(notes[chord.high], player) }
  claim every note in notes {
    (note.start <= last_start(chords, at)) == (note.start < chord.start)
  }

  claim lacks_a_hand(notes, chord.low, player) == is_refused
  claim lacks_a_hand(notes, chord.high, player) == is_refused
  claim is_refused or are_free_times(min(low, other), max(low, other), chord.start, notes, player)

  spec is_undisturbed = min(low, other) <= chord.start
    and (at + 1 == chords.size or max(low, other) <= chords[at + 1].start)
  claim is_refused
    or has_both_hands(notes, chord.low, player)
      == (is_roll(notes[chord.low], player) and is_undisturbed)
  claim is_refused
    or has_both_hands(notes, chord.high, player)
      == (is_roll(notes[chord.high], player) and is_undisturbed)
}
