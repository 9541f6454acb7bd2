// Groups a part's notes by when they're struck.

import ./rules { is_third }
import ./score { Millis, Note, Unfit }

// The one or two notes that start at one time, as indexes into the part. For a single note, `low`
// and `high` are the same.
pub data Chord { start: Millis, low: Size, high: Size }

// Each chord has its own start, so there can't be more of them than there are times.
pub const most_chords = 1 << 32

pub fn Chord.is_single(self) -> Bool { @low == @high }

// Says whether the chord's notes are exactly those of `notes` that start at its time, in order.
pub spec fn Chord.is_of(self, notes: [Note]) -> Bool {
  @low < notes.size
    and @high < notes.size
    and (notes[@low].pitch, @low) <= (notes[@high].pitch, @high)
    and every i in 0..notes.size { (notes[i].start == @start) == (i == @low or i == @high) }
}

// Says whether these are all of the part's chords, in order of time.
pub spec fn are_chords_of(chords: [Chord], notes: [Note]) -> Bool {
  every chord in chords { chord.is_of(notes) }
    and every at in 0..chords.size {
      every before in 0..at { chords[before].start < chords[at].start }
    }
    and every note in notes {
      any chord in chords { chord.start == note.start }
    }
}

// Returns the part's chords in order of time. The notes may be in any order.
pub fn chords_of(notes: [Note]) -> List<Chord> fails Unfit {
  claim if fails { fails :too_many_at_once(third) and is_third(notes, third) }
  claim if succeeds { result.size <= most_chords }
  claim if succeeds { are_chords_of(result, notes) }

  var by_start = Map<Millis, Chord>()
  for index, note in notes {
    invariant every start, chord in by_start {
      chord.start == start and chord.is_of(notes[..index])
    }

    invariant every i in 0..index { by_start.has(notes[i].start) }

    var chord = Chord { start: note.start, low: index, high: index }
    if by_start.get(note.start) is some(earlier) {
      if not earlier.is_single() { fail Unfit.too_many_at_once(index) }
      other = earlier.low
      if notes[other].pitch <= note.pitch { chord.low = other } else { chord.high = other }
    }

    by_start[note.start] = chord
  }

  by_start.values().sorted_by(chord => chord.start)
}
