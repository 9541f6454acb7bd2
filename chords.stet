// Groups a part's notes by when they're struck.

import ./score { Millis, Note, Unfit }

// The one or two notes that start at one time, as indexes into the part. For a single note, `low`
// and `high` are the same.
pub data Chord { start: Millis, low: Size, high: Size }

pub fn Chord.is_single(self) -> Bool { @low == @high }

// Returns the part's chords in order of time. The notes may be in any order.
pub fn chords_of(notes: [Note]) -> List<Chord> fails Unfit {
  var by_start = Map<Millis, Chord>()
  for index, note in notes {
    var chord = Chord { start: note.start, low: index, high: index }
    if by_start.get(note.start) is some(earlier) {
      if not earlier.is_single() { fail Unfit.too_many_at_once(index) }
      other = earlier.low
      if notes[other].pitch <= note.pitch { chord.low = other } else { chord.high = other }
    }

    by_start[note.start] = chord
  }

  by_start.values().sorted_by(chord => chord.start)
}
