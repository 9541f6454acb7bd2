// The terms that fit_part's claims are written in. They come from the spec's words, and use none of
// the code that they judge.

import ./score { Millis, Note, Pan }

pub spec fn keeps_timing(written: Note, fitted: Note) -> Bool {
  fitted.start == written.start and fitted.duration == written.duration
}

// Says whether `to` is `from` plus the key change plus whole octaves.
pub spec fn is_transposed(from: Int, key_change: Int, to: Int) -> Bool {
  (to - from - key_change) % 12 == 0
}

// Says whether the note has a stroke, on a spot of these pans that has its pitch.
pub spec fn is_played_on(note: Note, pans: [Pan]) -> Bool {
  stroke = note.stroke else return false
  stroke.pan < pans.size
    and stroke.spot < pans[stroke.pan].spots.size
    and pans[stroke.pan].spots[stroke.spot].pitch == note.pitch
}

// Says whether one hand would strike both notes at once.
pub spec fn clash(a: Note, b: Note) -> Bool {
  a.start == b.start and a.stroke?.hand == b.stroke?.hand
}

// Says whether the pans lack the note in every octave, after the key change.
pub spec fn is_missing(note: Note, key_change: Int, pans: [Pan]) -> Bool {
  every pan in pans {
    every spot in pan.spots { not is_transposed(note.pitch, key_change, spot.pitch) }
  }
}

// Says whether two earlier notes of the list start together with this one.
pub spec fn is_third(notes: [Note], note: Int) -> Bool {
  0 <= note < notes.size and any a in 0..note {
    any b in 0..a {
      notes[a].start == notes[note].start and notes[b].start == notes[note].start
    }
  }
}

// Says whether no phrase begins after one of these times and by the other.
pub spec fn in_one_phrase(a: Int, b: Int, phrase_starts: [Millis]) -> Bool {
  every mark in phrase_starts { (mark <= a) == (mark <= b) }
}

pub spec fn has_pitch(pans: [Pan], pitch: Int) -> Bool {
  any pan in pans {
    any spot in pan.spots { spot.pitch == pitch }
  }
}

// Says whether the phrase that `time` is in would all be on the pans, if it moved by `semitones`.
pub spec fn phrase_fits(
  notes: [Note],
  phrase_starts: [Millis],
  time: Int,
  semitones: Int,
  pans: [Pan],
) -> Bool {
  every note in notes {
    if in_one_phrase(time, note.start, phrase_starts) { has_pitch(pans, note.pitch + semitones) }
  }
}

// Says whether two of the notes are in one phrase, which fits whole in some octave.
pub spec fn can_move_together(
  a: Note,
  b: Note,
  notes: [Note],
  phrase_starts: [Millis],
  key_change: Int,
  pans: [Pan],
) -> Bool {
  in_one_phrase(a.start, b.start, phrase_starts) and any octaves: Int {
    phrase_fits(notes, phrase_starts, a.start, key_change + 12 * octaves, pans)
  }
}
