// The terms that fit_part's claims are written in. They come from the spec's words, and use none of
// the code that they judge.

import ./score { Hand, Millis, Note, Pan, Player }

pub spec fn keeps_timing(written: Note, fitted: Note) -> Bool {
  fitted.start == written.start
    and fitted.duration == written.duration
    and fitted.rolled == written.rolled
}

// Says whether `to` is `from` plus the key change plus whole octaves.
pub spec fn is_transposed(from: Int, key_change: Int, to: Int) -> Bool {
  (to - from - key_change) % 12 == 0
}

// Says whether the note has a stroke, on a spot of these pans that has its pitch.
pub spec fn is_played_on(note: Note, pans: [Pan]) -> Bool {
  stroke = note.stroke else return false
  stroke.pan < pans.size
    and stroke.spot < pans[stroke.pan].spots.size
    and pans[stroke.pan].spots[stroke.spot].pitch == note.pitch
}

// Says whether one hand would strike both notes at once.
pub spec fn clash(a: Note, b: Note) -> Bool {
  a.start == b.start and a.stroke?.hand == b.stroke?.hand
}

// Returns a roll's release, or a plain note's start.
pub spec fn release_of(note: Note, player: Player) -> Int {
  release = Int(note.start) + note.duration - player.release_time
  if note.rolled and release > note.start { release } else { note.start }
}

pub spec fn is_held_at(time: Int, note: Note, player: Player) -> Bool {
  note.start <= time < release_of(note, player)
}

pub spec fn is_roll(note: Note, player: Player) -> Bool { note.start < release_of(note, player) }

// Says whether a hand would strike `note` while it holds `roll`.
pub spec fn interrupts(note: Note, roll: Note, player: Player) -> Bool {
  is_held_at(note.start, roll, player) and note.stroke?.hand == roll.stroke?.hand
}

pub spec fn needs_hand_at(time: Int, note: Note, player: Player) -> Bool {
  note.start == time or is_held_at(time, note, player)
}

// Says whether two other notes each need a hand as this one starts.
pub spec fn lacks_a_hand(notes: [Note], note: Int, player: Player) -> Bool {
  0 <= note < notes.size and any a in 0..notes.size {
    any b in 0..notes.size {
      a != b
        and a != note
        and b != note
        and needs_hand_at(notes[note].start, notes[a], player)
        and needs_hand_at(notes[note].start, notes[b], player)
    }
  }
}

// Says whether, of the earliest notes that lack a hand, this is the last in the list.
pub spec fn is_first_without_a_hand(notes: [Note], note: Int, player: Player) -> Bool {
  lacks_a_hand(notes, note, player) and every i, other in notes {
    if lacks_a_hand(notes, i, player) {
      notes[note].start < other.start or (notes[note].start == other.start and i <= note)
    }
  }
}

// A part in which a note lacks a hand can't be played, whichever hands its notes are given.
pub proof fn no_choice_of_hands_will_do(notes: [Note], note: Int, player: Player) {
  require lacks_a_hand(notes, note, player), every each in notes { each.stroke is not none }
  claim any a in 0..notes.size {
    any b in 0..notes.size {
      a != b and (clash(notes[a], notes[b]) or interrupts(notes[a], notes[b], player))
    }
  }
}

pub spec fn follows_pin(note: Note, hand: Hand?) -> Bool {
  note.pinned_hand is none or note.pinned_hand == hand
}

// Says whether each note has a hand, which no other note needs as it starts.
pub spec fn is_sticking(hands: [Hand], notes: [Note], player: Player) -> Bool {
  hands.size == notes.size and every i, note in notes {
    every j, other in notes {
      if i != j and needs_hand_at(note.start, other, player) { hands[i] != hands[j] }
    }
  }
}

// Says whether some choice of hands plays the part, and follows the pins of its first `count`
// notes.
pub spec fn can_follow_pins(notes: [Note], count: Int, player: Player) -> Bool {
  count <= notes.size and any hands: List<Hand> {
    is_sticking(hands, notes, player) and every i in 0..count { follows_pin(notes[i], hands[i]) }
  }
}

// Says whether the pins before this note in the list can be followed, but not along with its own.
pub spec fn is_first_to_clash(notes: [Note], note: Int, player: Player) -> Bool {
  0 <= note < notes.size
    and can_follow_pins(notes, note, player)
    and not can_follow_pins(notes, note + 1, player)
}

// Says whether this is a roll in whose hold no other roll is held, and no note starts later.
pub spec fn has_both_hands(notes: [Note], roll: Int, player: Player) -> Bool {
  0 <= roll < notes.size and is_roll(notes[roll], player) and every i, other in notes {
    i == roll
      or if other.start <= notes[roll].start {
        release_of(other, player) <= notes[roll].start
      } else {
        release_of(notes[roll], player) <= other.start
      }
  }
}

// Says whether the pans lack the note in every octave, after the key change.
pub spec fn is_missing(note: Note, key_change: Int, pans: [Pan]) -> Bool {
  every pan in pans {
    every spot in pan.spots { not is_transposed(note.pitch, key_change, spot.pitch) }
  }
}

// Says whether two earlier notes of the list start together with this one.
pub spec fn is_third(notes: [Note], note: Int) -> Bool {
  0 <= note < notes.size and any a in 0..note {
    any b in 0..a {
      notes[a].start == notes[note].start and notes[b].start == notes[note].start
    }
  }
}

// Says whether no phrase begins after one of these times and by the other.
pub spec fn in_one_phrase(a: Int, b: Int, phrase_starts: [Millis]) -> Bool {
  every mark in phrase_starts { (mark <= a) == (mark <= b) }
}

pub spec fn has_pitch(pans: [Pan], pitch: Int) -> Bool {
  any pan in pans {
    any spot in pan.spots { spot.pitch == pitch }
  }
}

// Says whether `time` is over 1,000 ms after the latest release in the chord before it.
pub spec fn ends_a_pause(time: Int, notes: [Note], player: Player) -> Bool {
  every last in notes {
    if last.start < time and every note in notes { not last.start < note.start < time } {
      time - release_of(last, player) > 1000
    }
  }
}

// What has to move whole if it can: a phrase, or a *run*, which is a piece of a phrase that has no
// pause.
pub type Section = phrase | run

pub spec fn in_one_section(
  section: Section,
  a: Int,
  b: Int,
  notes: [Note],
  phrase_starts: [Millis],
  player: Player,
) -> Bool {
  in_one_phrase(a, b, phrase_starts) and match section {
    :phrase => true
    :run => every note in notes {
      if ends_a_pause(note.start, notes, player) { (note.start <= a) == (note.start <= b) }
    }
  }
}

// Says whether the section that `time` is in would all be on the pans, if it moved by `semitones`.
pub spec fn section_fits(
  section: Section,
  time: Int,
  notes: [Note],
  phrase_starts: [Millis],
  semitones: Int,
  pans: [Pan],
  player: Player,
) -> Bool {
  every note in notes {
    if in_one_section(section, time, note.start, notes, phrase_starts, player) {
      has_pitch(pans, note.pitch + semitones)
    }
  }
}

// Says whether two of the notes are in one section, which fits whole in some octave.
pub spec fn can_move_together(
  section: Section,
  a: Note,
  b: Note,
  notes: [Note],
  phrase_starts: [Millis],
  key_change: Int,
  pans: [Pan],
  player: Player,
) -> Bool {
  in_one_section(section, a.start, b.start, notes, phrase_starts, player) and any octaves: Int {
    section_fits(section, a.start, notes, phrase_starts, key_change + 12 * octaves, pans, player)
  }
}
