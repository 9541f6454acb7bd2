// Short ways to write parts and pans in tests.

import ./score { Millis, Note, Pan, Pitch, Player, Spot }

pub fn note(start: Millis, pitch: Pitch) -> Note { Note { start, duration: 100, pitch } }

pub fn roll(start: Millis, pitch: Pitch, duration: Millis) -> Note {
  Note { start, duration, pitch, rolled: true }
}

// Returns when the note's hand is free to leave, which for a plain note is its start.
pub fn release(note: Note, player: Player) -> Int {
  end = Int(note.start) + Int(note.duration) - Int(player.release_time)
  if note.rolled and end > note.start { end } else { note.start }
}

// Says whether the note starts at `time`, or is a roll that's held then.
pub fn needs_hand_at(time: Int, note: Note, player: Player) -> Bool {
  note.start == time or note.start < time < release(note, player)
}

// Returns single notes that are `gap` milliseconds apart.
pub fn tune(pitches: [Int], gap: Int = 1000) -> List<Note> {
  List.filled_by(pitches.size, i => note(u32(i * gap), u8(pitches[i])))
}

pub fn pitches_of(notes: [Note]) -> List<Int> { notes.map(each => Int(each.pitch)) }

// Returns a pan with every pitch from `low` to `high`, in a row from left to right.
pub fn row(low: Int, high: Int) -> Pan {
  spots = List.filled_by(high - low + 1, i => Spot { pitch: u8(low + i), x: i16(10 * i), y: 400 })
  Pan { spots }
}

// Returns a pan with each pitch at its own distance to the player's right.
pub fn pan_of(spots: [(Int, Int)]) -> Pan {
  Pan { spots: spots.map(((pitch, x)) => Spot { pitch: u8(pitch), x: i16(x), y: 400 }) }
}

// Generated values of these types are close together, so that chords and repeats are common.
pub type Tick = Int where 0 <= it <= 9
pub type Degree = Int where 0 <= it <= 2
pub type Register = Int where 0 <= it <= 2
pub type Offset = Int where -4 <= it <= 4
pub data SmallNote { tick: Tick, degree: Degree, register: Register }
pub data SmallSpot { degree: Degree, register: Register, x: Offset, y: Offset }

// The three degrees are a major third apart, so a key change of 4 moves each to the next.
fn small_pitch(degree: Degree, register: Register) -> Pitch { u8(48 + 4 * degree + 12 * register) }

pub fn small_part(notes: [SmallNote]) -> List<Note> {
  notes.map(each => note(u32(70 * each.tick), small_pitch(each.degree, each.register)))
}

pub fn small_pan(spots: [SmallSpot]) -> Pan { Pan { spots: spots.map(small_spot) } }

fn small_spot(spot: SmallSpot) -> Spot {
  Spot {
    pitch: small_pitch(spot.degree, spot.register),
    x: i16(225 * spot.x),
    y: i16(100 * spot.y),
  }
}
