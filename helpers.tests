// Short ways to write parts and pans in tests, and to see how they're fitted.

import ./score { Millis, Note, Pan, Passage, Pitch, Player, Spot, Trouble, Unfit }
import ./steelpan { fit_part }

pub fn note(start: Millis, pitch: Pitch) -> Note { Note { start, duration: 125, pitch } }

pub fn roll(start: Millis, pitch: Pitch, duration: Millis) -> Note {
  Note { start, duration, pitch, rolled: true }
}

pub fn left(note: Note) -> Note { Note { ..note, pinned_hand: :left } }

pub fn right(note: Note) -> Note { Note { ..note, pinned_hand: :right } }

// Returns when the note's hand is free to leave, which for a plain note is its start.
pub fn release(note: Note, player: Player) -> Int {
  end = Int(note.start) + Int(note.duration) - Int(player.release_time)
  if note.rolled and end > note.start { end } else { note.start }
}

// Says whether the note starts at `time`, or is a roll that's held then.
pub fn needs_hand_at(time: Int, note: Note, player: Player) -> Bool {
  note.start == time or note.start < time < release(note, player)
}

// Says whether some choice of hands follows the pins, in a part that never needs a third hand. It
// gives the other hand to whatever overlaps a note whose hand is known, until nothing is left.
pub fn can_follow_pins(part: [Note], player: Player) -> Bool {
  var hands = part.map(each => each.pinned_hand), waiting = List.filled_by(part.size, i => i)
  while waiting.pop() is some(i) {
    hand = hands[i] else continue
    for j, other in part {
      overlaps =
        needs_hand_at(other.start, part[i], player) or needs_hand_at(part[i].start, other, player)
      if j == i or not overlaps { continue }
      if hands[j] == hand { return false }
      if hands[j] is none { waiting.push(j) }
      hands[j] = if hand == :left { :right } else { :left }
    }
  }

  true
}

// Returns single notes that are `gap` milliseconds apart.
pub fn tune(pitches: [Int], gap: Int = 1000) -> List<Note> {
  List.filled_by(pitches.size, i => note(u32(i * gap), u8(pitches[i])))
}

pub fn pitches_of(notes: [Note]) -> List<Int> { notes.map(each => Int(each.pitch)) }

// Returns a pan with every pitch from `low` to `high`, in a row from left to right.
pub fn row(low: Int, high: Int) -> Pan {
  spots = List.filled_by(high - low + 1, i => Spot { pitch: u8(low + i), x: i16(10 * i), y: 400 })
  Pan { spots }
}

// Returns a pan with each pitch at its own distance to the player's right.
pub fn pan_of(spots: [(Int, Int)]) -> Pan {
  Pan { spots: spots.map(((pitch, x)) => Spot { pitch: u8(pitch), x: i16(x), y: 400 }) }
}

pub const four_spots = pan_of([(60, -600), (62, -300), (64, 300), (65, 600)])

// A copy of a part as fit_part left it, and the passages that it listed.
pub data Fitted { notes: List<Note>, passages: List<Passage> }

pub fn fit(
  part: [Note],
  key_change: i8 = 0,
  pans: [Pan] = [four_spots],
  marks: [Millis] = [],
  player: Player = Player {},
) -> Fitted {
  var notes = copy part
  passages = fit_part(edit notes, marks, key_change, pans, player) catch why {
    expect notes == part  // Any test that meets a refusal checks this.
    fail why
  }

  Fitted { notes, passages }
}

pub fn Fitted.pitches(self) -> List<Int> { pitches_of(@notes) }

// Returns the hands that play the part, as in "LRL".
pub fn Fitted.sticking(self) -> Text {
  @notes.map(each => if each.stroke?.hand == :left { "L" } else { "R" }).join("")
}

// Returns the sticking and the passages, as in "LR, fast_reach 0-125".
pub fn Fitted.outcome(self) -> Text {
  @sticking() + @passages.map(each => ", {each.trouble.name} {each.first}-{each.last}").join("")
}

// Returns the first and last times of each passage that has this trouble.
pub fn Fitted.times_of(self, trouble: Trouble) -> List<(Millis, Millis)> {
  @passages.filter(each => each.trouble == trouble).map(each => (each.first, each.last))
}

// Returns why a part is refused, if it is.
pub fn refusal(part: [Note], player: Player = Player {}) -> Unfit? {
  _ = fit(part, player: player) catch why { return why }
  none
}

// Generated values of these types are close together, so that chords and repeats are common.
pub type Tick = Int where 0 <= it <= 9
pub type Degree = Int where 0 <= it <= 2
pub type Register = Int where 0 <= it <= 2
pub type Offset = Int where -4 <= it <= 4
pub data SmallNote { tick: Tick, degree: Degree, register: Register }
pub data SmallSpot { degree: Degree, register: Register, x: Offset, y: Offset }

// The three degrees are a major third apart, so a key change of 4 moves each to the next.
fn small_pitch(degree: Degree, register: Register) -> Pitch { u8(48 + 4 * degree + 12 * register) }

pub fn small_part(notes: [SmallNote]) -> List<Note> {
  notes.map(each => note(u32(70 * each.tick), small_pitch(each.degree, each.register)))
}

pub fn small_pan(spots: [SmallSpot]) -> Pan { Pan { spots: spots.map(small_spot) } }

fn small_spot(spot: SmallSpot) -> Spot {
  Spot {
    pitch: small_pitch(spot.degree, spot.register),
    x: i16(225 * spot.x),
    y: i16(100 * spot.y),
  }
}
