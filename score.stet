// The data that a score editor passes in: a part's notes, and the pans that they're played on.

// A time or a length of time, in milliseconds.
pub type Millis = u32

// A MIDI note number. Middle C is 60.
pub type Pitch = u8 where it <= 127

pub const octave = 12

pub type Hand = left | right

pub fn Hand.other(self) -> Hand {
  if self is :left { :right } else { :left }
}

// How a note is played. `pan` is an index into the player's pans, and `spot` into that pan's spots.
pub data Stroke { hand: Hand, pan: Size, spot: Size }

// One note of a part. Notes with the same start are struck at once.
pub data Note {
  start: Millis,
  duration: Millis,
  pitch: Pitch,

  // Fitting fills this in, and ignores what was there.
  stroke: Stroke? = none,

  // A roll keeps its hand busy from its start until its release, which is the player's
  // `release_time` before its end. If that leaves no time, the note is plain, as unmarked ones are.
  rolled: Bool = false,

  // The hand that has to play this note, or to start it if it's a roll. Fitting never changes this.
  pinned_hand: Hand? = none,
}

// The middle of one note's area on a pan, seen from above. It's measured in millimeters from where
// the player stands, with x to their right and y ahead of them.
pub data Spot { pitch: Pitch, x: i16, y: i16 }

// One drum. A pitch may have several spots, on one pan or on several.
pub data Pan { spots: List<Spot> }

// In millimeters a second.
pub type Speed = u16 where it >= 1

// What a player finds comfortable. These guide the fit, and only `release_time` can make it fail.
pub data Player {
  // How fast a hand travels between spots, in millimeters a second.
  hand_speed: Speed = 3000,

  // The milliseconds that a hand needs between two strikes, on top of its travel.
  strike_time: u16 = 90,

  // How far apart the hands can be, in millimeters.
  max_span: u16 = 1600,

  // How far the left hand can be to the right of the right hand, in millimeters.
  max_crossing: u16 = 250,

  // How many milliseconds before its end a roll is released.
  release_time: u16 = 250,
}

// What's awkward about a passage.
pub type Trouble =
  // Notes of one phrase or chord moved by different octaves, so an interval has changed.
  | changed_shape
  // A hand has too little time to get from one strike to its next, with any way that it has to make
  // for the other hand.
  | fast_reach
  // The left hand is too far to the right of the right hand.
  | crossed_hands
  // The hands are too far apart.
  | wide_stretch
  // An interval from one phrase to the next is played wider than it was written, at most 1,000 ms
  // after the earlier chord's start, or its latest release if it has a roll.
  | leap_at_join
  // A roll has only one hand, because the other has to play a plain note while it's held.
  | one_handed_roll
  // A note that starts while a roll is held was written above it or below it, and isn't played so.
  | crossed_voices

// The notes that start from `first` to `last`, including both.
pub data Passage { trouble: Trouble, first: Millis, last: Millis }

// Why a part can't be fitted. `note` is an index into the part's notes.
pub type Unfit =
  // After the key change, the pans don't have this note in any octave.
  | not_on_pans(note: Size)
  // This note starts together with two others, and the player has two hands.
  | too_many_at_once(note: Size)
  // This note's chord, and the rolls that are still held as it starts, need more than two hands.
  | no_free_hand(note: Size)
  // To follow this note's pin and those before it in the list, one hand would have to strike two
  // notes at once, or strike while it holds a roll.
  | pins_clash(note: Size)

Unfit is Shown {
  fn text(self) -> Text {
    match self {
      :not_on_pans(note) => "note {note} isn't on these pans in any octave"
      :too_many_at_once(note) => "note {note} starts together with two others"
      :no_free_hand(note) => "rolls leave no hand free for note {note}"
      :pins_clash(note) => "note {note} is pinned to a hand that other pins keep busy"
    }
  }
}
