// Lists every way to play a chord on a player's pans. The search only ever chooses among these, so
// the rules that mustn't break within a chord are all kept here.

import ./chords { Chord }
import ./rolls { Hold }
import ./rules { follows_pin, is_transposed }
import ./score { Hand, Millis, Note, Pan, Spot, Stroke, Unfit, octave }

// A spot, with where to find it among the player's pans.
pub data Place { pan: Size, index: Size, spot: Spot }

// A pitch and a key change can put a note up to 255 semitones from a spot.
pub type Octaves = Int where -21 <= it <= 21

// One way to play one note. `octaves` is how far it has moved, on top of the key change.
pub data Strike {
  note: Size,
  start: Millis,
  hold: Hold = Hold {},
  octaves: Octaves,
  hand: Hand,
  place: Place,
}

// One way to play a chord. `low` and `high` are named for the notes as they were written, and for
// a single note they're the same.
pub data Grip { low: Strike, high: Strike }

pub fn Strike.pitch(self) -> Int { @place.spot.pitch }

pub fn Strike.is_plain(self) -> Bool { @hold.length == 0 }

// Returns when the hand is free to leave, which for a plain note is its start.
pub fn Strike.release(self) -> Int { Int(@start) + @hold.length }

pub fn Strike.stroke(self) -> Stroke { Stroke { hand: @hand, pan: @place.pan, spot: @place.index } }

pub fn Grip.is_single(self) -> Bool { @low.note == @high.note }

pub fn Grip.voicing(self) -> (Int, Int) { (@low.octaves, @high.octaves) }

pub spec fn Grip.release(self) -> Int { max(@low.release(), @high.release()) }

// Returns the grip's roll, if the other hand joins in.
pub fn Grip.shared_roll(self) -> Strike? {
  if @low.hold.has_both_hands { return @low }
  if @high.hold.has_both_hands { @high } else { none }
}

// Adds up a measure over the grip's one or two strikes.
pub fn Grip.sum(self, measure: fn(Strike) -> Int) -> Int {
  if @is_single() { measure(@low) } else { measure(@low) + measure(@high) }
}

pub spec fn Place.is_on(self, pans: [Pan]) -> Bool {
  @pan < pans.size and @index < pans[@pan].spots.size and pans[@pan].spots[@index] == @spot
}

pub spec fn Strike.is_legal(self, notes: [Note], key_change: Int, places: [Place]) -> Bool {
  @note < notes.size
    and @start == notes[@note].start
    and follows_pin(notes[@note], @hand)
    and places.has(@place)
    and @place.spot.pitch == notes[@note].pitch + key_change + 12 * @octaves
}

// Says whether the grip's strikes are of notes that start at its time.
pub spec fn Grip.is_at(self, notes: [Note]) -> Bool {
  @low.note < notes.size
    and @high.note < notes.size
    and notes[@low.note].start == @low.start
    and notes[@high.note].start == @low.start
    and (not @is_single() or @low == @high)
}

// Says whether the grip plays all of one chord, with a hand for each note.
pub spec fn Grip.is_legal(self, notes: [Note], key_change: Int, places: [Place]) -> Bool {
  @low.is_legal(notes, key_change, places)
    and @high.is_legal(notes, key_change, places)
    and Chord { start: @low.start, low: @low.note, high: @high.note }.is_of(notes)
    and if @is_single() { @low == @high } else { @low.hand != @high.hand }
}

pub spec fn has_no_place(notes: [Note], note: Int, key_change: Int, places: [Place]) -> Bool {
  0 <= note < notes.size and every place in places {
    not is_transposed(notes[note].pitch, key_change, place.spot.pitch)
  }
}

// Says whether the places are all of the pans' spots, and no others.
pub spec fn are_places_on(places: [Place], pans: [Pan]) -> Bool {
  every place in places { place.is_on(pans) } and every drum in pans {
    every spot in drum.spots {
      any place in places { place.spot == spot }
    }
  }
}

// Says whether the notes at `start` would each have a place, if they moved by `semitones`.
pub spec fn chord_fits(start: Int, notes: [Note], semitones: Int, places: [Place]) -> Bool {
  every note in notes {
    note.start != start or any place in places { place.spot.pitch == note.pitch + semitones }
  }
}

// Says whether there's a grip for each octave that the notes at `start` can move by together.
pub spec fn has_each_octave(
  grips: [Grip],
  start: Int,
  notes: [Note],
  key_change: Int,
  places: [Place],
) -> Bool {
  every octaves: Octaves {
    if chord_fits(start, notes, key_change + 12 * octaves, places) {
      any grip in grips { grip.low.octaves == octaves and grip.high.octaves == octaves }
    }
  }
}

// Says whether either hand could play a single note, in each octave that it has.
pub spec fn has_either_hand(grips: [Grip]) -> Bool {
  every grip in grips {
    not grip.is_single() or any other in grips {
      other.voicing() == grip.voicing() and other.low.hand != grip.low.hand
    }
  }
}

// Says whether the strike's hand is the one that its note is forced to, if there is one.
spec fn Strike.keeps_to(self, forced: Hand?) -> Bool { forced is none or forced == @hand }

// Says whether the grips give each note its forced hand, and otherwise leave a choice.
pub spec fn keeps_to(grips: [Grip], forced: [Hand?]) -> Bool {
  every grip in grips {
    grip.low.note < forced.size
      and grip.high.note < forced.size
      and grip.low.keeps_to(forced[grip.low.note])
      and grip.high.keeps_to(forced[grip.high.note])
  } and (has_either_hand(grips) or every grip in grips { forced[grip.low.note] is not none })
}

pub fn places_on(pans: [Pan]) -> List<Place> {
  claim are_places_on(result, pans)

  var places = List<Place>()
  for pan, drum in pans {
    for index, spot in drum.spots { places.push(Place { pan, index, spot }) }
  }

  places
}

pub fn grips_for(
  chord: Chord,
  notes: [Note],
  holds: [Hold],
  forced: [Hand?],
  key_change: i8,
  places: [Place],
) -> List<Grip> fails Unfit {
  proved require chord.is_of(notes) and holds.size == notes.size and forced.size == notes.size
  proved require follows_pin(notes[chord.low], forced[chord.low])
    and follows_pin(notes[chord.high], forced[chord.high])
  proved require chord.is_single() or forced[chord.high] == forced[chord.low]?.other()
  claim if fails {
    fails :not_on_pans(note) and has_no_place(notes, note, key_change, places)
  }

  claim if succeeds { result.size > 0 and keeps_to(result, forced) }
  claim if succeeds {
    has_each_octave(result, chord.start, notes, key_change, places)
  }

  claim if succeeds {
    every grip in result {
      grip.low.start == chord.start
        and grip.is_legal(notes, key_change, places)
        and grip.low.hold == holds[grip.low.note]
        and grip.high.hold == holds[grip.high.note]
    }
  }

  lows = strikes_for(chord.low, holds[chord.low], forced[chord.low], notes, key_change, places)
  if chord.is_single() {
    return lows.map(strike => Grip { low: strike, high: strike })
  }

  highs = strikes_for(chord.high, holds[chord.high], forced[chord.high], notes, key_change, places)
  pairs_of(lows, highs)
}

// Pairs each low strike with each high one of the other hand.
fn pairs_of(lows: [Strike], highs: [Strike]) -> List<Grip> {
  claim every grip in result {
    lows.has(grip.low) and highs.has(grip.high) and grip.low.hand != grip.high.hand
  }

  claim every low in lows {
    every high in highs { low.hand == high.hand or result.has(Grip { low, high }) }
  }

  var grips = List<Grip>()
  for low in lows {
    for high in highs {
      if low.hand != high.hand { grips.push(Grip { low, high }) }
    }
  }

  grips
}

// Returns a strike with each hand, or just the `forced` one, for each place that has the note in
// some octave.
fn strikes_for(
  note: Size,
  hold: Hold,
  forced: Hand?,
  notes: [Note],
  key_change: i8,
  places: [Place],
) -> List<Strike> fails Unfit {
  require note < notes.size
  proved require follows_pin(notes[note], forced)
  claim if fails {
    fails :not_on_pans(named) and named == note and has_no_place(notes, note, key_change, places)
  }

  claim if succeeds {
    result.size > 0
      and (forced is not none or (result.size >= 2 and result[0].hand != result[1].hand))
  }

  claim if succeeds {
    every strike in result {
      strike.note == note
        and strike.hold == hold
        and strike.keeps_to(forced)
        and strike.is_legal(notes, key_change, places)
    }
  }

  claim if succeeds {
    every place in places {
      if is_transposed(notes[note].pitch, key_change, place.spot.pitch) {
        (forced == :right
            or any strike in result { strike.place == place and strike.hand == :left })
          and (forced == :left
            or any strike in result { strike.place == place and strike.hand == :right })
      }
    }
  }

  start = notes[note].start
  wanted = Int(notes[note].pitch) + Int(key_change)
  var strikes = List<Strike>()
  for place in places {
    shift = Int(place.spot.pitch) - wanted
    if shift % octave != 0 { continue }
    octaves = shift / octave
    if forced != :right {
      strikes.push(Strike { note, start, hold, octaves, hand: :left, place })
    }

    if forced != :left {
      strikes.push(Strike { note, start, hold, octaves, hand: :right, place })
    }
  }

  if strikes.is_empty() { fail Unfit.not_on_pans(note) }
  strikes
}
