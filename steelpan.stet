// Fits a steelband part to a player's pans after a change of key.

import ./chords { chords_of }
import ./grips { Grip, Strike, grips_for, places_on }
import ./score { Note, Pan, Unfit }

// Moves a part by `key_change` semitones, and then by whole octaves so that it fits `pans`. It
// rewrites each note's pitch and fills in its stroke. If it fails, the notes are unchanged.
//
// The notes may be in any order.
export fn fit_part(edit notes: [Note], key_change: i8, pans: [Pan]) fails Unfit {
  places = places_on(pans)
  choices = chords_of(notes).map(chord => grips_for(chord, notes, key_change, places))

  // Nothing can fail from here on.
  for grips in choices {
    grip = grips.min_by(octaves_moved) else panic("every chord has a grip")
    write(edit notes, grip.low)
    write(edit notes, grip.high)
  }
}

fn octaves_moved(grip: Grip) -> Int { grip.low.octaves.abs() + grip.high.octaves.abs() }

fn write(edit notes: [Note], strike: Strike) {
  notes[strike.note].pitch = strike.place.spot.pitch
  notes[strike.note].stroke = strike.stroke()
}
