// Fits a steelband part to a player's pans after a change of key.

import ./chords { chords_of }
import ./grips { Place, Strike, grips_for, places_on }
import ./passages { awkward_passages }
import ./reach { full_rest }
import ./score { Millis, Note, Pan, Passage, Player, Unfit }
import ./search { Step, choose }

// Moves a part by `key_change` semitones, and then by whole octaves so that it fits `pans`. It
// rewrites each note's pitch and fills in its stroke, and returns the passages that remain
// awkward, in order of time. If it fails, the notes are unchanged.
//
// A new phrase begins at each time in `phrase_starts`. Those and the notes may be in any order.
export fn fit_part(
  edit notes: [Note],
  phrase_starts: [Millis],
  key_change: i8,
  pans: [Pan],
  player: Player = Player {},
) -> List<Passage> fails Unfit {
  places = places_on(pans)
  steps = steps_of(notes, phrase_starts, key_change, places)

  // Nothing can fail from here on.
  chosen = choose(steps, player, full_rest(places, player))
  for grip in chosen {
    write(edit notes, grip.low)
    write(edit notes, grip.high)
  }

  awkward_passages(steps, chosen, player)
}

fn steps_of(notes: [Note], phrase_starts: [Millis], key_change: i8, places: [Place]) -> List<Step>
    fails Unfit {
  marks = phrase_starts.sorted()
  var steps = List<Step>()
  for chord in chords_of(notes) {
    phrase = marks.partition_point(mark => mark <= chord.start)
    steps.push(Step { phrase, grips: grips_for(chord, notes, key_change, places) })
  }

  steps
}

fn write(edit notes: [Note], strike: Strike) {
  notes[strike.note].pitch = strike.place.spot.pitch
  notes[strike.note].stroke = strike.stroke()
}
