// Fits a steelband part to a player's pans after a change of key.

import ./chords { chords_of }
import ./grips { Place, Strike, grips_for, has_no_place, places_on }
import ./passages { awkward_passages }
import ./reach { full_rest }
import ./rules { clash, is_missing, is_played_on, is_third, is_transposed, keeps_timing }
import ./score { Millis, Note, Pan, Passage, Player, Unfit }
import ./search { Step, choose, is_searchable }

// Moves a part by `key_change` semitones, and then by whole octaves so that it fits `pans`. It
// rewrites each note's pitch and fills in its stroke, and returns the passages that remain
// awkward, in order of time. If it fails, the notes are unchanged.
//
// A new phrase begins at each time in `phrase_starts`. Those and the notes may be in any order.
export fn fit_part(
  edit notes: [Note],
  phrase_starts: [Millis],
  key_change: i8,
  pans: [Pan],
  player: Player = Player {},
) -> List<Passage> fails Unfit {
  spec written = old notes

  claim never panics
  claim terminates

  claim notes.size == written.size
    and every i in 0..notes.size { keeps_timing(written[i], notes[i]) }
  claim if succeeds {
    every i in 0..notes.size { is_transposed(written[i].pitch, key_change, notes[i].pitch) }
  }

  claim if succeeds {
    every note in notes { is_played_on(note, pans) }
  }

  claim if succeeds {
    every i in 0..notes.size {
      every j in 0..i { not clash(notes[i], notes[j]) }
    }
  }

  // A refusal changes nothing, and names a note that no fit could play.
  claim if fails { notes == written }
  claim if fails :not_on_pans(note) {
    note < written.size and is_missing(written[note], key_change, pans)
  }

  claim if fails :too_many_at_once(note) { is_third(written, note) }

  // Running out of memory changes nothing either, since the notes are written last.
  claim before write(_, _) { awkward_passages returned _ }

  places = places_on(pans)
  steps = steps_of(notes, phrase_starts, key_change, places)
  chosen = choose(steps, player, full_rest(places, player))
  passages = awkward_passages(steps, chosen, player)

  // Nothing fails or allocates from here on.
  for at, grip in chosen {
    invariant notes.size == written.size
      and every i in 0..notes.size { keeps_timing(written[i], notes[i]) }
    invariant every done in chosen[..at] {
      is_settled(notes, done.low.start, written, key_change, pans)
    }

    write(edit notes, grip.low)
    write(edit notes, grip.high)
  }

  passages
}

// Says whether the notes that start at one time keep the rules.
spec fn is_settled(
  notes: [Note],
  start: Int,
  written: [Note],
  key_change: Int,
  pans: [Pan],
) -> Bool {
  notes.size == written.size and every i in 0..notes.size {
    if written[i].start == start {
      is_transposed(written[i].pitch, key_change, notes[i].pitch)
        and is_played_on(notes[i], pans)
        and every j in 0..i { not clash(notes[i], notes[j]) }
    }
  }
}

fn steps_of(notes: [Note], phrase_starts: [Millis], key_change: i8, places: [Place]) -> List<Step>
    fails Unfit {
  claim if fails :not_on_pans(note) { has_no_place(notes, note, key_change, places) }
  claim if fails :too_many_at_once(note) { is_third(notes, note) }
  claim if succeeds { is_searchable(result) }
  claim if succeeds {
    every step in result {
      every grip in step.grips { grip.is_legal(notes, key_change, places) }
    }
  }

  claim if succeeds {
    every note in notes {
      any step in result {
        every grip in step.grips { grip.low.start == note.start }
      }
    }
  }

  marks = phrase_starts.sorted()
  var steps = List<Step>()
  for chord in chords_of(notes) {
    phrase = marks.partition_point(mark => mark <= chord.start)
    steps.push(Step { phrase, grips: grips_for(chord, notes, key_change, places) })
  }

  steps
}

fn write(edit notes: [Note], strike: Strike) {
  proved require strike.note < notes.size
  claim never panics
  claim never allocates

  notes[strike.note].pitch = strike.place.spot.pitch
  notes[strike.note].stroke = strike.stroke()
}
