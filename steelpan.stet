// Fits a steelband part to a player's pans after a change of key.

part proofs/awkward, proofs/steelpan

import ./awkward {
  Performance, crossed_by, is_listed, is_too_far, millimeters, millimeters_from, spot_of,
  stretched_by,
}
import ./chords { Chord, are_chords_of, chords_of }
import ./gaps { Gap, gap_between }
import ./grips {
  Grip, Octaves, Place, Strike, are_places_on, chord_fits, grips_for, has_each_octave,
  has_either_hand, has_no_place, keeps_to, places_on,
}
import ./passages { awkward_passages, hands_after, is_found_at, is_late_from, joins_late_from }
import ./pins { are_forced_by_pins, forced_hands }
import ./reach { Hands, Touch, full_rest }
import ./rolls { Hold, Rolls, rolls_of }
import ./rules {
  Section, can_move_together, clash, ends_a_pause, follows_pin, has_both_hands, in_one_phrase,
  in_one_section, interrupts, is_first_to_clash, is_first_without_a_hand, is_missing, is_played_on,
  is_third, is_transposed, keeps_timing, lacks_a_hand, release_of, section_fits,
}
import ./score { Hand, Millis, Note, Pan, Passage, Player, Spot, Trouble, Unfit }
import ./search {
  Step, are_together, choose, fits_whole, free_times, has_hands_for, interrupts_no_roll,
  is_playable, is_searchable, keeps_whole, may_hold_until, move_alike, needs_no_choice, starts,
}
import ./shape { Voice }

// Moves a part by `key_change` semitones, and then by whole octaves so that it fits `pans`. It
// rewrites each note's pitch and fills in its stroke, and returns the passages that remain
// awkward, in order of time. A note that has a `pinned_hand` gets that hand. If it fails, the notes
// are unchanged.
//
// It takes the pitches that it's given for the written ones. So to try another key or pin, fit a
// fresh copy of the written part, or the damage of the last fit won't be listed.
//
// A new phrase begins at each time in `phrase_starts`. Those and the notes may be in any order.
export fn fit_part(
  edit notes: [Note],
  phrase_starts: [Millis],
  key_change: i8,
  pans: [Pan],
  player: Player = Player {},
) -> List<Passage> fails Unfit {
  spec written = old notes

  claim never panics
  claim terminates

  claim notes.size == written.size
    and every i in 0..notes.size { keeps_timing(written[i], notes[i]) }
  claim if succeeds {
    every i in 0..notes.size { is_transposed(written[i].pitch, key_change, notes[i].pitch) }
  }

  claim if succeeds {
    every note in notes { is_played_on(note, pans) }
  }

  claim if succeeds {
    every i in 0..notes.size {
      every j in 0..i { not clash(notes[i], notes[j]) }
    }
  }

  // No hand strikes another note while it holds a roll.
  claim if succeeds {
    every i in 0..notes.size {
      every j in 0..notes.size { i == j or not interrupts(notes[i], notes[j], player) }
    }
  }

  // No pin is added, removed or changed, and each one is followed.
  claim every i in 0..notes.size { notes[i].pinned_hand == written[i].pinned_hand }
  claim if succeeds {
    every note in notes { follows_pin(note, note.stroke?.hand) }
  }

  // A phrase that fits whole in some octave moves whole. So does a run between pauses, even if its
  // phrase has to break.
  claim if succeeds {
    every section: Section {
      every i, a in written {
        every j, b in written {
          if can_move_together(section, a, b, written, phrase_starts, key_change, pans, player) {
            notes[i].pitch - a.pitch == notes[j].pitch - b.pitch
          }
        }
      }
    }
  }

  // Every awkward place that remains is listed, and nothing else is.
  claim if succeeds {
    Performance { written, notes, phrase_starts, pans, player }.is_covered_by(result)
  }

  claim if succeeds {
    every passage in result {
      every time: Millis {
        if passage.first <= time <= passage.last {
          Performance { written, notes, phrase_starts, pans, player }.is_awkward_at(
            passage.trouble, time,
          )
        }
      }
    }
  }

  // A refusal changes nothing, and names a note that no fit could play.
  claim if fails { notes == written }
  claim if fails :not_on_pans(note) {
    note < written.size and is_missing(written[note], key_change, pans)
  }

  claim if fails :too_many_at_once(note) { is_third(written, note) }
  claim if fails :no_free_hand(note) { is_first_without_a_hand(written, note, player) }
  claim if fails :pins_clash(note) { is_first_to_clash(written, note, player) }

  // Running out of memory changes nothing either, since the notes are written last.
  claim before write(_, _) { awkward_passages returned _ }
  claim before write_all(unwritten, _) { unwritten == written }

  places = places_on(pans)
  steps = steps_of(notes, phrase_starts, key_change, places, player)
  chosen = choose(steps, player, full_rest(places, player))
  passages = awkward_passages(steps, chosen, player)
  write_all(edit notes, chosen)

  spec fit = Fit {
    written,
    marks: phrase_starts,
    key_change,
    pans,
    player,
    places,
    steps,
    chosen,
    notes,
  }

  prove fit.is_sound()
  proof notes_are_legal(fit)
  proof rolls_are_not_interrupted(fit)
  proof pins_are_followed(fit)
  proof sections_move_whole(:phrase, fit)
  proof sections_move_whole(:run, fit)
  proof awkward_places_are_listed(fit, passages)
  proof found_places_are_awkward(fit)
  passages
}

fn steps_of(
  notes: [Note],
  phrase_starts: [Millis],
  key_change: i8,
  places: [Place],
  player: Player,
) -> List<Step> fails Unfit {
  claim if fails :not_on_pans(note) { has_no_place(notes, note, key_change, places) }
  claim if fails :too_many_at_once(note) { is_third(notes, note) }
  claim if fails :no_free_hand(note) { is_first_without_a_hand(notes, note, player) }
  claim if fails :pins_clash(note) { is_first_to_clash(notes, note, player) }
  claim if succeeds { is_searchable(result) }
  claim if succeeds {
    every at in 0..result.size { is_playable(result, at) }
  }

  claim if succeeds { follows_score(result, notes, phrase_starts, player) }
  claim if succeeds {
    every step in result { is_step_of(step, notes, key_change, places, player) }
  }

  chords = chords_of(notes)
  Rolls { holds, held_at } = rolls_of(chords, notes, player)
  forced = forced_hands(chords, held_at, notes, player)
  marks = phrase_starts.sorted()
  var steps = List<Step>()
  steps.reserve(chords.size)
  for at, chord in chords {
    // Each step so far has the grips that the search needs.
    invariant every step in steps {
      step.grips.size > 0
        and keeps_to(step.grips, forced)
        and is_step_of(step, notes, key_change, places, player)
    }

    invariant steps.size == at and every done in 0..at { steps[done].start == chords[done].start }
    invariant has_right_gaps(steps, notes, phrase_starts, player)

    proof gap_is_judged(chords, at, holds, notes, phrase_starts, marks, player)
    steps.push(Step {
      start: chord.start,
      gap: if at == 0 { :silence } else { gap_between(chords[at - 1], chord, holds, marks) },
      grips: grips_for(chord, notes, holds, forced, key_change, places),
    })
  }

  prove every at in 0..steps.size { is_playable(steps, at) } by {
    step_is_playable(steps, at, forced, notes, player)
  }

  steps
}

fn write_all(edit notes: [Note], chosen: [Grip]) {
  proved require every grip in chosen { grip.is_at(notes) }
  proved require every b in 0..chosen.size {
    every a in 0..b { chosen[a].low.start < chosen[b].low.start }
  }

  claim never panics
  claim never allocates
  claim notes.size == (old notes).size
    and every i in 0..notes.size { keeps_timing((old notes)[i], notes[i]) }
  claim every i in 0..notes.size { notes[i].pinned_hand == (old notes)[i].pinned_hand }
  claim every grip in chosen { is_written(grip.low, notes) and is_written(grip.high, notes) }

  for at, grip in chosen {
    // Each grip has notes of its own, so no write undoes an earlier one.
    invariant every done in 0..at {
      is_written(chosen[done].low, notes) and is_written(chosen[done].high, notes)
    }

    write(edit notes, grip.low)
    write(edit notes, grip.high)
  }
}

fn write(edit notes: [Note], strike: Strike) {
  notes[strike.note].pitch = strike.place.spot.pitch
  notes[strike.note].stroke = strike.stroke()
}
