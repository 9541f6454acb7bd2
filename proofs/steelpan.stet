// Carries what's proved of the chosen grips over to the notes that the caller gets back.

part of steelpan

// Says whether the step has legal grips for the notes at its start, and leaves out no octave that
// they could all move by.
spec fn is_step_of(
  step: Step,
  notes: [Note],
  key_change: Int,
  places: [Place],
  player: Player,
) -> Bool {
  every grip in step.grips {
    grip.low.start == step.start
      and grip.is_legal(notes, key_change, places)
      and has_holds_of(grip, notes, player)
  } and has_each_octave(step.grips, step.start, notes, key_change, places)
}

spec fn has_holds_of(grip: Grip, notes: [Note], player: Player) -> Bool {
  grip.low.hold.is_of(grip.low.note, notes, player)
    and grip.high.hold.is_of(grip.high.note, notes, player)
}

// Says whether there's one step for each chord, in order of time, and with the right gap before it.
spec fn follows_score(steps: [Step], notes: [Note], marks: [Millis], player: Player) -> Bool {
  every note in notes {
    any step in steps { step.start == note.start }
  }
    and every b in 0..steps.size {
      every a in 0..b { steps[a].start < steps[b].start }
    }
    and has_right_gaps(steps, notes, marks, player)
}

spec fn has_right_gaps(steps: [Step], notes: [Note], marks: [Millis], player: Player) -> Bool {
  every at in 1..steps.size {
    is_gap(steps[at].gap, steps[at - 1].start, steps[at].start, notes, marks, player)
  }
}

// Says whether this is the gap between the neighboring chords at two times, in rules.stet's terms.
spec fn is_gap(
  gap: Gap,
  from: Int,
  to: Int,
  notes: [Note],
  marks: [Millis],
  player: Player,
) -> Bool {
  (gap is :in_run | :pause) == in_one_phrase(from, to, marks)
    and (gap is :pause | :silence) == ends_a_pause(to, notes, player)
}

proof fn gap_is_judged(
  chords: [Chord],
  at: Size,
  holds: [Hold],
  notes: [Note],
  marks: [Millis],
  sorted_marks: [Millis],
  player: Player,
) {
  require are_chords_of(chords, notes), at < chords.size
  require holds.size == notes.size, every i, hold in holds { hold.is_of(i, notes, player) }
  require is_permutation(marks, sorted_marks), sorted_marks.is_sorted()
  claim if at > 0 {
    gap = gap_between(chords[at - 1], chords[at], holds, sorted_marks)
    is_gap(gap, chords[at - 1].start, chords[at].start, notes, marks, player)
  }
}

// Says whether the steps are in order, and each of their grips is timed as its chord is.
spec fn are_timed_by(steps: [Step], notes: [Note], player: Player) -> Bool {
  every b in 0..steps.size {
    every a in 0..b { steps[a].start < steps[b].start }
  }
    and every step in steps {
      step.grips.size > 0
        and every grip in step.grips { is_timed_by(grip, step.start, notes, player) }
    }
}

spec fn is_timed_by(grip: Grip, start: Millis, notes: [Note], player: Player) -> Bool {
  grip.low.start == start
    and grip.high.start == start
    and Chord { start, low: grip.low.note, high: grip.high.note }.is_of(notes)
    and has_holds_of(grip, notes, player)
    and if grip.is_single() { grip.low == grip.high } else { grip.low.hand != grip.high.hand }
}

// Each hand that the search counts as busy at `time` has a roll of its own to hold.
proof fn busy_hands_hold_rolls(
  steps: [Step],
  count: Int,
  time: Millis,
  notes: [Note],
  player: Player,
) {
  require are_timed_by(steps, notes, player), 0 <= count < steps.size
  claim time >= free_times(steps, count).1 or any note in notes {
    note.start < steps[count].start and time < release_of(note, player)
  }

  claim time >= free_times(steps, count).0 or any i, a in notes {
    any j, b in notes {
      i != j
        and max(a.start, b.start) < steps[count].start
        and time < min(release_of(a, player), release_of(b, player))
    }
  }

  decreases count

  if count > 0 { busy_hands_hold_rolls(steps, count - 1, time, notes, player) }
}

proof fn step_is_playable(steps: [Step], at: Int, forced: [Hand?], notes: [Note], player: Player) {
  require are_timed_by(steps, notes, player), 0 <= at < steps.size
  require are_forced_by_pins(forced, notes, player),
    every step in steps { keeps_to(step.grips, forced) }
  require every i in 0..notes.size { not lacks_a_hand(notes, i, player) }
  claim is_playable(steps, at)

  busy_hands_hold_rolls(steps, at, steps[at].start, notes, player)
  prove every grip in steps[at].grips { has_hands_for(grip, steps, at) } by {
    prove is_timed_by(grip, steps[at].start, notes, player)
    prove not lacks_a_hand(notes, grip.low.note, player)
  }
}

spec fn is_written(strike: Strike, notes: [Note]) -> Bool {
  strike.note < notes.size
    and notes[strike.note].pitch == strike.place.spot.pitch
    and notes[strike.note].stroke == strike.stroke()
}

// What one call of fit_part was given, what it worked out, and the notes that it left.
spec data Fit {
  written: List<Note>,
  marks: List<Millis>,
  key_change: i8,
  pans: List<Pan>,
  player: Player,
  places: List<Place>,
  steps: List<Step>,
  chosen: List<Grip>,
  notes: List<Note>,
}

// Says whether the notes are what comes of playing `chosen[at]` at each `steps[at]`.
spec fn Fit.is_sound(self) -> Bool {
  are_places_on(@places, @pans)
    and follows_score(@steps, @written, @marks, @player)
    and @notes.size == @written.size
    and every i in 0..@notes.size { keeps_timing(@written[i], @notes[i]) }
    and @chosen.size == @steps.size
    and interrupts_no_roll(@chosen)
    and every at, grip in @chosen {
      grip.low.start == @steps[at].start
        and grip.is_legal(@written, @key_change, @places)
        and has_holds_of(grip, @notes, @player)
        and is_written(grip.low, @notes)
        and is_written(grip.high, @notes)
    }
}

spec fn Fit.has_its_steps(self) -> Bool {
  every step in @steps {
    step.grips.size > 0 and is_step_of(step, @written, @key_change, @places, @player)
  }
}

// Returns the index of the step that has the note's start.
spec fn Fit.step_of(self, note: Note) -> Int {
  @steps.find_where(step => step.start == note.start) else 0
}

proof fn note_is_played(fit: Fit, i: Size) {
  require fit.is_sound(), i < fit.notes.size

  spec at = fit.step_of(fit.notes[i])
  claim 0 <= at < fit.steps.size and fit.steps[at].start == fit.notes[i].start
  claim fit.chosen[at].low.note == i or fit.chosen[at].high.note == i
}

proof fn notes_are_legal(fit: Fit) {
  require fit.is_sound()
  claim every i, note in fit.notes {
    is_transposed(fit.written[i].pitch, fit.key_change, note.pitch)
      and is_played_on(note, fit.pans)
      and every j in 0..i { not clash(note, fit.notes[j]) }
  }
}

proof fn rolls_are_not_interrupted(fit: Fit) {
  require fit.is_sound()
  claim every i, note in fit.notes {
    every j, roll in fit.notes { i == j or not interrupts(note, roll, fit.player) }
  }
}

proof fn pins_are_followed(fit: Fit) {
  require fit.is_sound()
  claim every i, note in fit.notes { follows_pin(fit.written[i], note.stroke?.hand) }
}

// Two steps are in one phrase just if each gap between them is within a phrase.
proof fn phrase_is_judged(fit: Fit, first: Int, last: Int) {
  require fit.is_sound(), 0 <= first <= last < fit.steps.size
  claim are_together(:phrase, fit.steps, first, last)
    == in_one_phrase(fit.steps[first].start, fit.steps[last].start, fit.marks)
  decreases last

  if first < last { phrase_is_judged(fit, first, last - 1) }
}

proof fn section_is_judged(section: Section, fit: Fit, a: Int, b: Int) {
  require fit.is_sound(), 0 <= a < fit.steps.size, 0 <= b < fit.steps.size

  spec (from, to) = (fit.steps[a].start, fit.steps[b].start)
  claim are_together(section, fit.steps, a, b)
    == in_one_section(section, from, to, fit.written, fit.marks, fit.player)

  phrase_is_judged(fit, min(a, b), max(a, b))
}

// Says whether the section that `time` is in would all be on the pans, if it moved by `octaves`.
spec fn Fit.has_room_for(self, section: Section, time: Int, octaves: Int) -> Bool {
  section_fits(section, time, @written, @marks, @key_change + 12 * octaves, @pans, @player)
}

proof fn steps_fit_whole(section: Section, fit: Fit, at: Int, octaves: Octaves) {
  require fit.is_sound(), fit.has_its_steps(), 0 <= at < fit.steps.size
  require fit.has_room_for(section, fit.steps[at].start, octaves)
  claim fits_whole(section, fit.steps, at, octaves)

  prove every other, step in fit.steps {
    if are_together(section, fit.steps, at, other) {
      chord_fits(step.start, fit.written, fit.key_change + 12 * octaves, fit.places)
    }
  } by {
    section_is_judged(section, fit, at, other)
  }
}

proof fn sections_move_whole(section: Section, fit: Fit) {
  require fit.is_sound(), fit.has_its_steps(), keeps_whole(section, fit.chosen, fit.steps)
  claim every i, a in fit.written {
    every j, b in fit.written {
      if can_move_together(
        section, a, b, fit.written, fit.marks, fit.key_change, fit.pans, fit.player,
      ) {
        fit.notes[i].pitch - a.pitch == fit.notes[j].pitch - b.pitch
      }
    }
  } by {
    note_is_played(fit, i)
    note_is_played(fit, j)
    (from, to) = (fit.step_of(fit.notes[i]), fit.step_of(fit.notes[j]))
    section_is_judged(section, fit, from, to)
    prove every octaves: Int {
      if fit.has_room_for(section, a.start, octaves) {
        move_alike(fit.chosen[min(from, to)], fit.chosen[max(from, to)])
      }
    } by {
      steps_fit_whole(section, fit, from, octaves)
    }
  }
}
