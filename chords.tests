import ./helpers { note }

expect chords_of([]).is_empty()

test "chords come in order of time, whatever the order of the notes" {
  expect chords_of([note(500, 64), note(0, 60), note(500, 67)])
    == [Chord { start: 0, low: 1, high: 1 }, Chord { start: 500, low: 0, high: 2 }]
}

test "a chord's low note is the lower pitch, or the earlier of two that are the same" {
  expect chords_of([note(0, 67), note(0, 60)]) == [Chord { start: 0, low: 1, high: 0 }]
  expect chords_of([note(0, 60), note(0, 60)]) == [Chord { start: 0, low: 0, high: 1 }]
}

test "a third note at one time is refused" {
  notes = [note(0, 60), note(9, 62), note(0, 64), note(0, 67)]
  expect chords_of(notes) fails :too_many_at_once(3)
}
