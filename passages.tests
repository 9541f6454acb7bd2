import ./helpers { fit, note, pan_of, roll, row, tune }
import ./score { Millis, Note, Pan, Spot }

fn passage(trouble: Trouble, first: Millis, last: Millis) -> Passage {
  Passage { trouble, first, last }
}

test "a comfortable part has no passages, even if it moved" {
  expect fit(tune([48, 52, 55, 52], 125), 0, [row(60, 88)]).passages.is_empty()
}

test "a break is listed inside a phrase, and not between two" {
  part = tune([60, 62, 79, 81])
  expect fit(part, 0, [row(60, 80)]).passages == [passage(:changed_shape, 1000, 2000)]
  expect fit(part, 0, [row(60, 80)], [2000]).passages.is_empty()
}

test "a chord that had to be inverted is listed" {
  expect fit([note(7, 67), note(7, 72)], 0, [row(60, 71)]).passages
    == [passage(:changed_shape, 7, 7)]
}

// On a pan of one octave, each note has only one pitch to go to.
test "a join that's played wider is listed, whichever way it goes" {
  leap = [passage(:leap_at_join, 0, 1000)]
  expect fit(tune([71, 72]), 0, [row(60, 71)], [1000]).passages == leap
  expect fit(tune([60, 59]), 0, [row(60, 71)], [1000]).passages == leap
}

test "a join that's narrower or just as wide has no leap, even if it turns" {
  expect fit(tune([each(63, 66), 72]), 0, [row(60, 71)], [1000]).passages.is_empty()
}

test "chords that start over a second apart are no join, however long the first lasts" {
  part = [Note { start: 0, duration: 1001, pitch: 71 }, note(1001, 72)]
  expect fit(part, 0, [row(60, 71)], [500]).passages.is_empty()
}

test "a join's second is counted from the release, and a chord before that is near enough" {
  expect fit([roll(0, 71, 1250), note(2000, 72)], 0, [row(60, 71)], [500]).passages
    == [passage(:leap_at_join, 0, 2000)]
  expect fit([roll(0, 71, 1249), note(2000, 72)], 0, [row(60, 71)], [500]).passages.is_empty()
  expect fit([roll(0, 71, 9000), note(2000, 72)], 0, [row(60, 71)], [500]).passages
    == [Trouble.leap_at_join, :one_handed_roll, :crossed_voices].map(each => passage(each, 0, 2000))
}

test "a chord's latest release makes the join, even if the leap is in its other line" {
  (low, high) = each((1250, 500), (500, 1250))
  part = [roll(0, 62, u32(low)), roll(0, 71, u32(high)), note(2000, 72)]
  expect fit(part, 0, [row(60, 71)], [500]).passages == [passage(:leap_at_join, 0, 2000)]
}

test "a roll from before the phrase's last chord makes no join" {
  part = [roll(0, 69, 9000), note(500, 71), note(2000, 72)]
  expect fit(part, 0, [row(60, 71)], [1000]).passages
    == [passage(:one_handed_roll, 0, 2000), passage(:crossed_voices, 0, 2000)]
}

test "a join has one leap, if either line widens or both do, however many marks it has" {
  (low, high) = each((69, 72), (72, 83), (72, 74))
  part = [note(0, 69), note(0, 71), note(500, u8(low)), note(500, u8(high))]
  expect fit(part, 0, [row(60, 71)], [100, 500, 500]).times_of(:leap_at_join) == [(0, 500)]
}

test "the lines at a join follow the written notes of a chord that had to be inverted" {
  // The bottom line still repeats its 67, though the lowest pitches played are 60 and then 64.
  part = [note(0, 67), note(0, 72), note(500, 67), note(500, 76)]
  expect fit(part, 0, [row(60, 71)], [500]).passages
    == [passage(:changed_shape, 0, 0), passage(:changed_shape, 500, 500)]
}

test "leaps are one passage only if they share a chord" {
  expect fit(tune([71, 72, 71, 71, 72]), 0, [row(60, 71)], [1000, 2000, 3000, 4000]).passages
    == [passage(:leap_at_join, 0, 2000), passage(:leap_at_join, 3000, 4000)]
}

test "each burst that's too fast is one passage" {
  part = [0, 40, 80, 120, 1000, 2000, 2040, 2080].map(start => note(u32(start), 60))
  expect fit(part, 0, [row(60, 71)]).passages
    == [passage(:fast_reach, 0, 120), passage(:fast_reach, 2000, 2080)]
}

test "a chord that's too wide is listed" {
  pan = pan_of([(60, -900), (64, 900)])
  expect fit([note(5, 60), note(5, 64)], 0, [pan]).passages == [passage(:wide_stretch, 5, 5)]
}

test "the player's own span decides what's too wide" {
  chord = [note(5, 60), note(5, 64)]
  pan = pan_of([(60, -300), (64, 300)])
  expect fit(chord, 0, [pan], player: Player { max_span: 600 }).passages.is_empty()
  expect fit(chord, 0, [pan], player: Player { max_span: 599 }).passages
    == [passage(:wide_stretch, 5, 5)]
}

test "the player's own speed and strike time decide what's too fast" {
  // The right hand has 200 ms to go 300 mm.
  part = [note(0, 60), note(0, 64), note(200, 60), note(200, 67)]
  pan = pan_of([(60, -100), (64, 100), (67, 400)])
  late = [passage(:fast_reach, 0, 200)]
  expect fit(part, 0, [pan], player: Player { hand_speed: 2728 }).passages.is_empty()
  expect fit(part, 0, [pan], player: Player { hand_speed: 2727 }).passages == late
  expect fit(part, 0, [pan], player: Player { strike_time: 100 }).passages.is_empty()
  expect fit(part, 0, [pan], player: Player { strike_time: 101 }).passages == late
}

test "hands that cross to avoid two late reaches are listed" {
  corners = [(60, -200, 0), (62, 200, 1200), (64, 200, 0), (65, -200, 1200)]
  pan = Pan {
    spots: corners.map(((pitch, x, y)) => Spot { pitch: u8(pitch), x: i16(x), y: i16(y) }),
  }

  part = [note(0, 60), note(0, 62), note(300, 64), note(300, 65)]
  expect fit(part, 0, [pan]).passages is [only] and only.trouble == :crossed_hands

  // They cross by 400 mm, which some players don't mind.
  expect fit(part, 0, [pan], player: Player { max_crossing: 400 }).passages.is_empty()
  expect fit(part, 0, [pan], player: Player { max_crossing: 399 }).passages
    == fit(part, 0, [pan]).passages
}

test "passages are merged only if they have the same trouble and share a note" {
  found = [
    passage(:fast_reach, 20, 30),
    passage(:wide_stretch, 10, 25),
    passage(:fast_reach, 0, 40),
    passage(:fast_reach, 40, 50),
    passage(:fast_reach, 51, 60),
  ]

  expect merged(found)
    == [passage(:fast_reach, 0, 50), passage(:wide_stretch, 10, 25), passage(:fast_reach, 51, 60)]
}
