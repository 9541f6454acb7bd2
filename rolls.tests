import ./helpers { fit, note, pan_of, refusal, roll, row }

test "a note under two rolls is refused until one is released" {
  rolls = [roll(0, 62, 1000), roll(0, 64, each(1000, 9000))]
  expect refusal(rolls + [note(749, 65)]) == :no_free_hand(2)
  expect refusal(rolls + [note(750, 65)]) is none
}

test "the player's own release time decides when a hand is free" {
  part = [roll(0, 62, 1000), roll(0, 64, 1000), note(999, 65)]
  expect refusal(part, Player { release_time: 0 }) == :no_free_hand(2)
  expect refusal(part, Player { release_time: each(1, 1000, 65_535) }) is none
}

test "long notes that aren't marked keep no hand busy" {
  long = [roll(0, 62, 9000), roll(0, 64, 9000)].map(each => Note { ..each, rolled: false })
  expect refusal(long + [note(500, 65)]) is none
}

test "a refusal names the last in the list of the earliest chord that lacks a hand" {
  (first, second) = each((62, 64), (64, 62))
  part = [note(500, u8(first)), note(500, u8(second)), note(900, 62), note(900, 64)]
  expect refusal(part + [roll(0, 60, 2000)]) == :no_free_hand(1)
  expect refusal(part.reversed() + [roll(0, 60, 2000)]) == :no_free_hand(3)
}

test "three notes at once are reported first, and a missing pitch last" {
  part = [note(0, 61), roll(100, 60, 1000), note(200, 62), note(200, 64)]
  expect refusal(part + List.filled(3, note(9000, 60))) == :too_many_at_once(6)
  expect refusal(part) == :no_free_hand(3)
  expect refusal(part[..3]) == :not_on_pans(0)
}

test "a roll can be held past the last time that a note could start" {
  end = u32.max_value()
  expect refusal([roll(1000, 60, end), roll(end - 1, 62, end), note(end, 64)]) == :no_free_hand(2)
}

test "a reach after a roll is timed from the release, and listed from the start" {
  rolls = [roll(0, 62, 1000), roll(0, 64, 1000)]
  expect fit(rolls + [note(750, 65)]).outcome() == "LRR, fast_reach 0-750"
  expect fit(rolls + [note(939, 65)]).outcome() == "LRR, fast_reach 0-939"
  expect fit(rolls + [note(940, 65)]).outcome() == "LRR"
}

test "rolls that overlap take a hand each" {
  expect fit([roll(0, 60, 1250), roll(500, 65, 2000), roll(1500, 62, 1000)]).outcome() == "LRL"
}

test "a hand has no time to follow while it holds a roll, and then has the time since" {
  // These are 300 mm too far apart, which takes 100 ms.
  player = Player { max_span: 900 }
  expect fit([roll(0, 60, 9000), roll(5000, 65, 1000)], player: player).outcome()
    == "LR, wide_stretch 0-5000"

  rolls = [roll(0, 60, 5250), roll(0, 64, 1000)]
  expect fit(rolls + [note(5099, 65)], player: player).outcome() == "LRR, wide_stretch 0-5099"
  expect fit(rolls + [note(5100, 65)], player: player).outcome() == "LRR"
}

test "a tune over a roll all goes to the other hand, and is listed" {
  held = roll(0, 60, 2000)
  tune = [note(500, 64), note(625, 65), note(750, 64)]
  expect fit([held] + tune).outcome() == "LRRR, one_handed_roll 0-750, fast_reach 500-750"
  expect fit([Note { ..held, rolled: false }] + tune).outcome() == "LLRL"
}

test "a hand that holds a roll can't make way, however long ago it began" {
  expect fit([roll(0, 62, 3000), note(1000, 60), note(2000, 65)]).outcome()
    == "LRR, crossed_hands 0-1000, one_handed_roll 0-2000"
}

test "a plain note is listed only after the roll's start, and before its release" {
  held = roll(100, 62, 1250)
  expect fit([held, note(100, 64)]).outcome() == "LR"
  expect fit([held, note(101, 64)]).outcome() == "LR, one_handed_roll 100-101"
  expect fit([held, note(1099, 64)]).outcome() == "LR, one_handed_roll 100-1099"
  expect fit([held, note(500, 64), note(1100, 64)]).outcome() == "LRR, one_handed_roll 100-500"
}

test "a part moves an octave to close a stretch from the longest roll" {
  pan = pan_of([(60, -900), (62, 900), (72, -100), (74, 100)])
  fitted = fit([roll(1000, 60, u32.max_value()), note(2000, 62)], 0, [pan])
  expect fitted.outcome() == "LR, one_handed_roll 1000-2000" and fitted.pitches() == [72, 74]
}

test "both hands leave a roll that they share at its release" {
  part = [roll(0, 62, 1000), note(1000, 64)]
  expect fit(part).outcome() == "LR, fast_reach 0-1000"
  expect fit(part, player: Player { release_time: 289 }).outcome() == "LR, fast_reach 0-1000"
  expect fit(part, player: Player { release_time: 290 }).outcome() == "LR"
}

test "the other hand has until the release to join in, unless the note is too short to roll" {
  expect fit([note(0, 65), roll(125, 60, each(251, 614))]).outcome() == "RL, fast_reach 0-125"
  expect fit([note(0, 65), roll(125, 60, each(250, 615))]).outcome() == "RL"
}

test "a hand joins in from a plain note of the roll's own chord" {
  expect fit([roll(7, 60, 739), note(7, 65)]).outcome() == "LR, fast_reach 7-7"
  expect fit([note(7, 60), roll(7, 65, 739)]).outcome() == "LR, fast_reach 7-7"
  expect fit([roll(7, 60, 740), note(7, 65)]).outcome() == "LR"
}

test "no hand joins in a roll that overlaps another, even by a millisecond" {
  expect fit([roll(0, 65, 1250), roll(1000, 60, 300)]).outcome() == "RL, fast_reach 0-1000"
  expect fit([roll(0, 65, 1251), roll(1000, 60, 300)]).outcome() == "RL"
}

// On a pan of one octave, each note has only one pitch to go to.
fn crossings(part: [Note]) -> List<(Millis, Millis)> {
  fit(part, 0, [row(60, 71)]).times_of(:crossed_voices)
}

test "a note crosses a roll if it leaves its side of it, even to double it" {
  held = roll(0, 65, 2000)
  expect crossings([held, note(500, each(72, 77, 53, 59))]) == [(0, 500)]
  expect crossings([held, roll(500, each(72, 77, 53, 59), 9000)]) == [(0, 500)]
  expect crossings([held, note(500, each(66, 78, 65, 64, 52))]).is_empty()
}

test "a note crosses a roll only after the roll's start, and before its release" {
  held = roll(100, 65, 1250)
  expect crossings([held, note(each(99, 100, 1100), 72)]).is_empty()
  expect crossings([held, note(101, 72)]) == [(100, 101)]
  expect crossings([held, note(1099, 72)]) == [(100, 1099)]
}

test "a note crosses only the roll of a chord that's still held" {
  expect crossings([roll(0, 62, 2000), roll(0, 69, 500), note(500, 76)]).is_empty()
  expect crossings([roll(0, 62, 500), roll(0, 69, 2000), note(500, 76)]) == [(0, 500)]
}

test "crossings are one passage only if they share a note" {
  first = [roll(0, 65, 2000), note(500, 72), note(1000, 67)]
  expect crossings(first + [roll(1500, 74, 2000), note(2500, 71)]) == [(0, 2500)]
  expect crossings(first + [roll(1500, 71, 2000), note(2500, 72)]) == [(0, 500), (1500, 2500)]
}
