import ./helpers { left, note, refusal, right, roll }

test "a chord whose notes are pinned to one hand is refused" {
  (first, second) = each((62, 64), (64, 62), (62, 62))
  (a, b) = (note(0, u8(first)), note(0, u8(second)))
  expect refusal([left(a), left(b)]) == :pins_clash(1)
  expect refusal([right(a), right(b)]) == :pins_clash(1)
  expect refusal([right(a), left(b)]) is none
}

test "a note that's pinned to a roll's hand is refused until the release" {
  held = left(roll(0, 60, 1000))
  expect refusal([held, left(note(each(0, 1, 749), 64))]) == :pins_clash(1)
  expect refusal([held, left(note(750, 64))]) is none
  expect refusal([held, right(note(749, 64))]) is none
}

test "notes under one roll are refused if they're pinned to different hands" {
  part = [roll(0, 60, 2000), left(note(500, 64))]
  expect refusal(part + [right(note(1749, 65))]) == :pins_clash(2)
  expect refusal(part + [right(note(1750, 65))]) is none
  expect refusal(part + [left(note(1749, 65))]) is none
}

test "pins can clash through any number of rolls that overlap" {
  count = each(3, 4, 101)
  var part = List.filled_by(count, i => roll(u32(1000 * i), 62, 1251))
  part[0].pinned_hand = :left
  part[count - 1].pinned_hand = if count % 2 == 0 { :left } else { :right }
  expect refusal(part) == :pins_clash(count - 1)

  // This roll is now released just as the next one starts.
  part[1].duration = 1250
  expect refusal(part) is none
}

test "a refusal names the first pin in the list that clashes with those before it" {
  part = [note(900, 62), note(0, 62), note(900, 64), note(0, 64)].map(left)
  expect refusal(part) == :pins_clash(2)
}

test "pins that clash are reported after a lack of hands, and before a missing pitch" {
  part = [note(0, 61), left(note(100, 62)), left(note(100, 64))]
  expect refusal(part + List.filled(3, note(9000, 60))) == :too_many_at_once(5)
  expect refusal(part + [roll(900, 60, 900), note(999, 62), note(999, 64)]) == :no_free_hand(5)
  expect refusal(part) == :pins_clash(2)
  expect refusal(part[..2]) == :not_on_pans(0)
}
