import ./helpers { fit, left, note, pan_of, refusal, right, roll }
import ./score { Stroke }

test "a pin is followed and stays on its note, and the stroke that it leaves is no pin" {
  fitted = fit([right(note(0, 60)), note(1000, 65)])
  expect fitted.outcome() == "RR"

  var notes = copy fitted.notes
  expect notes[0].pinned_hand == :right and notes[1].pinned_hand is none

  notes[0].pinned_hand = none
  expect fit(notes).outcome() == "LR"
}

test "the hands around a pin are chosen to suit it" {
  var part = [note(0, 62), note(125, 62), note(250, 64), note(375, 64)]
  expect fit(part).outcome() == "LLRR"
  part[1].pinned_hand = :right
  expect fit(part).outcome() == "RRLL"
}

test "a reach that pins make too fast is listed" {
  expect fit([left(note(0, 62)), left(note(289, 64))]).outcome() == "LL, fast_reach 0-289"
  expect fit([left(note(0, 62)), left(note(290, 64))]).outcome() == "LL"
}

test "a pin in a chord gives the other note the other hand, even if they cross" {
  expect fit([note(0, 62), left(note(0, 64))]).outcome() == "RL, crossed_hands 0-0"
  expect fit([right(note(0, 62)), note(0, 64)]).outcome() == "RL, crossed_hands 0-0"
}

test "pinned notes move an octave to avoid a reach" {
  pan = pan_of([(60, -600), (62, 600), (72, -100), (74, 100)])
  part = [note(0, 60), note(250, 62)]
  (free, pinned) = (fit(part, 0, [pan]), fit(part.map(right), 0, [pan]))
  expect free.outcome() == "LR" and free.pitches() == [60, 62]
  expect pinned.outcome() == "RR" and pinned.pitches() == [72, 74]
}

test "a roll's pin names the hand that starts it, and the other joins in" {
  expect fit([right(roll(0, 62, 1000)), note(1000, 64)]).outcome() == "RR, fast_reach 0-1000"
}

test "a pinned note gets the spot that suits its hand" {
  (hand, pan) = each((Hand.left, 0), (Hand.right, 1))
  part = [Note { ..note(0, 58), pinned_hand: hand }]
  fitted = fit(part, 2, [pan_of([(60, -300)]), pan_of([(60, 300)])])
  expect fitted.passages.is_empty() and fitted.pitches() == [60]
  expect fitted.notes[0].stroke == Stroke { hand, pan, spot: 0 }
}

test "a pin under a roll gives the roll the other hand, however long ago it began" {
  var part = [roll(0, 60, 30_000)] + List.filled_by(200, i => note(u32(100 + 100 * i), 65))
  expect fit(part).outcome().starts_with("L" + "R".repeat(200))
  part[200].pinned_hand = :left
  expect fit(part).outcome().starts_with("R" + "L".repeat(200))
}

test "a pin decides the hands of all the rolls that overlap their way to it" {
  var part = List.filled_by(100, i => roll(u32(1000 * i), u8(62 + 2 * (i % 2)), 1251))
  expect fit(part).outcome() == "LR".repeat(50)
  part[each(0, 50, 98)].pinned_hand = :right
  expect fit(part).outcome() == "RL".repeat(50) + ", crossed_hands 0-99000"
}

test "a chord whose notes are pinned to one hand is refused" {
  (first, second) = each((62, 64), (64, 62), (62, 62))
  (a, b) = (note(0, u8(first)), note(0, u8(second)))
  expect refusal([left(a), left(b)]) == :pins_clash(1)
  expect refusal([right(a), right(b)]) == :pins_clash(1)
  expect refusal([right(a), left(b)]) is none
}

test "a note that's pinned to a roll's hand is refused until the release" {
  held = left(roll(0, 60, 1000))
  expect refusal([held, left(note(each(0, 1, 749), 64))]) == :pins_clash(1)
  expect refusal([held, left(note(750, 64))]) is none
  expect refusal([held, right(note(749, 64))]) is none
}

test "notes under one roll are refused if they're pinned to different hands" {
  part = [roll(0, 60, 2000), left(note(500, 64))]
  expect refusal(part + [right(note(1749, 65))]) == :pins_clash(2)
  expect refusal(part + [right(note(1750, 65))]) is none
  expect refusal(part + [left(note(1749, 65))]) is none
}

test "pins can clash through any number of rolls that overlap" {
  count = each(3, 4, 101)
  var part = List.filled_by(count, i => roll(u32(1000 * i), 62, 1251))
  part[0].pinned_hand = :left
  part[count - 1].pinned_hand = if count % 2 == 0 { :left } else { :right }
  expect refusal(part) == :pins_clash(count - 1)

  // This roll is now released just as the next one starts.
  part[1].duration = 1250
  expect refusal(part) is none
}

test "a refusal names the first pin in the list that clashes with those before it" {
  part = [note(900, 62), note(0, 62), note(900, 64), note(0, 64)].map(left)
  expect refusal(part) == :pins_clash(2)
}

test "pins that clash are reported after a lack of hands, and before a missing pitch" {
  part = [note(0, 61), left(note(100, 62)), left(note(100, 64))]
  expect refusal(part + List.filled(3, note(9000, 60))) == :too_many_at_once(5)
  expect refusal(part + [roll(900, 60, 900), note(999, 62), note(999, 64)]) == :no_free_hand(5)
  expect refusal(part) == :pins_clash(2)
  expect refusal(part[..2]) == :not_on_pans(0)
}
