import ./helpers { Offset, fit, four_spots, left, note, pan_of, right, roll }
import ./score { Pan, Spot }

const player = Player { hand_speed: 2000, strike_time: 100, max_span: 1000, max_crossing: 200 }

fn strike(hand: Hand, start: Millis, x: i16, y: i16) -> Strike {
  place = Place { pan: 0, index: 0, spot: Spot { pitch: 60, x, y } }
  Strike { note: 0, start, octaves: 0, hand, place }
}

fn both(left: Strike, right: Strike) -> Hands { Hands {}.after_strike(left).after_strike(right) }

test "a hand needs its strike time plus its travel time" {
  hands = Hands {}.after_strike(strike(:left, 0, 0, 0))
  expect hands.reach_for(strike(:left, 350, 300, 400), player).lateness() == 0
  expect hands.reach_for(strike(:left, 349, 300, 400), player).lateness() == 1
  expect hands.reach_for(strike(:right, 1, 300, 400), player).lateness() == 0
}

test "a reach is hasty until the hand has twice the time that it needs" {
  hands = Hands {}.after_strike(strike(:left, 0, 0, 0))
  expect hands.reach_for(strike(:left, 350, 300, 400), player).haste() == 350
  expect hands.reach_for(strike(:left, 699, 300, 400), player).haste() == 1
  expect hands.reach_for(strike(:left, 900, 300, 400), player).haste() == 0
}

test "hands may cross a little, and further if the first has had time to make way" {
  expect both(strike(:left, 0, 100, 0), strike(:right, 0, -100, 0)).crossing(player) == 0
  expect both(strike(:left, 0, 101, 0), strike(:right, 0, -100, 0)).crossing(player) == 1
  expect both(strike(:left, 50, 200, 0), strike(:right, 0, -100, 0)).crossing(player) == 0
  expect both(strike(:left, 49, 200, 0), strike(:right, 0, -100, 0)).crossing(player) == 1
}

test "hands may be a span apart, and further if the first has had time to follow" {
  expect both(strike(:left, 0, 0, 0), strike(:right, 0, 600, 800)).stretch(player) == 0
  expect both(strike(:left, 0, 0, 0), strike(:right, 0, 1001, 0)).stretch(player) == 1
  expect both(strike(:left, 0, 0, 0), strike(:right, 50, 1100, 0)).stretch(player) == 0
}

test "after a full rest, a hand's last strike doesn't matter" (a: Spot, b: Spot, anyone: Player) {
  rest = full_rest([a, b].map(spot => Place { pan: 0, index: 0, spot }), anyone)
  hands = Hands {}.after_strike(strike(:left, 0, a.x, a.y))
  again = strike(:left, u32(rest), b.x, b.y)
  expect hands.reach_for(again, anyone).lateness() == 0
    and hands.reach_for(again, anyone).haste() == 0

  joined = hands.after_strike(Strike { ..again, hand: :right })
  expect joined.crossing(anyone) == 0 and joined.stretch(anyone) == 0

  passed = hands.after_strike(strike(:right, 1, b.x, b.y))
  expect passed.reach_for(strike(:left, u32(rest), a.x, b.y), anyone).lateness() == 0
}

test "a hand that makes way needs time to come back, even if the crossing is listed too" {
  // The first hand goes 950 mm aside and 950 mm back, which needs 724 ms.
  expect there_and_back(316) == "LRL, fast_reach 0-632, crossed_hands 0-632"
  expect there_and_back(317) == "LRL, fast_reach 0-634"
  expect there_and_back(361) == "LRL, fast_reach 0-722"
  expect there_and_back(362) == "LRL"
}

fn there_and_back(gap: Millis) -> Text {
  fit([left(note(0, 65)), right(note(gap, 60)), left(note(2 * gap, 65))]).outcome()
}

test "a hand makes way straight sideways, and goes on from there" {
  // The right hand goes 950 mm aside and 500 mm on, which needs 574 ms.
  pan = Pan { spots: four_spots.spots + [Spot { pitch: 67, x: 50, y: 800 }] }
  opening = [right(note(0, 60)), left(note(317, 65))]
  expect fit(opening + [right(note(573, 67))], 0, [pan]).outcome() == "RLR, fast_reach 0-573"
  expect fit(opening + [right(note(574, 67))], 0, [pan]).outcome() == "RLR"
}

test "a hand makes way only for a note that starts after it has left its spot" {
  // The roll is released at 1000, and the other hand's first note keeps it from joining in.
  opening = [left(roll(0, 65, 1250)), right(note(1, 65))]
  back = left(note(1500, 65))
  expect fit(opening + [right(note(1000, 60)), back]).outcome()
    == "LRRL, crossed_hands 0-1000, one_handed_roll 0-1"
  expect fit(opening + [right(note(1001, 60)), back]).outcome()
    == "LRRL, fast_reach 0-1500, crossed_hands 0-1001, one_handed_roll 0-1"

  chord = [left(note(0, 65)), right(note(0, 60))]
  expect fit(chord + [left(note(500, 65))]).outcome() == "LRL, crossed_hands 0-0"
}

test "a hand makes way after a roll that both hands shared" {
  opening = [left(roll(0, 65, 1250)), right(note(1490, 60))]
  expect fit(opening + [left(note(1723, 65))]).outcome()
    == "LRL, fast_reach 0-1723, crossed_hands 1490-1723"
  expect fit(opening + [left(note(1724, 65))]).outcome() == "LRL, crossed_hands 1490-1724"
}

test "a hand comes back into a chord" {
  opening = [left(note(0, 65)), right(note(317, 60))]
  expect fit(opening + [left(note(623, 64)), note(623, 65)]).outcome() == "LRLR, fast_reach 0-623"
  expect fit(opening + [left(note(624, 64)), note(624, 65)]).outcome() == "LRLR, fast_reach 317-624"
}

test "only the other hand's latest note before the strike counts" {
  opening = [left(note(0, 65)), right(note(317, 60))]
  back = left(note(700, 65))
  expect fit(opening + [right(note(699, 65)), back]).outcome() == "LRRL, fast_reach 317-699"
  expect fit(opening + [right(note(700, 65)), back]).outcome() == "LRRL, fast_reach 0-700"
}

test "a hand that follows a stretch or joins in a roll needs no way back" {
  stretched = [left(note(0, 60)), right(note(317, 65)), left(note(634, 60))]
  expect fit(stretched, player: Player { max_span: 250 }).outcome() == "LRL"

  // The left hand has 400 ms to join in, from 300 mm away.
  joined = [left(note(0, 65)), right(note(317, 60)), right(roll(318, 64, 332))]
  expect fit(joined).outcome() == "LRR, fast_reach 317-318"
}

// Says whether the default player's hand could strike at `from`, be clear of the other hand at
// `past` after `before` milliseconds, and strike at `to` after `after` more. This doesn't use the
// rule on making way, but follows where the hand could be.
fn can_play(hand: Hand, from: Int, past: Int, to: Int, before: Int, after: Int) -> Bool {
  // It goes 3 mm a millisecond, and may cross by 250 mm. Its 90 ms to strike may be spent any time.
  for spent in 0..=90 {
    var low = from - 3 * (before - spent), high = from + 3 * (before - spent)
    if hand == :left { high = min(high, past + 250) } else { low = max(low, past - 250) }
    on = 3 * (after - (90 - spent))
    if low <= high and low - on <= to <= high + on { return true }
  }

  false
}

test "hands that take turns on a row have nothing listed just when they could really play it" (
  places: [Offset; 3],
  hand: Hand,
) {
  [from, past, to] = places.map(place => 150 * place) else panic("there are three places")
  pan = pan_of([(60, from), (62, past), (64, to)])
  for before in 120..500 by 45 {
    for after in 120..500 by 45 {
      var part = [note(0, 60), note(u32(before), 62), note(u32(before + after), 64)]
      for i in 0..3 {
        part[i].pinned_hand = if i == 1 { hand.other() } else { hand }
      }

      is_clear = fit(part, 0, [pan]).outcome() is "LRL" | "RLR"
      expect is_clear == can_play(hand, from, past, to, before, after)
    }
  }
}
