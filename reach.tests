import ./score { Spot }

const player = Player { hand_speed: 2000, strike_time: 100, max_span: 1000, max_crossing: 200 }

fn strike(hand: Hand, start: Millis, x: i16, y: i16) -> Strike {
  place = Place { pan: 0, index: 0, spot: Spot { pitch: 60, x, y } }
  Strike { note: 0, start, octaves: 0, hand, place }
}

fn both(left: Strike, right: Strike) -> Hands { Hands {}.after_strike(left).after_strike(right) }

test "a hand needs its strike time plus its travel time" {
  hands = Hands {}.after_strike(strike(:left, 0, 0, 0))
  expect hands.reach_for(strike(:left, 350, 300, 400), player).lateness() == 0
  expect hands.reach_for(strike(:left, 349, 300, 400), player).lateness() == 1
  expect hands.reach_for(strike(:right, 1, 300, 400), player).lateness() == 0
}

test "a reach is hasty until the hand has twice the time that it needs" {
  hands = Hands {}.after_strike(strike(:left, 0, 0, 0))
  expect hands.reach_for(strike(:left, 350, 300, 400), player).haste() == 350
  expect hands.reach_for(strike(:left, 699, 300, 400), player).haste() == 1
  expect hands.reach_for(strike(:left, 900, 300, 400), player).haste() == 0
}

test "hands may cross a little, and further if the first has had time to make way" {
  expect both(strike(:left, 0, 100, 0), strike(:right, 0, -100, 0)).crossing(player) == 0
  expect both(strike(:left, 0, 101, 0), strike(:right, 0, -100, 0)).crossing(player) == 1
  expect both(strike(:left, 50, 200, 0), strike(:right, 0, -100, 0)).crossing(player) == 0
  expect both(strike(:left, 49, 200, 0), strike(:right, 0, -100, 0)).crossing(player) == 1
}

test "hands may be a span apart, and further if the first has had time to follow" {
  expect both(strike(:left, 0, 0, 0), strike(:right, 0, 600, 800)).stretch(player) == 0
  expect both(strike(:left, 0, 0, 0), strike(:right, 0, 1001, 0)).stretch(player) == 1
  expect both(strike(:left, 0, 0, 0), strike(:right, 50, 1100, 0)).stretch(player) == 0
}

test "after a full rest, a hand's last strike doesn't matter" (a: Spot, b: Spot, anyone: Player) {
  rest = full_rest([a, b].map(spot => Place { pan: 0, index: 0, spot }), anyone)
  hands = Hands {}.after_strike(strike(:left, 0, a.x, a.y))
  again = strike(:left, u32(rest), b.x, b.y)
  expect hands.reach_for(again, anyone).lateness() == 0
    and hands.reach_for(again, anyone).haste() == 0

  joined = hands.after_strike(Strike { ..again, hand: :right })
  expect joined.crossing(anyone) == 0 and joined.stretch(anyone) == 0
}
