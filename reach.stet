// Follows a player's hands from chord to chord, and says what's awkward for them.

import ./grips { Grip, Place, Strike }
import ./score { Hand, Millis, Player }
import ./shape { Voice, voice_of }

// A roll that a hand plays: the milliseconds from its start to its release, and its voice.
pub data Roll { length: Millis, voice: Voice }

// Where and when a hand struck, and its roll unless the note was plain.
pub data Touch { time: Millis, roll: Roll? = none, x: i16, y: i16 }

pub fn Touch.release(self) -> Int { Int(@time) + (@roll?.length else 0) }

// The last note that each hand struck or joined in. It's none if the hand is free to be anywhere.
pub data Hands { left: Touch? = none, right: Touch? = none }

pub fn Hands.last(self, hand: Hand) -> Touch? {
  if hand is :left { @left } else { @right }
}

// Returns when the hand is free to strike again.
pub fn Hands.free_from(self, hand: Hand) -> Int {
  last = @last(hand) else return 0
  last.release()
}

// Says whether none of the grip's strikes is for a hand that's holding a roll.
pub fn Hands.can_play(self, grip: Grip) -> Bool {
  max(@free_from(grip.low.hand), @free_from(grip.high.hand)) <= grip.low.start
}

// Returns the earlier roll that's still held as the grip starts. That leaves only one hand for the
// grip, so `grip.low` is then its only note.
pub fn Hands.held_roll(self, grip: Grip) -> Touch? {
  if_later(@last(grip.low.hand.other()), grip.low.start)
}

// Says whether the grip's one note crosses the voice of a held roll.
pub fn Hands.crosses_roll(self, grip: Grip) -> Bool {
  @held_roll(grip)?.roll is some(held) and voice_of(grip.low).crosses(held.voice)
}

// Returns where the hands are as the grip starts, before any hand joins in.
pub fn Hands.striking(self, grip: Grip) -> Hands {
  low = @after_strike(grip.low)
  if grip.is_single() { low } else { low.after_strike(grip.high) }
}

// Returns where the hands set out from for the next chord.
pub fn Hands.after(self, grip: Grip) -> Hands {
  roll = grip.shared_roll() else return @striking(grip)
  Hands { left: touch_of(roll), right: touch_of(roll) }
}

fn Hands.after_strike(self, strike: Strike) -> Hands {
  match strike.hand {
    :left => Hands { ..self, left: touch_of(strike) }
    :right => Hands { ..self, right: touch_of(strike) }
  }
}

// Frees a hand whose last note was released at or before `time`.
pub fn Hands.forgetting(self, time: Int) -> Hands {
  Hands { left: if_later(@left, time), right: if_later(@right, time) }
}

// Says whether a hand that isn't free released its last note before `time`.
pub fn Hands.is_waiting_from_before(self, time: Millis) -> Bool {
  (@left is some(left) and left.release() < time)
    or (@right is some(right) and right.release() < time)
}

fn if_later(touch: Touch?, time: Int) -> Touch? {
  if touch is some(last) and last.release() > time { last } else { none }
}

// The milliseconds that a hand needs to get to a note, those that it would need if it went straight
// there without making way, and those that it has.
pub data Reach { needed: Int, straight: Int, allowed: Int }

pub const no_reach = Reach { needed: 0, straight: 0, allowed: 0 }

// Returns how many milliseconds late the hand would be.
pub fn Reach.lateness(self) -> Int { max(0, @needed - @allowed) }

// Returns how many milliseconds the hand is short of having twice the time that it needs to go
// straight there. That makes fast reaches cost more the longer they are, and slow ones cost
// nothing.
pub fn Reach.haste(self) -> Int { max(0, 2 * @straight - @allowed) }

pub fn Hands.reach_for(self, strike: Strike, player: Player) -> Reach {
  last = @last(strike.hand) else return no_reach
  next = touch_of(strike)
  straight = time_needed(distance(last, next), player)
  allowed = time_between(last, next)
  aside = @way_made(strike.hand, player)
  if aside == 0 { return Reach { needed: straight, straight, allowed } }

  way_back = distance(Touch { ..last, x: i16(last.x + aside) }, next)
  Reach { needed: time_needed(aside.abs() + way_back, player), straight, allowed }
}

// Returns how many millimeters to the right the hand has gone since it left its last spot, to make
// way for the other hand's last note. That's negative for the left hand.
pub fn Hands.way_made(self, hand: Hand, player: Player) -> Int {
  left = @left else return 0
  right = @right else return 0
  excess = max(0, excess_crossing(left, right, player))
  match hand {
    :left => if left.release() < right.time { -excess } else { 0 }
    :right => if right.release() < left.time { excess } else { 0 }
  }
}

// Returns the reach of the hand that joins in a roll, which has until the release.
pub fn Hands.reach_to_join(self, roll: Strike, player: Player) -> Reach {
  last = @last(roll.hand.other()) else return no_reach
  needed = time_needed(distance(last, touch_of(roll)), player)
  Reach { needed, straight: needed, allowed: (roll.release() - last.release()).abs() }
}

// Returns how many milliseconds more the hands would need, not to be crossed too far.
pub fn Hands.crossing(self, player: Player) -> Int {
  left = @left else return 0
  right = @right else return 0
  excess = excess_crossing(left, right, player)
  if excess <= 0 { return 0 }
  max(0, travel_time(excess, player) - time_between(left, right))
}

// Returns how many milliseconds more the hands would need, not to be too far apart.
pub fn Hands.stretch(self, player: Player) -> Int {
  left = @left else return 0
  right = @right else return 0

  // The hands are usually near enough, and squares show that faster than a root.
  (x, y, span) = (Int(left.x) - right.x, Int(left.y) - right.y, Int(player.max_span))
  if x * x + y * y <= span * span { return 0 }
  excess = distance(left, right) - span
  max(0, travel_time(excess, player) - time_between(left, right))
}

// Returns how far the strike is on the other hand's side of the player, in millimeters.
pub fn reach_across(strike: Strike) -> Int {
  x = Int(strike.place.spot.x)
  max(0, if strike.hand is :left { x } else { -x })
}

// Returns a rest so long that it no longer matters which of `places` a hand struck last: nothing
// that follows is late, hasty, crossed or stretched because of it. Even to make way and come back
// is at most twice the distance from corner to corner.
pub fn full_rest(places: [Place], player: Player) -> Int {
  width = extent(places.map(place => Int(place.spot.x)))
  depth = extent(places.map(place => Int(place.spot.y)))
  2 * time_needed(length(width, depth), player)
}

fn extent(values: [Int]) -> Int {
  low = values.min() else return 0
  high = values.max() else return 0
  high - low
}

fn touch_of(strike: Strike) -> Touch {
  Touch {
    time: strike.start,
    roll: if strike.is_plain() {
      none
    } else {
      Roll { length: strike.hold.length, voice: voice_of(strike) }
    },
    x: strike.place.spot.x,
    y: strike.place.spot.y,
  }
}

fn time_needed(millimeters: Int, player: Player) -> Int {
  player.strike_time + travel_time(millimeters, player)
}

fn travel_time(millimeters: Int, player: Player) -> Int {
  (1000 * millimeters).ceil_div(player.hand_speed)
}

// Returns the time from the earlier one's release to the later one's start, or 0 if they overlap.
fn time_between(a: Touch, b: Touch) -> Int {
  max(0, Int(max(a.time, b.time)) - min(a.release(), b.release()))
}

// Returns how many millimeters further the hands are crossed than the player allows.
fn excess_crossing(left: Touch, right: Touch, player: Player) -> Int {
  Int(left.x) - Int(right.x) - player.max_crossing
}

fn distance(a: Touch, b: Touch) -> Int {
  claim 0 <= result <= 92_680  // That's between opposite corners of an i16's range.

  length(Int(a.x) - Int(b.x), Int(a.y) - Int(b.y))
}

fn length(x: Int, y: Int) -> Int { (x * x + y * y).isqrt() }
