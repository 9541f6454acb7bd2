// A slow, plain model, which judges a finished part note by note, and finds how good the best fit
// is. It calls none of the library's code. comparisons.tests holds the library to it.

import ./helpers { release }
import ./jobs { Job }
import ./score { Hand, Millis, Note, Player, Spot, Stroke, Trouble }

// A note as it was written, in the new key, and as it's played. A plain note's release is its
// start.
pub data Played {
  start: Int,
  release: Int,
  written: Int,
  hand: Hand,
  spot: Spot,
  has_both_hands: Bool,
}

// A hand's trip from one note to another, how many millimeters it goes, and the milliseconds that
// it has.
data Reach { from: Played, to: Played, length: Int, time: Int }

// Something that's awkward between two times, and how much.
pub data Fault { trouble: Trouble, first: Int, last: Int, amount: Int }

pub fn Played.shift(self) -> Int { Int(@spot.pitch) - @written }

// Returns the milliseconds that a hand takes to go so far, rounded up.
fn travel(millimeters: Int, player: Player) -> Int {
  (1000 * max(millimeters, 0) + player.hand_speed - 1) / player.hand_speed
}

fn needed(millimeters: Int, player: Player) -> Int {
  player.strike_time + travel(millimeters, player)
}

fn apart(a: Played, b: Played) -> Int {
  ((Int(a.spot.x) - Int(b.spot.x)).pow(2) + (Int(a.spot.y) - Int(b.spot.y)).pow(2)).isqrt()
}

// Returns the last note that `hand` strikes or joins in, of those that start at or before `time`.
fn latest(part: [Played], hand: Hand, time: Int) -> Played? {
  its_notes = part.filter(each => (each.hand == hand or each.has_both_hands) and each.start <= time)
  its_notes.max_by(each => (each.start, each.release))
}

// Returns the note that `hand` is on as the chord at `time` starts, before any hand joins in.
fn position(part: [Played], hand: Hand, time: Int) -> Played? {
  part.first_where(each => each.hand == hand and each.start == time)
    else latest(part, hand, time - 1)
}

// Returns how far a hand goes from one note to strike another, with any way that it has to make.
fn trip(part: [Played], from: Played, to: Played, player: Player) -> Int {
  is_left = to.hand == :left
  other =
    latest(part, if is_left { :right } else { :left }, to.start - 1) else return apart(from, to)
  (left, right) = if is_left { (from, other) } else { (other, from) }
  excess = Int(left.spot.x) - Int(right.spot.x) - player.max_crossing
  if other.start <= from.release or excess <= 0 { return apart(from, to) }

  var moved = copy from
  moved.spot.x = i16(Int(from.spot.x) + if is_left { -excess } else { excess })
  excess + apart(moved, to)
}

fn reaches_in(part: [Played], player: Player) -> List<Reach> {
  var reaches = List<Reach>()
  for to in part {
    for hand in Hand.all {
      if hand == to.hand and latest(part, hand, to.start - 1) is some(from) {
        reaches.push(Reach {
          from,
          to,
          length: trip(part, from, to, player),
          time: to.start - from.release,
        })
      }

      if hand != to.hand and to.has_both_hands and position(part, hand, to.start) is some(from) {
        reaches.push(Reach { from, to, length: apart(from, to), time: to.release - from.release })
      }
    }
  }

  reaches
}

// Returns the notes that start at `time`, from the lowest written to the highest.
fn chord_at(part: [Played], time: Int) -> List<Played> {
  part.filter(each => each.start == time).sorted_by(each => each.written)
}

fn interval_fault(from: Played, to: Played) -> Fault {
  written = to.written - from.written
  played = Int(to.spot.pitch) - Int(from.spot.pitch)
  turns = written.sign() != played.sign()
  amount = if played == written {
    0
  } else {
    played.abs() + if turns { 24 } else { 12 }
  }

  Fault { trouble: :changed_shape, first: from.start, last: to.start, amount }
}

fn is_wider(from: Played, to: Played) -> Bool {
  (Int(to.spot.pitch) - Int(from.spot.pitch)).abs() > (to.written - from.written).abs()
}

// Says whether a chord is too long before `time` to make a join with the next one, which starts
// then.
fn is_long_before(chord: [Played], time: Int) -> Bool {
  chord.all(each => time - each.release > 1000)
}

// Judges two neighboring chords that are in different phrases.
fn join_fault(before: [Played], after: [Played]) -> Fault {
  (first, last) = (before[0].start, after[0].start)
  widens = is_wider(before[0], after[0]) or is_wider(before[before.size - 1], after[after.size - 1])
  amount = if widens and not is_long_before(before, last) { 200 } else { 0 }
  Fault { trouble: :leap_at_join, first, last, amount }
}

pub fn faults_in(part: [Played], marks: [Millis], player: Player) -> List<Fault> {
  var faults = List<Fault>()
  for reach in reaches_in(part, player) {
    amount = needed(reach.length, player) - reach.time
    faults.push(Fault {
      trouble: :fast_reach,
      first: reach.from.start,
      last: reach.to.start,
      amount,
    })
  }

  for each in part {
    for held in part {
      if not held.start < each.start < held.release { continue }
      (first, last) = (held.start, each.start)
      if each.release == each.start {
        faults.push(Fault { trouble: :one_handed_roll, first, last, amount: 1 })
      }

      side = (each.written - held.written).sign()
      if side != 0 and side != (Int(each.spot.pitch) - Int(held.spot.pitch)).sign() {
        faults.push(Fault { trouble: :crossed_voices, first, last, amount: 200 })
      }
    }
  }

  times = Set.of(part.map(each => each.start)).keys().sorted()
  for i, time in times {
    chord = chord_at(part, time)
    faults.push(interval_fault(chord[0], chord[chord.size - 1]))
    if i > 0 and marks.any(mark => times[i - 1] < mark <= time) {
      faults.push(join_fault(chord_at(part, times[i - 1]), chord))
    } else if i > 0 {
      before = chord_at(part, times[i - 1])
      faults.push(interval_fault(before[before.size - 1], chord[chord.size - 1]))
      if before.size + chord.size > 2 { faults.push(interval_fault(before[0], chord[0])) }
    }

    left = position(part, :left, time) else continue
    right = position(part, :right, time) else continue
    first = min(left.start, right.start)
    idle = max(0, time - if left.start == time { right.release } else { left.release })
    crossing = travel(Int(left.spot.x) - Int(right.spot.x) - player.max_crossing, player) - idle
    stretch = travel(apart(left, right) - player.max_span, player) - idle
    faults.push(Fault { trouble: :crossed_hands, first, last: time, amount: crossing })
    faults.push(Fault { trouble: :wide_stretch, first, last: time, amount: stretch })
  }

  faults.filter(fault => fault.amount > 0)
}

pub fn has_pause(part: [Played], marks: [Millis]) -> Bool {
  times = Set.of(part.map(each => each.start)).keys().sorted()
  for i in 1..times.size {
    is_marked = marks.any(mark => times[i - 1] < mark <= times[i])
    if not is_marked and is_long_before(chord_at(part, times[i - 1]), times[i]) { return true }
  }

  false
}

pub fn has_way_back(part: [Played], player: Player) -> Bool {
  reaches_in(part, player).any(reach => reach.length > apart(reach.from, reach.to))
}

// Returns what a fit should keep low, from the most important to the least.
pub fn rating(part: [Played], marks: [Millis], player: Player) -> List<Int> {
  faults = faults_in(part, marks, player).filter(fault => fault.trouble != :one_handed_roll)
  changes = faults.filter(fault => fault.trouble == :changed_shape)
  shape = changes.sum(fault => fault.amount)
  in_pauses = changes
    .filter(fault => is_long_before(chord_at(part, fault.first), fault.last))
    .sum(fault => fault.amount)
  strain = faults.filter(fault => fault.trouble != :changed_shape).sum(fault => fault.amount)
  haste = reaches_in(part, player)
    .sum(each => max(0, 2 * needed(apart(each.from, each.to), player) - each.time))
  across = part.sum(each => max(0, Int(each.spot.x) * if each.hand == :left { 1 } else { -1 }))
  octaves = part.sum(each => each.shift().abs() / 12)
  [shape - in_pauses, in_pauses, strain + 10 * octaves, octaves, haste, across]
}

// Says whether this is a roll that overlaps no roll but itself, and has no note start during it.
fn has_both_hands(note: Note, job: Job) -> Bool {
  end = release(note, job.player)
  overlapping =
    job.part.count(other => max(note.start, other.start) < min(end, release(other, job.player)))
  overlapping == 1 and not job.part.any(other => note.start < other.start < end)
}

fn play(note: Note, hand: Hand, spot: Spot, job: Job) -> Played {
  Played {
    start: note.start,
    release: release(note, job.player),
    written: Int(note.pitch) + job.key_change,
    hand,
    spot,
    has_both_hands: note.rolled and has_both_hands(note, job),
  }
}

// Returns the job's part as it's played by `fitted`, which are its notes after fitting.
pub fn as_played(fitted: [Note], job: Job) -> List<Played> {
  List.filled_by(fitted.size, i => {
    Stroke { hand, pan, spot } = fitted[i].stroke else panic("a fitted note has a stroke")
    play(job.part[i], hand, job.pans[pan].spots[spot], job)
  })
}

// Says whether one hand would have to play both notes at once.
fn collide(a: Played, b: Played) -> Bool {
  a.hand == b.hand
    and (a.start == b.start or a.start < b.start < a.release or b.start < a.start < b.release)
}

// Returns every legal way to play `notes`, which are some or all of the job's.
pub fn every_fit(notes: [Note], job: Job) -> List<List<Played>> {
  spots = job.pans.flat_map(pan => pan.spots)
  var fits: List<List<Played>> = [[]]
  for note in notes {
    written = Int(note.pitch) + job.key_change
    var longer = List<List<Played>>()
    for fit in fits {
      for spot in spots.filter(each => Int(each.pitch) % 12 == written.floor_mod(12)) {
        for hand in Hand.all {
          if note.pinned_hand is some(pin) and pin != hand { continue }
          played = play(note, hand, spot, job)
          if not fit.any(other => collide(other, played)) { longer.push(fit + [played]) }
        }
      }
    }

    fits = longer
  }

  fits
}

// Returns the best rating of a part that's too long to try every fit of. Only each hand's last
// note bears on what follows, so this keeps the best rating for each such ending, with no limit.
pub fn best_rating(job: Job) -> List<Int>? {
  var best = Map<List<Played>, List<Int>>()
  best[List<Played>()] = rating([], job.marks, job.player)
  for _, chord in job.part.sorted_by(note => note.start).group_by(note => note.start) {
    ways = every_fit(chord, job)
    var next = Map<List<Played>, List<Int>>()
    for ending, so_far in best {
      counted = rating(ending, job.marks, job.player)
      for way in ways {
        if way.any(each => ending.any(last => collide(last, each))) { continue }
        both = rating(ending + way, job.marks, job.player)
        total = List.filled_by(both.size, i => so_far[i] + both[i] - counted[i])
        waiting = Hand.all
          .filter(hand => way.all(each => each.hand != hand))
          .filter_map(hand => latest(ending, hand, way[0].start))
        edit least = next.get_or_insert(waiting + way, total)
        if total < least { least = total }
      }
    }

    best = next
  }

  best.values().min()
}
