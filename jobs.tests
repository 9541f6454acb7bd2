// Makes whole calls of fit_part: long random parts in any key, on several pans, for any player, and
// small ones from generated values.

import random { Rng }

import ./helpers {
  Degree, Fitted, Offset, Register, SmallNote, SmallSpot, Tick, fit, needs_hand_at, small_pan,
  small_part,
}
import ./score { Hand, Millis, Note, Pan, Player, Spot }

// The arguments of one call.
pub data Job {
  part: List<Note>,
  marks: List<Millis>,
  key_change: i8,
  pans: List<Pan>,
  player: Player,
}

pub fn Job.fitted(self) -> Fitted { fit(@part, @key_change, @pans, @marks, @player) }

// Returns a job that can be fitted. Its chords are from 1 to `longest_gap` milliseconds apart.
pub fn random_job(seed: u64, chords: Size, longest_gap: Int) -> Job {
  var rng = random.new(seed)
  part = random_part(edit rng, chords, longest_gap)
  Job {
    part,
    marks: random_marks(edit rng, part),
    key_change: i8(if rng.chance(0.2) { rng.between(-128, 127) } else { rng.between(-6, 6) }),
    pans: random_pans(edit rng),
    player: Player {
      hand_speed: u16(rng.between(500, 6000)),
      strike_time: u16(rng.between(0, 200)),
      max_span: u16(rng.between(200, 1800)),
      max_crossing: u16(rng.between(0, 200)),
    },
  }
}

// Returns a job whose pans have one octave, with up to `most_spots` spots for each pitch.
pub fn job_with_many_spots(seed: u64, chords: Size, longest_gap: Int, most_spots: Int) -> Job {
  var rng = random.new(seed), spots = List<Spot>()
  for pitch in 60..72 {
    for _ in 0..rng.between(2, most_spots) {
      spots.push(Spot { pitch: u8(pitch), x: i16(rng.between(-900, 900)), y: i16(rng.below(900)) })
    }
  }

  Job { ..random_job(seed, chords, longest_gap), pans: [Pan { spots }] }
}

// Rolls some of a job's notes, where that leaves enough hands. Many are released just as a note
// starts, or a millisecond to either side, so some are marked and yet plain.
pub fn with_rolls(take job: Job, seed: u64) -> Job {
  var rng = random.new(seed)
  job.player.release_time = u16(rng.between(1, 500))
  starts = job.part.map(note => Int(note.start)).sorted()
  share = [0.1, 0.4, 0.9][rng.below(3)]
  for i in 0..job.part.size {
    if not rng.chance(share) { continue }
    plain = job.part[i]
    ahead = starts.filter(start => start >= plain.start).first_items([2, 2, 4, 60][rng.below(4)])
    end = ahead[rng.below(ahead.size)]
    release = if rng.chance(0.5) { end + rng.between(-1, 1) } else { rng.between(plain.start, end) }
    job.part[i].rolled = true
    job.part[i].duration = u32(release - plain.start + job.player.release_time)
    if ahead.any(time => job.part.count(note => needs_hand_at(time, note, job.player)) > 2) {
      job.part[i] = plain
    }
  }

  job
}

// Pins some of a job's notes, to the hands of one random way that it could be played.
pub fn with_pins(take job: Job, seed: u64) -> Job {
  var rng = random.new(seed ^ 1), played = List<(Note, Hand)>()
  share = [0.1, 0.4, 1.0][rng.below(3)]
  for i in List.filled_by(job.part.size, i => i).sorted_by(i => job.part[i].start) {
    note = job.part[i]
    busy = played.filter(((other, _)) => needs_hand_at(note.start, other, job.player))
    free = Hand.all.filter(hand => busy.all(((_, its_hand)) => its_hand != hand))
    hand = free[rng.below(free.size)]
    played.push((note, hand))
    if rng.chance(share) { job.part[i].pinned_hand = hand }
  }

  job
}

// The tune wanders by steps and leaps, and may lie at either end of the time that a part can have.
fn random_part(edit rng: Rng, chords: Size, longest_gap: Int) -> List<Note> {
  is_late = rng.chance(0.3)
  var part = List<Note>(), time = 0, pitch = rng.between(0, 127)
  for _ in 0..chords {
    start = u32(if is_late { u32.max_value() - time } else { time })
    duration = u32(rng.below(1000))
    part.push(Note { start, duration, pitch: u8(pitch) })
    if rng.chance(0.25) {
      part.push(Note { start, duration, pitch: u8(min(pitch + rng.between(0, 12), 127)) })
    }

    time += rng.between(1, longest_gap)
    leap = if rng.chance(0.15) { 14 } else { 4 }
    pitch = (pitch + rng.between(-leap, leap)).clamp(0, 127)
  }

  rng.shuffle(edit part)
  part
}

// Each mark is on a note, or a millisecond to either side.
fn random_marks(edit rng: Rng, part: [Note]) -> List<Millis> {
  var marks = List<Millis>()
  for note in part {
    if rng.chance(0.12) and u32.of(Int(note.start) + rng.between(-1, 1)) is some(mark) {
      marks.push(mark)
    }
  }

  marks
}

// The lowest octave is complete. Above it some pitches are missing, and some have two spots.
fn random_pans(edit rng: Rng) -> List<Pan> {
  var pans = List.filled(rng.between(1, 4), Pan { spots: [] })
  lowest = rng.between(30, 70)
  reach = rng.between(200, 900)

  // Hands only cross if that saves them a longer trip forward or back.
  depth = rng.between(400, 2000)
  for above in 0..rng.between(12, 30) {
    copies = if above >= 12 and rng.chance(0.2) { rng.between(0, 2) } else { 1 }
    for _ in 0..copies {
      spot = Spot {
        pitch: u8(lowest + above),
        x: i16(rng.between(-reach, reach)),
        y: i16(rng.below(depth)),
      }

      pans[rng.below(pans.size)].spots.push(spot)
    }
  }

  pans
}

// Where a small job's pan has one of its spots.
pub data Position { register: Register, x: Offset, y: Offset }

fn pan_with_every_degree(positions: [Position]) -> Pan {
  small_pan(List.filled_by(positions.size, i => {
    SmallSpot {
      degree: i % 3,
      register: positions[i].register,
      x: positions[i].x,
      y: positions[i].y,
    }
  }))
}

fn part_for_two_hands(notes: [SmallNote]) -> List<Note> {
  var part = List<Note>()
  for note in small_part(notes) {
    if part.count(other => other.start == note.start) < 2 { part.push(note) }
  }

  part
}

// Returns a job that can be fitted, from values that a test is given.
pub fn small_job(
  notes: [SmallNote],
  ticks: [Tick],
  by: Degree,
  positions: [Position],
  player: Player,
) -> Job {
  Job {
    part: part_for_two_hands(notes),
    marks: ticks.map(tick => u32(70 * tick)),
    key_change: i8(4 * by),
    pans: [pan_with_every_degree(positions)],
    player,
  }
}

// A generated Player tends to find everything awkward, or nothing. These limits are all in the
// range where they decide a fit.
pub data Knack { speed: Offset, strike: Offset, span: Offset, crossing: Offset }

pub fn Knack.player(self) -> Player {
  Player {
    hand_speed: u16(2500 + 450 * @speed),
    strike_time: u16(100 + 25 * @strike),
    max_span: u16(700 + 150 * @span),
    max_crossing: u16(160 + 40 * @crossing),
  }
}
