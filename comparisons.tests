// Compares fit_part with the slow model in model.tests. Each test makes a kind of job, and gives it
// the strictest of the three checks below that holds for it, and that there's time for.

import ./helpers { Degree, SmallNote, Tick, note, roll }
import ./jobs {
  Job, Knack, Position, job_with_many_spots, random_job, small_job, with_pins, with_rolls,
}
import ./model { Played, as_played, best_rating, every_fit, faults_in, rating }
import ./score { Hand, Passage, Player, Spot, Trouble }

// Fits a job, and expects what holds even where the search may miss the best fit.
fn expect_sound(job: Job) -> List<Played> {
  fitted = job.fitted()
  played = as_played(fitted.notes, job)
  expect_exact_passages(fitted.passages, played, job)
  expect_whole_phrases(played, job)
  played
}

// Also expects the fit to be as good as the best that the model's search finds.
fn expect_best(job: Job) -> List<Played> {
  played = expect_sound(job)
  expect rating(played, job.marks, job.player) == best_rating(job)
  played
}

// Also tries every legal fit, which checks the model's search too. It's only for a few notes.
fn expect_best_of_all(job: Job) {
  played = expect_best(job)
  fits = every_fit(job.part, job)
  expect fits.has(played)
  expect rating(played, job.marks, job.player)
    == fits.map(fit => rating(fit, job.marks, job.player)).min()
}

// Expects a time to be in one passage if it has a fault with that trouble, and otherwise in none.
fn expect_exact_passages(passages: [Passage], played: [Played], job: Job) {
  faults = faults_in(played, job.marks, job.player)
  starts = Set.of(job.part.map(note => note.start))
  expect passages.map(each => each.first).is_sorted()
  for each in passages {
    expect each.first <= each.last and starts.has(each.first) and starts.has(each.last)
  }

  for trouble in Trouble.all {
    for start in starts {
      // This tries the chord, and then the gap after it.
      for end in [Int(start), Int(start) + 1] {
        is_faulty =
          faults.any(each => each.trouble == trouble and each.first <= start and end <= each.last)
        listed = passages.count(
          each => each.trouble == trouble and each.first <= start and end <= each.last
        )
        expect listed == Int(is_faulty)
      }
    }
  }
}

fn expect_whole_phrases(played: [Played], job: Job) {
  pitches = job.pans.flat_map(pan => pan.spots).map(spot => Int(spot.pitch))
  for _, phrase in played.group_by(each => job.marks.count(mark => mark <= each.start)) {
    fits_whole = pitches.any(first => {
      shift = first - phrase[0].written
      shift % 12 == 0 and phrase.all(each => pitches.has(each.written + shift))
    })

    expect phrase.all(each => each.shift() == phrase[0].shift()) == fits_whole
  }
}

const short_armed = Player { max_span: 900 }

test "a short part gets the best fit" (
  notes: [SmallNote; 5],
  mark: Tick,
  by: Degree,
  positions: [Position; 6],
  knack: Knack,
  anyone: Player,
) {
  player = each(short_armed, knack.player(), anyone)
  expect_best_of_all(small_job(notes, [mark], by, positions, player))
}

// Chords that are two ticks apart are 1,000 or 1,002 ms apart here, unless the first is rolled.
test "a short part with pauses gets the best fit" (
  notes: [SmallNote; 5],
  mark: Tick,
  positions: [Position; 6],
  knack: Knack,
  seed: u64,
) {
  tick = u32(each(500, 501))
  var plain = small_job(notes, [mark], 0, positions, knack.player())
  for edit note in plain.part { note.start = note.start / 70 * tick }
  plain.marks = [u32(mark) * tick]
  expect_best_of_all(each(plain, with_rolls(plain, seed)))
}

test "a short part with rolls gets the best fit" (
  notes: [SmallNote; 5],
  mark: Tick,
  positions: [Position; 6],
  knack: Knack,
  seed: u64,
) {
  expect_best_of_all(with_rolls(small_job(notes, [mark], 0, positions, knack.player()), seed))
}

test "a short part with pins gets the best fit" (
  notes: [SmallNote; 5],
  mark: Tick,
  positions: [Position; 6],
  knack: Knack,
  seed: u64,
) {
  plain = small_job(notes, [mark], 0, positions, knack.player())
  expect_best_of_all(with_pins(each(plain, with_rolls(plain, seed)), seed))
}

test "a long part with rolls gets the best fit" (seed: u64) {
  _ = expect_best(with_rolls(random_job(seed, 33, each(20, 300, 2000)), seed))
}

test "a long part with pins gets the best fit" (seed: u64) {
  plain = random_job(seed, 33, each(20, 300))
  _ = expect_best(with_pins(each(plain, with_rolls(plain, seed)), seed))
}

test "a part in very short phrases gets the best fit" (seed: u64) {
  var job = random_job(seed, 20, each(150, 1500))
  job.marks = job.part.first_items(each(8, 40)).map(note => note.start)
  _ = expect_best(job)
}

test "a part gets the best fit on pans that have several spots for each pitch" (seed: u64) {
  _ = expect_best(job_with_many_spots(seed, 10, each(80, 300), 5))
}

// Where a hand is then says nothing of which note it's holding, or in which octave.
test "a part with rolls gets the best fit on pans whose spots are all in one place" (seed: u64) {
  var job = with_rolls(random_job(seed, 12, 300), seed)
  for edit pan in job.pans {
    for edit spot in pan.spots { spot = Spot { ..spot, x: 0, y: 0 } }
  }

  _ = expect_best(job)
}

test "a player whose hands take many seconds to cross the pans gets the best fit" {
  var job = random_job(u64(each(0..20)), 40, 3000)
  job.player.hand_speed = 100
  _ = expect_best(job)
}

test "a part gets the best fit, however many notes are played during one roll" {
  seed = u64(each(0..20))
  var job = job_with_many_spots(seed, 0, 1, 4)
  job.player = Player {}
  tune = List.filled_by(50, i => note(u32(100 + 100 * i), u8(60 + (i * i + Int(seed)) % 12)))
  job.part = [roll(0, 60, each(3600, 4500, 9000))] + tune
  _ = expect_best(job)
}

// No hand can wait for more than 32 chords here, so the search mustn't give up any path.
test "a flurry of 33 chords gets the best fit" (seed: u64) {
  _ = expect_best(job_with_many_spots(seed, 33, 20, 2))
}

// In these, the search gives up some paths where a hand waits longer. That could cost it the best
// fit of some other flurry, as README.md says, so the seeds are fixed.
test "these long flurries get the best fit" {
  _ = expect_best(random_job(u64(each(0..100)), 80, each(10, 40, 80, 300)))
}

test "a long, fast part is fitted soundly" (seed: u64) {
  _ = expect_sound(random_job(seed, 80, each(3, 150)))
}

test "a long, slow part is fitted soundly" (seed: u64) {
  _ = expect_sound(random_job(seed, 80, each(600, 100_000)))
}

test "a crowded part is fitted soundly on a pan with few spots" (
  notes: List<SmallNote>,
  ticks: [Tick; 2],
  positions: [Position; 6],
  knack: Knack,
  anyone: Player,
) {
  player = each(short_armed, knack.player(), anyone)
  _ = expect_sound(small_job(notes, ticks, 0, positions, player))
}

test "a crowded part is fitted soundly on a pan with many spots" (
  notes: List<SmallNote>,
  mark: Tick,
  by: Degree,
  positions: [Position; 24],
  knack: Knack,
  anyone: Player,
) {
  player = each(short_armed, knack.player(), anyone)
  _ = expect_sound(small_job(notes, [mark], by, positions, player))
}

test "a part is refused at the first pin that leaves it no legal fit" (
  notes: [SmallNote; 7],
  pins: [Hand?; 7],
  positions: [Position; 3],
  seed: u64,
) {
  var job = with_rolls(small_job(notes, [], 0, positions, Player {}), seed)
  for i in 0..job.part.size {
    job.part[i].pinned_hand = pins[i]
    if every_fit(job.part, job).is_empty() {
      for later in i..job.part.size { job.part[later].pinned_hand = pins[later] }
      expect job.fitted() fails :pins_clash(named) and named == i
      return
    }
  }

  expect every_fit(job.part, job).has(expect_sound(job))
}

test "long parts have every kind of trouble, so that the tests above see them all" {
  jobs = List.filled_by(10, seed => random_job(u64(seed), 80, 150))
  plain = jobs.flat_map(job => job.fitted().passages)
  rolled =
    List.filled_by(10, i => with_rolls(jobs[i], u64(i))).flat_map(job => job.fitted().passages)
  for trouble in Trouble.all {
    expect trouble is :one_handed_roll | :crossed_voices
      or plain.count(each => each.trouble == trouble) >= 10
    least = if trouble == :crossed_voices { 5 } else { 10 }  // Most of those can be avoided.
    expect rolled.count(each => each.trouble == trouble) >= least
  }
}
