// Keeps digests of all that fit_part answers for many jobs, so that no answer changes by accident.
// The model accepts any of several fits that tie, so only these notice if another one is chosen.
//
// Record new digests only when a rule changes, or the makers in jobs.tests do.

import ./jobs { Job, job_with_many_spots, random_job, with_pins, with_rolls }
import ./model { as_played, has_pause, has_way_back }

// Returns a digest for each of three tempos: flurries, fast parts, and slow ones with pauses.
// `job_for` is given each seed below `count`, and the longest gap between chords.
fn digests(count: Size, job_for: fn(u64, Int) -> Job) -> List<Int> {
  [10, 150, 1500].map(gap => digest_of(List.filled_by(count, seed => job_for(u64(seed), gap))))
}

fn digest_of(jobs: [Job]) -> Int {
  var digest = 0
  for number in jobs.flat_map(answer_to) { digest = (1009 * digest + number) % 999_999_999_989 }
  digest
}

fn answer_to(job: Job) -> List<Int> {
  fitted = job.fitted()
  var numbers = List<Int>()
  for passage in fitted.passages {
    numbers.extend([Int(passage.trouble), Int(passage.first), Int(passage.last)])
  }

  for each in fitted.notes {
    stroke = each.stroke else panic("a fitted note has a stroke")
    numbers.extend([Int(each.pitch), Int(stroke.hand), stroke.pan, stroke.spot])
  }

  numbers
}

// Only notes that are too short to roll are marked.
fn plain_job(seed: u64, longest_gap: Int, is_marked: Bool) -> Job {
  var job = random_job(seed, 60, longest_gap)
  job.player.release_time = 500
  for edit each in job.part { each.rolled = is_marked and each.duration <= 500 }
  job
}

fn rolled_job(seed: u64, longest_gap: Int) -> Job {
  with_rolls(random_job(seed, 60, longest_gap), seed)
}

fn pinned_job(seed: u64, longest_gap: Int) -> Job { with_pins(rolled_job(seed, longest_gap), seed) }

test "parts with no rolls keep their recorded answers" {
  is_marked = each(false, true)
  expect digests(200, (seed, gap) => plain_job(seed, gap, is_marked))
    == [867_939_230_572, 421_899_039_890, 132_219_220_085]
}

test "parts with rolls keep their recorded answers" {
  expect digests(200, rolled_job) == [320_433_862_733, 128_192_959_613, 34_672_414_924]
}

test "parts with rolls and pins keep their recorded answers" {
  expect digests(200, pinned_job) == [971_520_036_821, 395_207_740_118, 542_978_494_856]
}

test "parts on pans with many spots for each pitch keep their recorded answers" {
  expect digests(20, (seed, gap) => with_rolls(job_with_many_spots(seed, 40, gap, 6), seed))
    == [800_470_455_896, 953_882_718_895, 115_272_079_830]
}

test "many recorded parts have a pin, a pause, a way back and a crossed voice all together" {
  jobs = List.filled_by(200, seed => pinned_job(u64(seed), 1500))
  rich = jobs.count(job => {
    fitted = job.fitted()
    played = as_played(fitted.notes, job)
    job.part.any(note => note.pinned_hand is not none)
      and has_pause(played, job.marks)
      and has_way_back(played, job.player)
      and not fitted.times_of(:crossed_voices).is_empty()
  })

  expect rich >= 50
}
