import ./helpers {
  Fitted, Offset, SmallNote, SmallSpot, can_follow_pins, fit, four_spots, needs_hand_at, note,
  pan_of, pitches_of, release, roll, row, small_pan, small_part, tune,
}
import ./jobs { Job, random_job, with_pins, with_rolls }
import ./score { Stroke }

expect fit([], 5, []).pitches().is_empty()

test "a part that fits only changes key" {
  expect fit(tune([62, 66, 69]), 3, [row(60, 88)]).pitches() == [65, 69, 72]
  expect fit(tune([62, 66, 69]), -2, [row(60, 88)]).pitches() == [60, 64, 67]
}

test "a note that falls off the pans moves by as few octaves as it can" {
  expect fit(tune([60]), -1, [row(60, 88)]).pitches() == [71]
  expect fit(tune([88]), 1, [row(60, 88)]).pitches() == [77]
}

test "a key change may go past the ends of MIDI's range" {
  expect fit(tune([127]), 127, [row(0, 127)]).pitches() == [122]
  expect fit(tune([0]), -128, [row(0, 127)]).pitches() == [4]
}

test "a phrase moves whole when one of its notes falls off" {
  expect fit(tune([79, 84, 88, 84]), 2, [row(60, 88)]).pitches() == [69, 74, 78, 74]
}

test "only the phrase that falls off moves" {
  part = tune([79, 84, 88, 84, 79, 76], 1001)
  expect fit(part, 2, [row(60, 88)], [0, 3000]).pitches() == [69, 74, 78, 86, 81, 78]
}

test "the phrases on either side move with it, if their joins would leap" {
  part = tune([79, 84, 88, 84, 79, 76], 1000)
  expect fit(part, 2, [row(60, 88)], [0, 3000]).pitches() == [69, 74, 78, 74, 69, 66]
  expect fit(part, 2, [row(60, 88)], [99_000, 2500, 1, 2500]).pitches() == [69, 74, 78, 74, 69, 66]
}

test "phrase marks may be unsorted, repeated, between notes or past the end" {
  part = tune([79, 84, 88, 84, 79, 76], 1001)
  expect fit(part, 2, [row(60, 88)], [99_000, 2500, 1, 2500]).pitches() == [81, 74, 78, 86, 81, 78]
}

test "a move carries on through as many joins as it has to" {
  part = tune([79, 81, 83, 84, 86, 88], 250)
  expect fit(part, 2, [row(60, 88)], [500, 1000]).pitches() == [69, 71, 73, 74, 76, 78]
}

test "a phrase isn't broken to avoid a leap, even at both of its joins" {
  // The outer phrases fit only where they are. The middle one's ends would fit there too.
  part = tune([60, 87, 88, 89, 88, 87, 60], 250)
  expect fit(part, 0, [row(60, 88)], [500, 1250]).pitches() == [60, 87, 76, 77, 76, 87, 60]
}

test "a phrase that's too wide breaks at its leap, and still rises there" {
  expect fit(tune([60, 62, 64, 79, 81, 83]), 0, [row(60, 80)]).pitches() == [60, 62, 64, 67, 69, 71]
}

test "a phrase that's too wide breaks in a pause, counted from the last chord's latest release" {
  (low, high) = each((1250, 500), (500, 1250))
  opening = [note(0, 60), roll(125, 62, u32(low)), roll(125, 64, u32(high))]
  expect fit(opening + [note(2126, 72), note(2250, 83)], 0, [row(60, 80)]).pitches()
    == [60, 62, 64, 60, 71]
  expect fit(opening + [note(2125, 72), note(2250, 83)], 0, [row(60, 80)]).pitches()
    == [60, 62, 64, 72, 71]
}

test "both notes of a chord move together" {
  expect fit([note(0, 84), note(0, 88)], 2, [row(60, 88)]).pitches() == [74, 78]
}

test "slow notes go to the hand on their side" {
  expect fit(tune([60, 60, 62, 62, 60]), 0, [pan_of([(60, -300), (62, 300)])]).sticking() == "LLRRL"
}

test "a fast run alternates hands" {
  pans = [pan_of([(60, -50), (62, -40), (64, -30), (65, 20)])]
  expect fit(tune([60, 62, 64, 65], 80), 0, pans).sticking() == "LRLR"
}

test "a run that's too fast still alternates, since a double stroke would be later yet" {
  expect fit(tune([60, 60, 60, 60], 40), 0, [pan_of([(60, 0)])]).sticking() is "LRLR" | "RLRL"
}

test "a hand strikes twice where alternating would throw it across the pans" {
  pans = [pan_of([(60, -600), (62, -550), (64, 550), (65, 600)])]
  expect fit(tune([60, 62, 64, 65, 60, 62], 125), 0, pans).sticking() == "LLRRLL"
}

test "a chord's hands go by where its notes are, and not by their pitch" {
  expect fit([note(0, 60), note(0, 64)], 0, [pan_of([(60, 300), (64, -300)])]).sticking() == "RL"
}

test "a phrase moves an octave to avoid a reach, but only if the reach is too fast" {
  pans = [pan_of([(60, -700), (62, 0), (64, 700), (72, -50), (74, 0), (76, 50)])]
  expect fit(tune([60, 62, 64, 60, 62, 64], 110), 0, pans).pitches() == [72, 74, 76, 72, 74, 76]
  expect fit(tune([60, 62, 64, 60, 62, 64], 500), 0, pans).pitches() == [60, 62, 64, 60, 62, 64]
}

test "a chord moves an octave only if that saves more than 10 ms for each note" {
  chord = [note(0, 60), note(0, 62)]
  others = [(60, -830), (72, -100), (74, 100)]

  // The stretch and the move both count 20, and then the fit that moves less wins.
  tied = fit(chord, 0, [pan_of(others + [(62, 830)])])
  expect tied.pitches() == [60, 62] and tied.outcome() == "LR, wide_stretch 0-0"

  wider = fit(chord, 0, [pan_of(others + [(62, 831)])])
  expect wider.pitches() == [72, 74] and wider.passages.is_empty()
}

test "a move of two octaves has to save twice as much, up or down" {
  chord = [note(0, 60), note(0, 62)]
  far = each(36, 84)
  others = [(60, -860), (far, -100), (far + 2, 100)]
  expect fit(chord, 0, [pan_of(others + [(62, 860)])]).pitches() == [60, 62]
  expect fit(chord, 0, [pan_of(others + [(62, 861)])]).pitches() == [far, far + 2]
}

test "a phrase isn't broken to avoid a reach" {
  pans = [pan_of([(60, -700), (62, 0), (64, 700), (76, 50)])]
  expect fit(tune([60, 62, 64, 60, 62, 64], 110), 0, pans).pitches() == [60, 62, 64, 60, 62, 64]
}

test "of two spots for one pitch, a fast passage uses the near one" {
  var notes = tune([60, 62, 64], 100)
  _ = fit_part(edit notes, [], 0, [pan_of([(64, 900)]), pan_of([(60, -20), (62, 0), (64, -40)])])
  expect notes[2].stroke?.pan == 1
}

test "a pitch that has three spots doesn't draw both hands away from the next note" {
  pans = [pan_of([(62, -550), (61, 500), (61, 600), (61, 750)])]
  expect fit(tune([61, 61, 61, 62], 125), 0, pans).outcome() == "RRRL"
}

test "the nearest of a hundred spots is found, wherever it comes in the list" {
  near = each(0, 31, 32, 99)
  pan = pan_of(List.filled_by(100, i => (64, if i == near { 10 } else { 500 + i })))
  var notes = tune([60, 62, 64], 100)
  _ = fit_part(edit notes, [], 0, [pan, pan_of([(60, -20), (62, 0)])])
  expect notes[2].stroke?.spot == near
}

test "chords are fitted to pans that have each pitch many times over" {
  part = [note(0, 60), note(0, 64), note(30, 62), note(30, 65), note(60, 60), note(60, 67)]
  expect fit(part, 0, List.filled(10, row(36, 95))).pitches() == [60, 64, 62, 65, 60, 67]
}

test "chords are fitted promptly to a pan that has each pitch in a hundred places" {
  pan = pan_of(List.filled_by(200, i => (60 + 4 * (i % 2), 5 * i - 500)))
  part = List.filled_by(8, i => note(u32(125 * (i / 2)), u8(60 + 4 * (i % 2))))
  expect fit(part, 0, [pan]).pitches() == pitches_of(part)
}

test "a stroke names the pan and the spot" {
  var notes = tune([75])
  _ = fit_part(edit notes, [], 0, [row(60, 71), row(72, 83)])
  expect notes[0].stroke is some(stroke) and stroke.pan == 1 and stroke.spot == 3
}

test "two notes at once get a hand each, even on one spot" {
  var notes = [note(0, 60), note(0, 72)]
  _ = fit_part(edit notes, [], 0, [row(60, 71)])
  expect pitches_of(notes) == [60, 60]
  expect notes[0].stroke?.hand != notes[1].stroke?.hand
}

test "a part stays unchanged if its last note can't be played" {
  var notes = tune([60, 62, 66])
  expect fit_part(edit notes, [], 1, [row(60, 65)]) fails :not_on_pans(2)
  expect notes == tune([60, 62, 66])
}

test "an empty part is fitted with no pans" { expect fit([], 0, []).passages.is_empty() }

test "a note is refused if there are no pans, or they have no spots" {
  var notes = tune([60])
  expect fit_part(edit notes, [], 0, List.filled(each(0, 1), pan_of([]))) fails :not_on_pans(0)
  expect notes == tune([60])
}

test "a pan with no spots still counts in a stroke" {
  var notes = tune([60])
  expect fit_part(edit notes, [], 0, [pan_of([]), four_spots]).is_empty()
  expect notes[0].pitch == 60 and notes[0].stroke == Stroke { hand: :left, pan: 1, spot: 0 }
}

test "a part stays unchanged if it needs three hands" {
  part = [note(0, 60), note(500, 60), note(500, 64), note(500, 67)]
  var notes = copy part
  expect fit_part(edit notes, [], 2, [row(60, 88)]) fails :too_many_at_once(3)
  expect notes == part
}

// Fits a part, and tests the outcome against rules 1 to 5 and 8 in NOTES.md.
fn expect_rules(part: [Note], marks: [Millis], key_change: i8, pans: [Pan], player: Player) {
  spots = pans.flat_map(pan => pan.spots)
  can_be_fitted = part.all(each => {
    wanted = Int(each.pitch) + Int(key_change)
    is_on_pans = spots.any(spot => Int(spot.pitch) % 12 == wanted.floor_mod(12))
    is_on_pans and part.count(other => needs_hand_at(each.start, other, player)) <= 2
  }) and can_follow_pins(part, player)

  Fitted { notes, .. } = fit(part, key_change, pans, marks, player) catch _ {
    expect not can_be_fitted
    return
  }

  expect can_be_fitted and notes.size == part.size
  for i, each in notes {
    expect each.start == part[i].start and each.duration == part[i].duration
    expect each.rolled == part[i].rolled and each.pinned_hand == part[i].pinned_hand
    expect (Int(each.pitch) - Int(part[i].pitch) - Int(key_change)) % 12 == 0
    expect each.stroke is some(stroke) and pans[stroke.pan].spots[stroke.spot].pitch == each.pitch
    if each.pinned_hand is some(hand) { expect each.stroke?.hand == hand }
    for j, other in notes {
      if j != i and needs_hand_at(each.start, other, player) {
        expect other.stroke?.hand != each.stroke?.hand
      }
    }
  }
}

test "the rules hold for any input" (
  part: List<Note>,
  marks: List<Millis>,
  key_change: i8,
  pans: List<Pan>,
  player: Player,
) {
  set_time_limit(120s)  // A few chords can take many seconds on pans with hundreds of spots.
  unpinned = part.map(each => Note { ..each, pinned_hand: none })
  for notes in [part, unpinned[..]] {
    expect_rules(notes, marks, key_change, pans, player)
    expect_rules(notes, marks, key_change, pans + [row(60, 71)], player)
  }
}

test "the rules hold for crowded parts" (part: List<SmallNote>, by: Offset, pan: List<SmallSpot>) {
  expect_rules(small_part(part), [], i8(4 * by), [small_pan(pan)], Player {})
}

test "the rules hold for long parts, even if the player loses a pan" (seed: u64) {
  job = random_job(seed, 80, each(3, 150, 100_000))
  expect_rules(job.part, job.marks, job.key_change, job.pans, job.player)
  expect_rules(job.part, job.marks, job.key_change, job.pans[1..], job.player)
}

test "the rules hold for parts with rolls, even if the player holds them longer" (seed: u64) {
  job = with_rolls(random_job(seed, 40, each(3, 150, 100_000)), seed)
  expect_rules(job.part, job.marks, job.key_change, job.pans, job.player)

  slower = Player { ..job.player, release_time: job.player.release_time - 1 }
  expect_rules(job.part, job.marks, job.key_change, job.pans, slower)
}

test "the rules hold for parts with pins, even if one is turned to the other hand" (seed: u64) {
  var job = with_pins(with_rolls(random_job(seed, 40, each(3, 150)), seed), seed)
  expect_rules(job.part, job.marks, job.key_change, job.pans, job.player)

  job.part[0].pinned_hand = if job.part[0].pinned_hand == :left { :right } else { :left }
  expect_rules(job.part, job.marks, job.key_change, job.pans, job.player)
}
