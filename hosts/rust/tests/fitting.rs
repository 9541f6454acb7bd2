//! Calls the library as a Rust editor would, on the sample band's instruments.

mod helpers;

use editor::{calypso, double_seconds, notes, six_bass, tenor, PHRASE_STARTS};
use helpers::*;
use stet_steelpan::{fit_part, stet, Hand, Note, Player, Trouble, Unfit};

// ---- Phrases that fit whole ----

#[test]
fn the_whole_band_fits_in_every_key() {
    for key_change in i8::MIN..=i8::MAX {
        for part in calypso() {
            fit(&part.notes, &PHRASE_STARTS, key_change, &part.pans);
        }
    }
}

#[test]
fn only_the_phrase_that_falls_off_the_tenor_moves() {
    let written = notes(&[(0, 84), (2, 88), (4, 86), (16, 79), (18, 76)]);
    let (pitches, passages) = up_a_tone(&written, &PHRASE_STARTS);
    assert_eq!(pitches, [74, 78, 76, 81, 78]);
    assert_eq!(passages, []);
}

#[test]
fn a_phrase_that_fits_moves_whole_across_its_pause() {
    let written = notes(&[(0, 72), (1, 74), (240, 84), (241, 88)]);
    let (pitches, passages) = up_a_tone(&written, &[]);
    assert_eq!(pitches, [62, 64, 74, 78]);
    assert_eq!(passages, []);
}

// ---- Phrases that have to break ----

#[test]
fn a_bass_line_that_must_break_is_listed() {
    let (_, passages) = fit(&notes(&[(0, 36), (8, 38), (16, 55)]), &[], 0, &six_bass());
    assert_eq!(passages, [passage(Trouble::ChangedShape, 1000, 2000)]);
}

#[test]
fn a_wider_break_that_still_rises_beats_a_narrower_one_that_turns() {
    let (fitted, passages) = fit(&tune(&[60, 79, 80, 89], 500), &[], 0, &tenor());
    assert_eq!(pitches_of(&fitted), [60, 67, 68, 77]);
    assert_eq!(passages, [passage(Trouble::ChangedShape, 0, 500)]);
}

/// Moved up a tone, these are too wide for the tenor.
const TWO_RUNS: [u8; 10] = [60, 62, 67, 69, 71, 73, 75, 80, 84, 88];

#[test]
fn a_phrase_breaks_in_its_pause_and_not_in_a_run() {
    let with_second_run_at = |start: u32| {
        let mut part = tune(&TWO_RUNS, 125);
        part[5..].iter_mut().for_each(|note| note.start += start - 625);
        up_a_tone(&part, &[])
    };
    for start in [30_000, 1501] {
        let (pitches, passages) = with_second_run_at(start);
        assert_eq!(pitches, [62, 64, 69, 71, 73, 63, 65, 70, 74, 78]);
        assert_eq!(passages, [passage(Trouble::ChangedShape, 500, start)]);
    }

    let (pitches, passages) = with_second_run_at(1500);
    assert_eq!(pitches, [62, 64, 69, 71, 73, 75, 77, 70, 74, 78]);
    assert_eq!(passages, [passage(Trouble::ChangedShape, 1625, 1750)]);
}

#[test]
fn a_phrase_breaks_in_the_pause_where_that_does_least_harm() {
    let (pitches, passages) = up_a_tone(&tune(&TWO_RUNS, 2000), &[]);
    assert_eq!(pitches, [62, 64, 69, 71, 73, 75, 77, 70, 74, 78]);
    assert_eq!(passages, [passage(Trouble::ChangedShape, 12_000, 14_000)]);
}

#[test]
fn a_chord_between_two_pauses_stays_whole() {
    let part = [note(0, 60), note(2000, 72), note(2000, 88), note(4000, 60)];
    let (pitches, passages) = up_a_tone(&part, &[]);
    assert_eq!(pitches, [62, 62, 78, 62]);
    assert_eq!(passages, [passage(Trouble::ChangedShape, 0, 4000)]);
}

#[test]
fn a_held_roll_doesnt_fill_a_later_pause() {
    let with_run_at = |start: u32| {
        let mut part = vec![roll(0, 5000, 62), note(500, 71)];
        part.extend((0..).zip(&TWO_RUNS[5..]).map(|(i, &pitch)| note(start + 250 * i, pitch)));
        up_a_tone(&part, &[])
    };
    let (pitches, passages) = with_run_at(1501);
    assert_eq!(pitches, [64, 73, 63, 65, 70, 74, 78]);
    assert_eq!(
        passages,
        [
            passage(Trouble::OneHandedRoll, 0, 2501),
            passage(Trouble::CrossedVoices, 0, 1501),
            passage(Trouble::ChangedShape, 500, 1501),
        ]
    );

    let (pitches, passages) = with_run_at(1500);
    assert_eq!(pitches, [64, 61, 63, 65, 70, 74, 78]);
    assert_eq!(
        passages,
        [
            passage(Trouble::ChangedShape, 0, 500),
            passage(Trouble::OneHandedRoll, 0, 2500),
            passage(Trouble::CrossedVoices, 0, 1500),
        ]
    );
}

// ---- Joins between phrases ----

const SCALE: [u8; 8] = [76, 77, 79, 81, 83, 84, 86, 88];

#[test]
fn a_scale_keeps_rising_across_a_mark() {
    let (pitches, passages) = up_a_tone(&tune(&SCALE, 250), &[1000]);
    assert_eq!(pitches, [66, 67, 69, 71, 73, 74, 76, 78]);
    assert_eq!(passages, []);
}

#[test]
fn a_join_is_at_most_a_second_long() {
    let with_pause = |pause: u32| {
        let mut scale = tune(&SCALE, 250);
        scale[4..].iter_mut().for_each(|note| note.start += pause);
        up_a_tone(&scale, &[1000 + pause])
    };
    assert_eq!(with_pause(750), (vec![66, 67, 69, 71, 73, 74, 76, 78], vec![]));
    assert_eq!(with_pause(751), (vec![78, 79, 81, 83, 73, 74, 76, 78], vec![]));
}

#[test]
fn a_roll_carries_a_join_across_a_long_note() {
    let after_roll = |duration: u32| {
        let part = [vec![roll(0, duration, 81)], notes(&[(16, 83), (18, 88)])].concat();
        up_a_tone(&part, &[2000])
    };
    assert_eq!(after_roll(1250), (vec![71, 73, 78], vec![]));
    assert_eq!(after_roll(1249), (vec![83, 73, 78], vec![]));
}

#[test]
fn nineteen_notes_move_to_avoid_a_leap_but_twenty_dont() {
    let after_repeats = |count: usize| {
        let pitches = [vec![81; count], vec![83, 88]].concat();
        up_a_tone(&tune(&pitches, 250), &[250 * count as u32])
    };
    assert_eq!(after_repeats(19), ([vec![71; 19], vec![73, 78]].concat(), vec![]));
    assert_eq!(
        after_repeats(20),
        ([vec![83; 20], vec![73, 78]].concat(), vec![passage(Trouble::LeapAtJoin, 4750, 5000)])
    );
}

#[test]
fn a_leap_that_cant_be_avoided_is_listed() {
    let (pitches, passages) = up_a_tone(&tune(&[60, 67, 74, 81, 83, 84, 86, 88], 250), &[1000]);
    assert_eq!(pitches, [62, 69, 76, 83, 73, 74, 76, 78]);
    assert_eq!(passages, [passage(Trouble::LeapAtJoin, 750, 1000)]);
}

#[test]
fn a_join_that_turns_but_narrows_has_no_leap() {
    let (pitches, passages) = up_a_tone(&tune(&[72, 77, 86, 88], 250), &[500]);
    assert_eq!(pitches, [74, 79, 76, 78]);
    assert_eq!(passages, []);
}

#[test]
fn a_leap_in_the_bottom_line_is_listed() {
    let chords = notes(&[(0, 68), (0, 72), (4, 72), (4, 88)]);
    let (pitches, passages) = up_a_tone(&chords, &[500]);
    assert_eq!(pitches, [70, 74, 62, 78]);
    assert_eq!(passages, [passage(Trouble::LeapAtJoin, 0, 500)]);
}

// ---- Hands ----

#[test]
fn the_callers_player_decides_what_is_awkward() {
    let troubles = |player: Player| -> Vec<Trouble> {
        let mut part = notes(&[(0, 60), (0, 66), (4, 63), (4, 69)]);
        let passages = fit_part(&mut part, &[], 0, &tenor(), &player).unwrap();
        passages.into_iter().map(|passage| passage.trouble).collect()
    };
    let usual = Player::with_defaults;
    assert_eq!(troubles(usual()), []);
    assert_eq!(troubles(Player { hand_speed: 100, ..usual() }), [Trouble::FastReach]);
    assert_eq!(troubles(Player { strike_time: 500, ..usual() }), [Trouble::FastReach]);
    assert_eq!(troubles(Player { max_span: 100, ..usual() }), [Trouble::WideStretch; 2]);
}

#[test]
fn a_bass_line_doesnt_move_to_save_a_millisecond() {
    let line = [35, 37, 35, 34, 36, 39, 37, 34];
    let (fitted, passages) = fit(&tune(&line, 125), &[], 0, &six_bass());
    assert_eq!(pitches_of(&fitted), line);
    assert!(passages.iter().any(|passage| passage.trouble == Trouble::FastReach));
}

#[test]
fn a_bass_sticking_leaves_time_to_come_back() {
    let line = tune(&[36, 35, 34], 250);
    let (fitted, passages) = fit(&line, &[], 0, &six_bass());
    assert_eq!(hands_of(&fitted), [Hand::Right, Hand::Left, Hand::Right]);
    assert_eq!((pitches_of(&fitted), passages), (vec![36, 35, 34], vec![]));

    let line = with_pins(&line, &[Hand::Left, Hand::Right, Hand::Left]);
    let (_, passages) = fit(&line, &[], 0, &six_bass());
    assert_eq!(passages, [passage(Trouble::FastReach, 0, 500)]);
}

// ---- Voices that cross a roll ----

#[test]
fn a_tune_stays_above_a_held_roll() {
    let part = [vec![roll(0, 5000, 79)], notes(&[(4, 81), (16, 84), (20, 88)])].concat();
    let (pitches, passages) = up_a_tone(&part, &[2000]);
    assert_eq!(pitches, [69, 71, 74, 78]);
    assert_eq!(passages, [passage(Trouble::OneHandedRoll, 0, 2500)]);
}

#[test]
fn nineteen_notes_move_to_stay_under_a_tune_but_twenty_dont() {
    let after_repeats = |count: u32| {
        let mut part = tune(&vec![76; count as usize - 1], 500);
        let last = 500 * (count - 1);
        part.extend([roll(last, 5000, 76), note(last + 1500, 88)]);
        up_a_tone(&part, &[last + 1500])
    };
    let (pitches, passages) = after_repeats(19);
    assert_eq!(pitches, [vec![66; 19], vec![78]].concat());
    assert_eq!(passages, [passage(Trouble::OneHandedRoll, 9000, 10_500)]);

    let (pitches, passages) = after_repeats(20);
    let troubles = [Trouble::OneHandedRoll, Trouble::CrossedVoices];
    assert_eq!(pitches, [78; 21]);
    assert_eq!(passages, troubles.map(|trouble| passage(trouble, 9500, 11_000)));
}

#[test]
fn a_leap_and_a_crossed_voice_add_up() {
    let after_repeats = |count: u32| {
        let mut part = tune(&vec![84; count as usize - 1], 500);
        let last = 500 * (count - 1);
        part.extend([roll(last, 5000, 84), note(last + 1500, 88)]);
        up_a_tone(&part, &[last + 1500])
    };
    let (pitches, passages) = after_repeats(39);
    assert_eq!(pitches, [vec![74; 39], vec![78]].concat());
    assert_eq!(passages, [passage(Trouble::OneHandedRoll, 19_000, 20_500)]);

    let (pitches, passages) = after_repeats(40);
    let troubles = [Trouble::LeapAtJoin, Trouble::OneHandedRoll, Trouble::CrossedVoices];
    assert_eq!(pitches, [vec![86; 40], vec![78]].concat());
    assert_eq!(passages, troubles.map(|trouble| passage(trouble, 19_500, 21_000)));
}

#[test]
fn a_note_that_was_written_on_a_rolls_pitch_cant_cross_it() {
    let with_third_note = |pitch: u8| {
        up_a_tone(&[note(0, 60), roll(500, 5000, 72), note(2000, pitch), note(2500, 88)], &[2000])
    };
    let mut expected =
        vec![passage(Trouble::LeapAtJoin, 500, 2000), passage(Trouble::OneHandedRoll, 500, 2500)];
    assert_eq!(with_third_note(72), (vec![62, 74, 62, 78], expected.clone()));

    expected.push(passage(Trouble::CrossedVoices, 500, 2000));
    assert_eq!(with_third_note(73), (vec![62, 74, 63, 78], expected));
}

#[test]
fn a_roll_crosses_another_only_while_that_is_held() {
    for (duration, trouble) in [(1751, Trouble::CrossedVoices), (1750, Trouble::FastReach)] {
        let part = [note(0, 86), roll(500, duration, 62), roll(2000, 1000, 53)];
        let (fitted, passages) = fit(&part, &[2000], 0, &tenor());
        assert_eq!(pitches_of(&fitted), [86, 62, 65]);
        assert_eq!(passages, [passage(trouble, 500, 2000)]);
    }
}

// ---- Pins ----

#[test]
fn a_pinned_sticking_is_kept_in_every_key() {
    for part in calypso() {
        let learned = hands_of(&fit(&part.notes, &PHRASE_STARTS, 0, &part.pans).0);
        let written = with_pins(&part.notes, &learned);
        for key_change in 1..=12 {
            let (fitted, _) = fit(&written, &PHRASE_STARTS, key_change, &part.pans);
            assert_eq!(hands_of(&fitted), learned);
        }
    }
}

/// README.md tells users not to fit notes that are already fitted, since that hides the earlier
/// damage. This does it on purpose: an editor that does so must still keep its pins and its hands.
#[test]
fn a_pinned_sticking_is_kept_even_if_fitted_notes_are_fitted_again() {
    for part in calypso() {
        let (fitted, _) = fit(&part.notes, &PHRASE_STARTS, 0, &part.pans);
        let learned = hands_of(&fitted);
        let mut moved = with_pins(&fitted, &learned);
        for _ in 0..12 {
            (moved, _) = fit(&moved, &PHRASE_STARTS, 1, &part.pans);
            assert_eq!(hands_of(&moved), learned);
        }
    }
}

// ---- Calls that change nothing ----

#[test]
fn a_part_that_cant_be_fitted_stays_unchanged() {
    let left_pan = &double_seconds()[..1];
    let cases = [
        (notes(&[(0, 60), (1, 62), (2, 65)]), Unfit::NotOnPans { note: 2 }),
        (notes(&[(0, 60), (1, 60), (1, 64), (1, 68)]), Unfit::TooManyAtOnce { note: 3 }),
        (vec![roll(0, 900, 60), roll(0, 900, 64), roll(9, 900, 68)], Unfit::NoFreeHand { note: 2 }),
        (with_pins(&vec![roll(0, 900, 60); 2], &[Hand::Left; 2]), Unfit::PinsClash { note: 1 }),
    ];
    for (written, why) in cases {
        let mut part = written.clone();
        let result = fit_part(&mut part, &[], 2, left_pan, &Player::with_defaults());
        assert!(matches!(result, Err(stet::Error::Failed(unfit)) if unfit == why));
        assert_eq!(part, written);
    }
}

#[test]
fn a_number_out_of_range_is_rejected_and_changes_nothing() {
    let usual = Player::with_defaults();
    let frozen = Player { hand_speed: 0, ..Player::with_defaults() };
    for (written, player) in [(notes(&[(0, 60), (1, 128)]), usual), (notes(&[(0, 60)]), frozen)] {
        let mut part = written.clone();
        let result = fit_part(&mut part, &[], 2, &tenor(), &player);
        assert!(matches!(result, Err(stet::Error::Call(_))));
        assert_eq!(part, written);
    }
}

/// No proof covers running out of memory, so this stops the call at one point after another.
#[test]
fn running_out_of_memory_changes_nothing() {
    let written: Vec<Note> =
        (0..200).map(|i| Note::with_defaults(60 * i, 60, (40 + i * 7 % 30) as u8)).collect();
    let (pans, player) = (six_bass(), Player::with_defaults());
    let enough = (0..10_000_000).step_by(512).find(|&bytes| {
        let mut part = written.clone();
        let limits = stet::Limits::new().memory(bytes);
        let result = limits.run(|| fit_part(&mut part, &[], 1, &pans, &player));
        if let Err(stet::Error::Call(stopped)) = result {
            assert_eq!((stopped.kind, &part), (stet::ErrorKind::TooLarge, &written));
            return false;
        }
        assert_eq!((part, result.unwrap()), fit(&written, &[], 1, &pans));
        true
    });
    assert!(enough.unwrap() > 50_000, "too few calls were stopped");
}

// ---- Long parts ----

/// README.md's table of times comes from this. Pass `--release panorama -- --nocapture`.
#[test]
fn a_panorama_part_is_fitted_on_each_instrument_even_for_a_slow_hand() {
    let written = tune(&(0..5000).map(scattered_pitch).collect::<Vec<u8>>(), 110);
    let instruments = [band(), vec![("six-pan", six_pan())]].concat();
    for hand_speed in [3000, 1000] {
        let player = Player { hand_speed, ..Player::with_defaults() };
        fit_and_time(&format!("runs at {hand_speed} mm/s"), &written, &instruments, &player);
    }
}

/// A ten-minute Panorama piece has about 5,000 notes in a part, so these are far longer.
#[test]
fn long_parts_are_fitted() {
    for (shape, gap, at_once) in [("runs", 110, 1), ("chords", 110, 2), ("flurries", 1, 1)] {
        let written: Vec<Note> = (0..100_000u32)
            .map(|i| Note::with_defaults(i / at_once * gap, gap, scattered_pitch(i)))
            .collect();
        fit_and_time(shape, &written, &band(), &Player::with_defaults());
    }
}

#[test]
fn long_parts_with_rolls_are_fitted() {
    // These are the gap between notes, how many notes there are to each roll, and its duration.
    let shapes = [
        ("one roll", 110, 20_000, u32::MAX),
        ("overlapping rolls", 110, 1, 450),
        ("two-handed rolls", 110, 3, 350),
        ("flurries with rolls", 1, 50, 260),
    ];
    for (shape, gap, every, duration) in shapes {
        let written: Vec<Note> = (0..20_000)
            .map(|i| Note {
                rolled: i % every == 0,
                ..Note::with_defaults(i * gap, duration, scattered_pitch(i))
            })
            .collect();
        fit_and_time(shape, &written, &band(), &Player::with_defaults());
    }
}

#[test]
fn long_parts_with_pins_are_fitted() {
    // These are the gap between notes, how long each is rolled for, and how many notes there are to
    // each pin. Every pin is to the left hand.
    let shapes = [
        ("runs with some pins", 110, 0, 7),
        ("runs for one hand", 110, 0, 1),
        ("flurries with some pins", 1, 0, 50),
        ("overlapping rolls with one pin", 110, 450, 20_000),
    ];
    for (shape, gap, duration, every) in shapes {
        let written: Vec<Note> = (1..=20_000)
            .map(|i| Note {
                pinned_hand: (i % every == 0).then_some(Hand::Left),
                ..roll(i * gap, duration, scattered_pitch(i))
            })
            .collect();
        fit_and_time(shape, &written, &band(), &Player::with_defaults());
    }
}
