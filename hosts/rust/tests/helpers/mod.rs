//! Short ways to write parts in tests, to fit them, and to see what came of it.

use editor::{double_seconds, six_bass, spot, tenor};
use std::{f64::consts::TAU, time::Instant};
use stet_steelpan::{fit_part, Hand, Note, Pan, Passage, Player, Trouble};

/// Fits a copy of `written` for the default player, and checks what must hold of every fitted part.
pub fn fit(
    written: &[Note],
    marks: &[u32],
    key_change: i8,
    pans: &[Pan],
) -> (Vec<Note>, Vec<Passage>) {
    let (mut fitted, player) = (written.to_vec(), Player::with_defaults());
    let passages = fit_part(&mut fitted, marks, key_change, pans, &player).unwrap();
    check_rules(written, &fitted, key_change, pans, &player);
    (fitted, passages)
}

/// Moves a part up a tone on the tenor, and returns its pitches and passages.
pub fn up_a_tone(written: &[Note], marks: &[u32]) -> (Vec<u8>, Vec<Passage>) {
    let (fitted, passages) = fit(written, marks, 2, &tenor());
    (pitches_of(&fitted), passages)
}

/// Moves a part up a fourth on each instrument, with a mark on every 32nd note, and prints how long
/// that took. To see the times, pass `--release -- --nocapture`.
pub fn fit_and_time(what: &str, written: &[Note], instruments: &[Instrument], player: &Player) {
    let marks: Vec<u32> = written.iter().step_by(32).map(|note| note.start).collect();
    for (name, pans) in instruments {
        let mut fitted = written.to_vec();
        let started = Instant::now();
        fit_part(&mut fitted, &marks, 5, pans, player).unwrap();
        println!("{} notes of {what} on {name}: {:.2?}", written.len(), started.elapsed());
        check_rules(written, &fitted, 5, pans, player);
    }
}

fn check_rules(written: &[Note], fitted: &[Note], key_change: i8, pans: &[Pan], player: &Player) {
    for (old, new) in written.iter().zip(fitted) {
        let stroke = new.stroke.as_ref().unwrap();
        assert_eq!((new.start, new.duration, new.rolled), (old.start, old.duration, old.rolled));
        assert_eq!(new.pinned_hand, old.pinned_hand);
        assert!(old.pinned_hand.is_none_or(|hand| hand == stroke.hand));
        assert_eq!((i32::from(new.pitch) - i32::from(old.pitch) - i32::from(key_change)) % 12, 0);
        assert_eq!(pans[stroke.pan].spots[stroke.spot].pitch, new.pitch);
    }

    // A hand is busy until a roll's release, or for the one millisecond of a plain note's start.
    let mut in_time: Vec<&Note> = fitted.iter().collect();
    in_time.sort_by_key(|note| note.start);
    let mut free_from = [0, 0];
    for note in in_time {
        let hand = usize::from(note.stroke.as_ref().unwrap().hand == Hand::Right);
        let held =
            if note.rolled { i64::from(note.duration) - i64::from(player.release_time) } else { 0 };
        assert!(free_from[hand] <= i64::from(note.start));
        free_from[hand] = i64::from(note.start) + held.max(1);
    }
}

/// Returns single notes that are `gap` milliseconds apart.
pub fn tune(pitches: &[u8], gap: u32) -> Vec<Note> {
    (0..).zip(pitches).map(|(i, &pitch)| note(i * gap, pitch)).collect()
}

pub fn note(start: u32, pitch: u8) -> Note {
    Note::with_defaults(start, 125, pitch)
}

pub fn roll(start: u32, duration: u32, pitch: u8) -> Note {
    Note { rolled: true, ..Note::with_defaults(start, duration, pitch) }
}

/// Pins each note to the hand that has its place in `hands`.
pub fn with_pins(notes: &[Note], hands: &[Hand]) -> Vec<Note> {
    notes
        .iter()
        .zip(hands)
        .map(|(note, &hand)| Note { pinned_hand: Some(hand), ..note.clone() })
        .collect()
}

pub fn pitches_of(notes: &[Note]) -> Vec<u8> {
    notes.iter().map(|note| note.pitch).collect()
}

pub fn hands_of(notes: &[Note]) -> Vec<Hand> {
    notes.iter().map(|note| note.stroke.as_ref().unwrap().hand).collect()
}

pub fn passage(trouble: Trouble, first: u32, last: u32) -> Passage {
    Passage { trouble, first, last }
}

/// Returns a pitch for each note of a long part, with no pattern that would make it easy.
pub fn scattered_pitch(index: u32) -> u8 {
    60 + ((index.wrapping_mul(2_654_435_761) >> 16) % 14) as u8
}

/// A name, and one player's pans.
pub type Instrument = (&'static str, Vec<Pan>);

pub fn band() -> Vec<Instrument> {
    vec![("tenor", tenor()), ("seconds", double_seconds()), ("bass", six_bass())]
}

/// A made-up six-pan from A2 to F6, which has two spots for each pitch from C4 to F4. The band
/// doesn't have one, and it's only used to time a larger instrument.
pub fn six_pan() -> Vec<Pan> {
    let drum = |index: u8| {
        let (sin, cos) = (TAU * (f64::from(index) - 2.5) / 7.0).sin_cos();
        let pitches = (45 + index..=89).step_by(6).chain([60 + index]);
        let spots = (0..).zip(pitches).map(|(place, pitch)| {
            spot(pitch, (750.0 * sin, 750.0 * cos), 200.0, f64::from(place) / 9.0)
        });
        Pan { spots: spots.collect() }
    };
    (0..6).map(drum).collect()
}
