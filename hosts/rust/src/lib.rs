//! What a score editor would keep: one band's pans, and a tune. The layouts follow common patterns,
//! but they aren't measured from real instruments.

use std::f64::consts::TAU;
use stet_steelpan::{Note, Pan, Spot};

/// Has `cargo test` run the examples in README.md. They mustn't use this crate, which a reader's
/// own program doesn't have.
#[cfg(doctest)]
#[doc = include_str!("../../../README.md")]
struct Readme;

/// Returns a spot `radius` millimeters from `center`, and `turns` counterclockwise from the point
/// that's nearest the player.
pub fn spot(pitch: u8, center: (f64, f64), radius: f64, turns: f64) -> Spot {
    let (sin, cos) = (TAU * turns).sin_cos();
    Spot { pitch, x: (center.0 + radius * sin) as i16, y: (center.1 - radius * cos) as i16 }
}

/// A tenor from C4 to E6. Its notes go around in fifths, with each octave inside the last.
pub fn tenor() -> Vec<Pan> {
    let spots = (60..=88).map(|pitch: u8| {
        let radius = [220.0, 130.0, 50.0][usize::from(pitch - 60) / 12];
        spot(pitch, (0.0, 400.0), radius, f64::from(pitch % 12 * 7 % 12) / 12.0)
    });
    vec![Pan { spots: spots.collect() }]
}

/// Double seconds from F#3 to C#6, with a whole-tone scale on each pan.
pub fn double_seconds() -> Vec<Pan> {
    let pan = |lowest: u8, x: f64| {
        let spots = (lowest..=85).step_by(2).map(|pitch| {
            let radius = [220.0, 130.0, 50.0][usize::from(pitch - lowest) / 12];
            spot(pitch, (x, 400.0), radius, f64::from(pitch % 12) / 12.0)
        });
        Pan { spots: spots.collect() }
    };
    vec![pan(54, -310.0), pan(55, 310.0)]
}

/// A six-bass from Bb1 to Eb3. Its drums stand around the player, with three notes on each.
pub fn six_bass() -> Vec<Pan> {
    let drum = |index: u8| {
        let (sin, cos) = (TAU * (f64::from(index) - 2.5) / 7.0).sin_cos();
        let spots = (0..3).map(|place| {
            spot(34 + index + 6 * place, (750.0 * sin, 750.0 * cos), 160.0, f64::from(place) / 3.0)
        });
        Pan { spots: spots.collect() }
    };
    (0..6).map(drum).collect()
}

pub struct Part {
    pub name: &'static str,
    pub pans: Vec<Pan>,
    pub notes: Vec<Note>,
}

/// The length of a sixteenth note, in milliseconds.
pub const SIXTEENTH: u32 = 125;

/// The tune has two phrases of a bar each.
pub const PHRASE_STARTS: [u32; 2] = [0, 16 * SIXTEENTH];

/// Makes notes from pairs of a start, in sixteenths, and a pitch.
pub fn notes(written: &[(u32, u8)]) -> Vec<Note> {
    written
        .iter()
        .map(|&(at, pitch)| Note::with_defaults(at * SIXTEENTH, SIXTEENTH, pitch))
        .collect()
}

/// Holds the last note or chord for half a bar, as a roll.
fn with_rolled_ending(written: &[(u32, u8)]) -> Vec<Note> {
    let mut part = notes(written);
    let last = part.iter().map(|note| note.start).max();
    for note in part.iter_mut().filter(|note| Some(note.start) == last) {
        note.duration = 8 * SIXTEENTH;
        note.rolled = true;
    }
    part
}

/// Two bars of calypso in C.
#[rustfmt::skip]
pub fn calypso() -> Vec<Part> {
    let melody = [
        (0, 76), (1, 79), (3, 84), (4, 88), (6, 86), (7, 84), (8, 81), (10, 84), (12, 79),
        (16, 77), (17, 74), (19, 71), (20, 67), (22, 71), (23, 74), (24, 72),
    ];
    let strum = [
        (2, 64), (2, 67), (3, 64), (3, 67), (10, 65), (10, 69), (11, 65), (11, 69),
        (18, 55), (18, 65), (19, 55), (19, 65), (24, 60), (24, 64),
    ];
    let bass = [
        (0, 36), (3, 40), (4, 43), (8, 41), (11, 45), (12, 48),
        (16, 43), (19, 47), (20, 50), (21, 47), (22, 43), (23, 38), (24, 36),
    ];
    vec![
        Part { name: "Tenor", pans: tenor(), notes: with_rolled_ending(&melody) },
        Part { name: "Double seconds", pans: double_seconds(), notes: with_rolled_ending(&strum) },
        Part { name: "Six-bass", pans: six_bass(), notes: with_rolled_ending(&bass) },
    ]
}
