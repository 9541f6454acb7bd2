//! Moves a calypso by the number of semitones that it's given, and prints each player's part.

use editor::{calypso, PHRASE_STARTS};
use std::{error::Error, process::ExitCode};
use stet_steelpan::{fit_part, stet, Hand, Note, Player};

const NAMES: [&str; 12] = ["C", "C#", "D", "Eb", "E", "F", "F#", "G", "Ab", "A", "Bb", "B"];

fn print_row(label: &str, notes: &[Note], cell: impl Fn(&Note) -> String) {
    let cells: String = notes.iter().map(|note| format!("{:4}", cell(note))).collect();
    println!("  {label:8}{}", cells.trim_end());
}

fn pitch_name(note: &Note) -> String {
    format!("{}{}", NAMES[usize::from(note.pitch % 12)], i32::from(note.pitch / 12) - 1)
}

fn hand_name(note: &Note) -> String {
    match note.stroke.as_ref().map(|stroke| &stroke.hand) {
        Some(Hand::Left) => "L".into(),
        Some(Hand::Right) => "R".into(),
        None => "-".into(),
    }
}

fn roll_sign(note: &Note) -> String {
    if note.rolled { "~~~" } else { "" }.into()
}

fn main() -> Result<ExitCode, Box<dyn Error>> {
    let Some(Ok(key_change)) = std::env::args().nth(1).map(|text| text.parse::<i8>()) else {
        eprintln!("usage: editor SEMITONES, from -128 to 127");
        return Ok(ExitCode::from(2));
    };

    let player = Player::with_defaults();
    for mut part in calypso() {
        println!("{}", part.name);
        print_row("written", &part.notes, pitch_name);
        print_row("rolled", &part.notes, roll_sign);
        match fit_part(&mut part.notes, &PHRASE_STARTS, key_change, &part.pans, &player) {
            Ok(passages) => {
                print_row("fitted", &part.notes, pitch_name);
                print_row("hands", &part.notes, hand_name);
                for passage in passages {
                    println!(
                        "  {:?} from {} to {} ms",
                        passage.trouble, passage.first, passage.last
                    );
                }
            }
            Err(stet::Error::Failed(why)) => println!("  left unchanged: {why}"),
            Err(error) => return Err(error.into()),
        }
    }
    Ok(ExitCode::SUCCESS)
}
