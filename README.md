# steelpan

When a steelband's arranger changes key, some notes fall off the instruments. This library fits one player's part back onto their pans. It moves notes by whole octaves, keeps the shape of the tune where it can, chooses a hand for each note, and tells you which passages are still awkward. It's written in Stet, for a score editor in Rust.

## Fitting a part
Build the crate in this folder. You can then try the sample editor in hosts/rust/, which moves a calypso up three semitones for a tenor, double seconds and a six-bass:

```sh
stet release --lib rust steelpan.stet -o dist/rust
cargo run --manifest-path hosts/rust/Cargo.toml -- 3
```

In your own program, add `stet_steelpan = { path = "dist/rust" }` to the dependencies, with the path from your program to that folder. Then call `fit_part` once for each part:

```rust
use stet_steelpan::{fit_part, stet, Note, Pan, Player, Spot};

fn main() -> Result<(), Box<dyn std::error::Error>> {
    // Pitches are MIDI numbers. A spot is x mm to the player's right, and y mm ahead.
    let spots = [(62, -200, 400), (66, 0, 600), (69, 200, 400), (74, 0, 400)];
    let pans = [Pan { spots: spots.map(|(pitch, x, y)| Spot { pitch, x, y }).to_vec() }];

    // A note has a start and a duration in milliseconds, and a pitch.
    let mut notes = [(0, 72), (250, 76), (500, 79)].map(|(at, pitch)| Note::with_defaults(at, 250, pitch));
    let phrase_starts = [0];

    match fit_part(&mut notes, &phrase_starts, 2, &pans, &Player::with_defaults()) {
        Ok(passages) => println!("{} awkward passages", passages.len()),
        Err(stet::Error::Failed(why)) => println!("left unchanged: {why}"),
        Err(bad_call) => return Err(bad_call.into()),
    }

    // The whole phrase has dropped an octave, although its first note would have fitted.
    assert_eq!(notes.each_ref().map(|note| note.pitch), [62, 66, 69]);
    println!("{:?}", notes[0].stroke); // Some(Stroke { hand: Right, pan: 0, spot: 0 })
    Ok(())
}
```

You pass five things:
1. **The notes** may come in any order. Their pitches are the *written* ones, before the key change.
2. **The phrase marks** are the times at which phrases begin. They may come in any order, repeat or fall between notes.
3. **The key change** is a number of semitones, up or down.
4. **The pans** each list their spots. A *spot* is the middle of one note's area, and a pitch may have several.
5. **The player** says what this person finds comfortable.

If the part can be fitted, `fit_part` overwrites each note's pitch, and fills in its `stroke` with a hand, a pan and a spot. It ignores any stroke that was there. It returns the passages that are still awkward. Otherwise it refuses the part, and leaves the notes as they were. score.stet describes each type, as does the crate's `cargo doc`.

**Keep the written part, and fit a fresh copy of it each time.** `fit_part` takes the pitches that it's passed for the written ones. So if you fit an already fitted part, the harm that the earlier fit did to the tune is neither undone nor listed again.

## Terms
- A *chord* is the one or two notes that start at one time. Notes a millisecond apart are not a chord, so pass written times and not humanized ones.
- The *top line* follows the higher written note of each chord, and the *bottom line* follows the lower. A single note is in both.
- A *phrase* lasts from one mark up to the next. The notes before the first mark are a phrase too, so a part with no marks is one phrase.
- A *roll* is a note that's marked `rolled`, which the player strikes over and over. It's *held* from its start up to, but not including, its *release*, which is the player's `release_time` before its end, and 250 ms by default. If that leaves no time, the note is *plain*, as unmarked ones are. A plain note's release is its start.
- Two neighboring chords are *near* if the later one starts at most 1,000 ms after the latest release in the earlier one, or before that release.
- A *join* is two neighboring chords that are near, and in different phrases.
- A *pause* lies between two neighboring chords of one phrase that aren't near. A *run* is a piece of a phrase between its pauses.
- A phrase or a run *moves whole* if all of its notes move by the same number of octaves. Otherwise it *breaks*.
- A *reach* is a hand's trip from one note to its next.
- A *pin* is a note's `pinned_hand`, which says which hand has to play it.

## The player
`Player::with_defaults()` has these settings. To change one, write `Player { hand_speed: 2000, ..Player::with_defaults() }`. They guide the fit, and only `release_time` can get a part refused.

| Setting | Default | What it says |
|-|-:|-|
| `hand_speed` | 3,000 | How many millimeters a hand travels in a second. It has to be at least 1. |
| `strike_time` | 90 | How many milliseconds a hand needs between two strikes, on top of its travel. |
| `max_span` | 1,600 | How many millimeters apart the hands can be. |
| `max_crossing` | 250 | How many millimeters the left hand can be to the right of the right hand. |
| `release_time` | 250 | How many milliseconds before its end a roll is released. |

## Troubles
Each passage that `fit_part` returns has a `trouble`, and the start times of its `first` and `last` notes. There are seven troubles:

- **`ChangedShape`** means that an interval of the tune has changed. The two notes of a chord have moved by different octaves, or two neighbors in a phrase's top line or its bottom line have, even across a pause.
- **`FastReach`** means that a hand is late for a note. It has less time than it needs to travel there and strike.
- **`CrossedHands`** means that, as a chord starts, the left hand is more than `max_crossing` to the right of the right hand. It counts only if the hand that played first hasn't had time to move aside.
- **`WideStretch`** means that, as a chord starts, the hands are more than `max_span` apart. It counts only if the hand that played first hasn't had time to follow.
- **`LeapAtJoin`** means that a join has a *leap*: the interval across it, in the top line or the bottom line, is played wider than it was written. One that's narrower or just as wide is no leap, even if it turns the other way. A join has one leap at most.
- **`OneHandedRoll`** means that a roll has only one hand, because a plain note starts later than it and while it's held.
- **`CrossedVoices`** means that a note *crosses* a roll. It starts later than the roll and while that's held, and was written above it but isn't played above it, or was written below it but isn't played below it. The note may be plain or rolled, and in any phrase. Like the one above, this is listed from the roll's start to the note's.

Awkward places with the same trouble are one passage if they share a note, and passages with different troubles may overlap. Passages come in the order of their first notes, and those that start together come in the order above.

A reach is longer if the hand had to *make way* for the other one. When a hand reaches to strike a note, take the other hand's latest note that starts earlier. If that started after this hand left its last spot, and those two spots are crossed by more than `max_crossing`, this hand went straight sideways by the excess. Its *way back* starts from there. That whole distance decides whether it's late, even if the crossing is listed too.

## Refusals
A part that can't be fitted comes back as `Err(stet::Error::Failed(why))`, with its notes unchanged. `why` is an `Unfit`, which names one note by its index. If a part has several of these faults, you get the one that's first here:

1. **`TooManyAtOnce`** means that the named note starts together with two others.
2. **`NoFreeHand`** means that the notes that start at some time, and the earlier rolls still held then, come to more than two. It's for the earliest such time, and names the last in the list of the notes that start then.
3. **`PinsClash`** means that the pins would have a hand strike two notes at once, or strike while it holds a roll. That happens if both notes of a chord are pinned left, or if two notes during one roll are pinned to different hands. It names the first note in the list whose pin can't be followed together with those before it.
4. **`NotOnPans`** means that, after the key change, the pans lack the named note in every octave.

A number that's out of its type's range gives `stet::Error::Call` instead, and also leaves the notes unchanged. That's a pitch over 127, a hand speed of 0, or an index over 2^56 in a note's old stroke.

## How it chooses
It chooses among the fits that follow the pins. It wants these things, in this order, and never gives up an earlier one for a later one:
1. **Phrases keep their shape everywhere but across pauses.** So one that's too wide for the pans is broken in a pause if that will do. Otherwise it's broken where that does least harm, which is usually at a wide interval. NOTES.md has the measure of harm.
2. **Phrases keep their shape across pauses too,** or take the least harm there. A pause is no mark, so a phrase that fits whole still moves whole.
3. **The part is easy to play, moves only where that pays, and flows from phrase to phrase.** It wants the smallest sum, in milliseconds, of:
   - the time by which hands are late for a reach, or late in uncrossing or closing a stretch
   - 10 for each octave that each note lies from where the key change put it
   - 200 for each leap at a join
   - 200 for each note that crosses a roll
4. **Notes stay near the octave that the key change put them in.** So of two fits with the same sum, the one that moves fewer octaves wins.
5. **Fast reaches are short.** This goes by the straight line, even for a hand that made way.
6. **Each hand stays on its own side.**

The numbers 10, 200 and 1,000 are fixed. So, other things being equal, a phrase of up to 19 notes moves an octave to avoid a leap or a crossed voice, and a longer one stays.

The search finds the best fit by that order, with two exceptions that keep it fast. In those, it may miss the best hands, spots or octave, but never the best shape:
- **One is a *flurry*,** which is more than 32 chords within twice the time that a hand needs to cross the pans from corner to corner and strike. On the sample editor's six-bass, that's about 20 a second. The search then tries only some of the fits in which one hand waits while the other plays more than 32 notes. A hand that's holding a roll isn't waiting.
- **The other is pans with more than four spots for one pitch.**

## Rolls
To have a long note rolled, set its `rolled`. The hand in its stroke then stays on its spot until the release.

The other hand *joins in*, unless another roll is held at any time in that hold, or a note starts later in it. It has until the release to get there, in a straight line, and if it's late that's a `FastReach`. A `OneHandedRoll` is listed, but counts nothing in choosing the fit. NOTES.md has the finer points.

## Pins
To have a note played with a certain hand, pin the written note, and fit a fresh copy of the written part:

```rust
use stet_steelpan::{fit_part, Hand, Note, Pan, Player, Spot, Trouble};

fn main() -> Result<(), Box<dyn std::error::Error>> {
    // This pan has the pitches from 34 to 51, in a row from left to right.
    let spots = (34..=51).map(|pitch| Spot { pitch, x: 60 * (i16::from(pitch) - 42), y: 400 });
    let (pans, player) = ([Pan { spots: spots.collect() }], Player::with_defaults());
    let line = [(0, 36), (500, 43), (1000, 48), (1500, 50)];
    let mut written = line.map(|(at, pitch)| Note::with_defaults(at, 125, pitch));

    // A tone higher, this line has to break. The left hand plays its first note.
    let mut notes = written.clone();
    let passages = fit_part(&mut notes, &[], 2, &pans, &player)?;
    assert_eq!(notes[0].stroke.as_ref().unwrap().hand, Hand::Left);
    assert!(passages.iter().any(|passage| passage.trouble == Trouble::ChangedShape));

    // Start again from the written pitches, with the whole key change, so the break is still listed.
    written[0].pinned_hand = Some(Hand::Right); // None takes the pin off.
    let mut notes = written.clone();
    let passages = fit_part(&mut notes, &[], 2, &pans, &player)?;
    assert_eq!(notes[0].stroke.as_ref().unwrap().hand, Hand::Right);
    assert_eq!(notes.map(|note| note.pitch), [38, 45, 38, 40]);
    assert!(passages.iter().any(|passage| passage.trouble == Trouble::ChangedShape));
    Ok(())
}
```

A pin fixes only the hand, and on a roll that's the hand that starts it. The note's octave and spot are still chosen, as are the hands of unpinned notes. A pin counts nothing itself, but whatever it makes awkward is counted and listed as usual. Pins stay on the notes, but the stroke that a note already has is no pin.

## How long it takes
A part of 5,000 notes takes well under a second. That covers only the sample editor's tenor, double seconds and six-bass, with the default player. A larger instrument or a slower hand takes longer. These times were measured for 5,000 single notes, 110 ms apart, with a mark on every 32nd:

| Instrument | Default player | Slow hand, of 1,000 mm a second |
|-|-:|-:|
| Tenor | 0.08 s | 0.12 s |
| Double seconds | 0.15 s | 0.3 s |
| Six-bass | 0.12 s | 0.25 s |
| A made-up six-pan from 45 to 89, with six pitches doubled | 0.65 s | 1.6 s |

On those first three, a note takes up to about 3 KB during the call. Rolled and pinned notes add nothing to the time. A long roll that's written out as fast notes, or a flurry, takes up to six times as long. A second spot for every pitch takes about five times as long, and with ten spots for each, a note takes tens of milliseconds. On pans with hundreds of spots, a chord can take seconds. A phrase mark on every note can make any part take up to six times as long. These slowdowns multiply, so a part that has two of them can take seconds on any instrument.

## Limits
- A plain note is one strike at its start, and its duration doesn't keep a hand busy. So a tune under a long two-note chord is fitted if the chord is plain, and refused if both of its notes are rolled.
- Three notes at once are refused, even if two have the same pitch.
- A hand makes way only for the other hand's latest note before its own. An earlier one doesn't count, however far it crossed. A hand that follows the other to close a stretch needs no way back.
- A phrase is never broken to ease a reach. The reach is listed.
- `Player`'s defaults are estimates, which haven't been tried with a band.

## What's proved
These hold for every call of `fit_part`, unless it runs out of memory or is passed a number that's out of range, such as a pitch over 127:
- The call ends, and doesn't panic. It either fits the part or refuses it.
- Every note keeps its start, its duration, its `rolled` mark, its pin or lack of one, and its place in the slice.
- A refused part is unchanged.
- A part is refused only for one of the four reasons under Refusals, and the note that's named is as it says there. Every other part is fitted.

In a fitted part:
- Each pitch has moved by the key change plus whole octaves.
- Each note has a hand, and a spot on the player's pans that has its pitch.
- Each pinned note has its pinned hand.
- No hand strikes two notes that have the same start, or strikes another note while it holds a roll.
- If a phrase fits whole in some octave, all of its notes have moved by the same amount, whatever that costs at its joins, and whatever pauses it has or rolls it crosses.
- The same goes for each run, even if the phrase as a whole doesn't fit.
- Every awkward place lies within a passage that has its trouble, and a passage covers no time outside such places. That holds for all seven troubles, late ways back included, with or without rolls and pins.

*Awkward* means just what's described above and in NOTES.md, and awkward.stet has the exact terms. A part with no passages may still be hard to play. For example, a hand that follows a stretch is given no time to come back.

Shapes, leaps and crossed voices are judged against the pitches that you pass to that call, so pass the written ones, as the example on pins does.

## What's only tested
- **That the fit is the best one:** which pause a phrase that's too wide breaks in, where a run that's too wide breaks, whether a move, a leap or a crossed voice is worth what it counts, and which octave, hands and spots are chosen. For many players, parts of up to five notes are compared with every legal fit. Longer ones, of up to 80 chords or with up to five spots for each pitch, are compared with a search that has no limit. Both are done with and without rolls and pauses, and with up to 50 notes during one roll. Pins are tried in the short parts, and in ones of 33 chords. They all agree.
- **That answers don't change by accident,** even between fits that tie. Digests are kept of the answers for 1,860 parts, with and without rolls, pins, pauses, ways back and crossed voices.
- **Which refusal comes first,** if a part has more than one kind of fault.
- **How awkward places are grouped into passages:** that they come in order of time, begin and end on notes, and are merged just when they share a note. They're compared with a plain model, on parts of up to 80 chords.
- **That running out of memory leaves the notes unchanged,** when the caller has set a limit with `stet::Limits`. It's proved only that the notes are written last, and that writing them needs no memory. If the machine itself runs out, the process may end.
- **That calls from Rust work,** including the sample editor and the examples above, and that a number that's out of range is rejected with the notes unchanged.

The times and sizes above are measured, and not proved.
