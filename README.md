# steelpan

Fits a steelband part to a player's pans after a change of key. It's a library for a Rust score editor, which passes a part's notes, its phrase marks and where each note lies on the pans. `fit_part` moves the notes by octaves in the caller's slice, gives each a hand and a spot, and returns the passages that remain awkward.

## Using it
Build the crate, and then try the caller in hosts/rust/, which moves a calypso up three semitones for a tenor, double seconds and a six-bass:

```sh
stet release --lib rust steelpan.stet -o dist/rust
cargo run --manifest-path hosts/rust/Cargo.toml -- 3
```

In your own program, add `stet_steelpan = { path = "dist/rust" }` to the dependencies, and call `fit_part` once for each part:

```rust
use stet_steelpan::{fit_part, stet, Note, Pan, Player, Spot};

fn main() -> Result<(), Box<dyn std::error::Error>> {
    // Pitches are MIDI numbers. A spot is x mm to the player's right, and y mm ahead.
    let spots = [(62, -200, 400), (66, 0, 600), (69, 200, 400), (74, 0, 400)];
    let pans = [Pan { spots: spots.map(|(pitch, x, y)| Spot { pitch, x, y }).to_vec() }];

    // A note has a start and a duration in milliseconds, and a pitch.
    let mut notes = [(0, 72), (250, 76), (500, 79)].map(|(at, pitch)| Note::with_defaults(at, 250, pitch));
    let phrase_starts = [0];

    match fit_part(&mut notes, &phrase_starts, 2, &pans, &Player::with_defaults()) {
        Ok(passages) => println!("{} awkward passages", passages.len()),
        Err(stet::Error::Failed(why)) => println!("left unchanged: {why}"),
        Err(bad_call) => return Err(bad_call.into()),
    }

    // The whole phrase has dropped an octave, although its first note would have fitted.
    assert_eq!(notes.each_ref().map(|note| note.pitch), [62, 66, 69]);
    println!("{:?}", notes[0].stroke); // Some(Stroke { hand: Right, pan: 0, spot: 0 })
    Ok(())
}
```

To have a long note rolled, set its `rolled`, and to choose a note's hand, set its `pinned_hand`. score.stet describes each type, as does the crate's `cargo doc`.

## Rolls
A note that's marked `rolled` is *held* from its start up to, but not including, its *release*. That's the player's `release_time` before its end, and 250 ms by default. If that leaves no time, the note is *plain*, as unmarked ones are.

The hand in a roll's stroke stays on its spot until the release. The other hand joins in, unless another roll is held at any time in that hold, or a note starts later in it. If a plain note does, that's listed as `OneHandedRoll`, which counts nothing in choosing the fit. A part is refused with `NoFreeHand` if the notes that start at some time, and the earlier rolls still held then, come to more than two. NOTES.md has the finer points.

A note *crosses* a roll if it starts later than the roll and while that's held, and was written above it but isn't played above it, or was written below it but isn't played below it. The note may be plain or rolled, and in any phrase. That's listed as `CrossedVoices`, from the roll's start to the note's.

## Pins
To have a note played with a certain hand, pin the written note, and fit a fresh copy of the written part:

```rust
use stet_steelpan::{fit_part, Hand, Note, Player, Trouble};

fn main() -> Result<(), Box<dyn std::error::Error>> {
    let (pans, player) = (editor::six_bass(), Player::with_defaults()); // It's in hosts/rust/.
    let line = [(0, 36), (500, 43), (1000, 48), (1500, 50)];
    let mut written = line.map(|(at, pitch)| Note::with_defaults(at, 125, pitch));

    // A tone higher, this line has to break.
    let passages = fit_part(&mut written.clone(), &[], 2, &pans, &player)?;
    assert!(passages.iter().any(|passage| passage.trouble == Trouble::ChangedShape));

    // Start again from the written pitches, with the whole key change, so the break is still listed.
    written[0].pinned_hand = Some(Hand::Left); // None takes the pin off.
    let mut notes = written.clone();
    let passages = fit_part(&mut notes, &[], 2, &pans, &player)?;
    assert_eq!(notes[0].stroke.as_ref().unwrap().hand, Hand::Left);
    assert_eq!(notes.map(|note| note.pitch), [38, 45, 38, 40]);
    assert!(passages.iter().any(|passage| passage.trouble == Trouble::ChangedShape));
    Ok(())
}
```

Keeping the written pitches is the editor's job. `fit_part` overwrites the pitches that it's passed, and judges shapes, leaps and crossed voices against them. So if you fit an already fitted part, a `ChangedShape`, `LeapAtJoin` or `CrossedVoices` from the earlier fit is neither undone nor listed again. Fit a fresh copy for each key or pin that you try.

A pin fixes only the hand, and on a roll that's the hand that starts it. The note's octave and spot are still chosen, as are the hands of unpinned notes. A pin counts nothing itself, but whatever it makes awkward is counted and listed as usual. Pins stay on the notes, but the stroke that a note already has is no pin.

A part is refused with `PinsClash`, and stays unchanged, if its pins would have a hand strike two notes at once, or strike while it holds a roll. That happens if both notes of a chord are pinned left, or if two notes during one roll are pinned to different hands. The refusal names the first note in the list whose pin can't be followed together with those before it.

## How it chooses
It chooses among the fits that follow the pins. It wants these things, in this order, and never gives up an earlier one for a later one:
1. **Phrases keep their shape everywhere but across pauses.** So one that's too wide for the pans is broken in a pause if that will do. Otherwise it's broken where that does least harm, which is usually at a leap.
2. **Phrases keep their shape across pauses too,** or take the least harm there.
3. **The part is easy to play, moves only where that pays, and flows from phrase to phrase.** It wants the smallest sum, in milliseconds, of:
   - the time by which hands are late for a reach, or late in uncrossing or closing a stretch, by the limits that a `Player` sets
   - 10 for each octave that each note lies from where the key change put it
   - 200 for each leap at a join
   - 200 for each note that crosses a roll
4. **Notes stay near the octave that the key change put them in.** So of two fits with the same sum, the one that moves fewer octaves wins.
5. **Fast reaches are short.**
6. **Each hand stays on its own side.**

When a hand reaches to strike a note, take the other hand's latest note that starts earlier. If that started after this hand left its last spot, and those two spots are crossed by more than the player allows, this hand had to *make way*. It went straight sideways by the excess, and goes on from there. That whole distance decides whether it's late, even if the crossing is listed too. Joining in a roll, and the wish for short reaches, go by the straight line.

A *join* is two neighboring chords or single notes that are in different phrases, and start at most 1,000 ms apart. If the earlier chord has a roll, that's counted from its latest release, and a chord that starts before then is near enough too. A join has a *leap* if the interval across it, in the top line or the bottom line, is played wider than it was written. One that's narrower or just as wide is no leap, even if it turns the other way, and a join has one leap at most. The numbers 10, 200 and 1,000 are fixed. So, other things being equal, a phrase of up to 19 notes moves an octave to avoid a leap or a crossed voice, and a longer one stays.

Two neighboring chords of one phrase have a *pause* between them if they're too far apart to be a join. A pause is no mark, so a phrase that fits whole still moves whole, and a break in a pause is listed as any other is.

What remains awkward is listed, as `ChangedShape`, `FastReach`, `CrossedHands`, `WideStretch`, `LeapAtJoin`, `OneHandedRoll` or `CrossedVoices`, with the start times of the passage's first and last notes.

The search finds the best fit by that order, with two exceptions that keep it fast. In those, it may miss the best hands, spots or octave, but never the best shape:
- **A flurry,** of more than 32 chords within twice the time that a hand needs to cross the pans from corner to corner and strike. On the caller's six-bass, that's about 20 a second. It then tries only some of the fits in which one hand waits while the other plays more than 32 notes. A hand that's holding a roll isn't waiting.
- **Pans with more than four spots for one pitch.**

## How long it takes
A part of 5,000 notes takes well under a second. That covers only the caller's tenor, double seconds and six-bass, with the default player. A larger instrument or a slower hand takes longer. These times were measured for 5,000 single notes, 110 ms apart, with a mark on every 32nd:

| Instrument | Default player | Slow hand, of 1,000 mm a second |
|-|-:|-:|
| Tenor | 0.08 s | 0.12 s |
| Double seconds | 0.15 s | 0.3 s |
| Six-bass | 0.12 s | 0.25 s |
| A made-up six-pan from 45 to 89, with six pitches doubled | 0.65 s | 1.6 s |

On those first three, a note takes up to about 3 KB during the call. Rolled and pinned notes add nothing to the time. A long roll that's written out as fast notes, or a flurry, takes up to six times as long. A second spot for every pitch takes about five times as long, and with ten spots for each, a note takes tens of milliseconds. On pans with hundreds of spots, a chord can take seconds. A phrase mark on every note can make any part take up to six times as long. These slowdowns multiply, so a part that has two of them can take seconds on any instrument.

## Limits
- A plain note is one strike at its start, and its duration doesn't keep a hand busy. So a tune under a long two-note chord is fitted if the chord is plain, and refused if both of its notes are rolled.
- Three notes at once are refused, even if two have the same pitch.
- A hand makes way only for the other hand's latest note before its own. An earlier one doesn't count, however far it crossed. A hand that follows the other to close a stretch needs no way back.
- A phrase is never broken to ease a reach. The reach is listed.
- `Player`'s defaults are estimates, which haven't been tried with a band.

## What's proved
These hold for every call of `fit_part`, unless it runs out of memory or is passed a number that's out of range, such as a pitch over 127:
- The call ends, and doesn't panic. It either fits the part or refuses it.
- Every note keeps its start, its duration, its `rolled` mark, its pin or lack of one, and its place in the slice.
- A refused part is unchanged.
- A part is refused only for one of these reasons, and every other part is fitted:
  - `NotOnPans`: after the key change, the pans lack the named note in every octave.
  - `TooManyAtOnce`: the named note starts together with two others.
  - `NoFreeHand`: a third hand would be needed. The named note is the last in the list of those that start at the earliest such time.
  - `PinsClash`: no choice of hands follows all of the pins. Those before the named note in the list can be followed, but not along with its own.

In a fitted part:
- Each pitch has moved by the key change plus whole octaves.
- Each note has a hand, and a spot on the player's pans that has its pitch.
- Each pinned note has its pinned hand.
- No hand strikes two notes that have the same start, or strikes another note while it holds a roll.
- If a phrase fits whole in some octave, all of its notes have moved by the same amount, whatever that costs at its joins, and whatever pauses it has or rolls it crosses.
- The same goes for each *run*, which is a piece of a phrase between its pauses, even if the phrase as a whole doesn't fit.
- Every awkward place lies within a passage that has its trouble, and a passage covers no time outside such places. That holds for all seven troubles, late ways back included, with or without rolls and pins.

*Awkward* means just what's described above and in NOTES.md, and awkward.stet has the exact terms. A part with no passages may still be hard to play. For example, a hand that follows a stretch is given no time to come back.

Shapes, leaps and crossed voices are judged against the pitches that you pass to that call, so pass the written ones, as the sample on pins does.

## What's only tested
- **That the fit is the best one:** which pause a phrase that's too wide breaks in, where a run that's too wide breaks, whether a move, a leap or a crossed voice is worth what it counts, and which octave, hands and spots are chosen. For many players, parts of up to five notes are compared with every legal fit. Longer ones, of up to 80 chords or with up to five spots for each pitch, are compared with a search that has no limit. Both are done with and without rolls and pauses, and with up to 50 notes during one roll. Pins are tried in the short parts, and in ones of 33 chords. They all agree.
- **That answers don't change by accident,** even between fits that tie. Digests are kept of the answers for 1,860 parts, with and without rolls, pins, pauses, ways back and crossed voices.
- **Which refusal comes first,** if a part has more than one kind of fault.
- **How awkward places are grouped into passages:** that they come in order of time, begin and end on notes, and are merged just when they share a note. They're compared with a plain model, on parts of up to 80 chords.
- **That running out of memory leaves the notes unchanged,** when the caller has set a limit with `stet::Limits`. It's proved only that the notes are written last, and that writing them needs no memory. If the machine itself runs out, the process may end.
- **The crossing to Rust,** the caller and the samples above. A number that's out of its type's range is rejected there, with the notes unchanged: a pitch over 127, a hand speed of 0, or an index over 2^56 in a note's old stroke.

The times and sizes above are measured, and not proved.
