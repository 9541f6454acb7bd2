# Reviews

## 2027-01-08, at c352045
**No bug was found in the program.**

### For the owner to decide
These all follow the rules as they're written, but could hurt a user. Each has the default player.

1. **Fitting the same notes again hides the damage of the first fit.** On the caller's six-bass, fit 36 43 48 50, 500 ms apart, with a key change of +2. That gives 38 45 38 40, with `ChangedShape` from 500 to 1000. Now pin the first note left and fit again with 0, as README.md's sample on pins does. The pitches stay, and no passage is listed. Going back by -2 gives 36 43 36 38, again with no passage, though the original fits whole. `LeapAtJoin` is lost in the same way. The ticket on pins invites trying one key after another. Is it enough that the editor has to keep the written pitches, or should the library?
2. **Making way costs a hand nothing afterwards.** On the ticket's pan, take 65 pinned left, 60 pinned right, and those two again, 317 ms apart. The hands are crossed by 1,200 mm, and nothing is listed, since each has 317 ms to make way. But its next reach is timed as if it had stayed put. To make way, come back and strike takes 724 ms, and it has 634. At 316 ms apart, it's all `CrossedHands`. Should the way back count?
3. **A tune can cross a held roll with no warning.** On the caller's tenor, with +2 and a mark at 2000, take 79 rolled from 0 for 5,000, then 81 at 500, 84 at 2000 and 88 at 2500. That gives 81 83 74 78. The last two were written above the roll, and now sound below it. Only `OneHandedRoll` is listed, since the ticket on rolls has shape go by starts alone. Should a roll that's still held count?
4. **One clash of pins refuses the whole part.** This is already the open question in NOTES.md. The refusal was right, and left the notes unchanged, in every case tried.

### A slip in README.md
Its first sample says that it prints `hand: Left`, and it has printed `hand: Right` since 1662d5b. The two stickings tie on every wish, so the fit is right. The sample on pins then pins that note right, which changes nothing. Both samples have since been corrected.

### What was tried
All of it went through the Rust crate, from callers that aren't committed.
- **A separate model,** written from the tickets, README.md and NOTES.md, with only the measure of shape taken from the code. It judged 2.5 million random parts of up to 200 notes, with chords, rolls, pins, marks, shuffled lists and old strokes. They had times at the end of u32, extreme players and key changes, up to four spots for a pitch, and pans with every spot in one place. Every refusal and every list of passages agreed, and every fit outside a flurry was the best.
- **Flurries,** where README.md allows a miss. Of about 6,700, 20 missed the best fit. One was 1 ms worse in the sum, and the rest only in keeping each hand on its side.
- **The ticket's seven cases,** README.md's samples, an empty part, no pans and a pitch of 128.
- **Time.** 5,000 notes at 110 ms apart take up to 0.12 s on the caller's instruments, and pins only made that faster. The slowdowns that README.md names multiply: a flurry with a mark on every note takes 2.3 s on double seconds. A million overlapping rolls with one pin take 1.4 s, in either order.
- **Memory limits** in steps of 16 bytes, on a part with rolls and pins. Each call gave the full answer or left the notes unchanged.
- **Eight threads at once,** on stacks of 64 KB. They all got the same answer.

## 2027-01-08, second review, at 5965ec0
**No bug was found in the program.** This review looked where the one above didn't, and that one's four questions still stand.

### For the owner to decide
Neither of these breaks a written rule.

1. **A phrase that's too wide can break in a fast run, though it has a long rest.** On the caller's tenor, with the default player, +2 and no marks, take 60 62 67 69 71 from 0, and 73 75 80 84 88 from 30,000, each five 125 ms apart. That gives 62 64 69 71 73, and then 75 77 70 74 78. The second run's rising fourth has become a falling fifth, listed as `ChangedShape` from 30125 to 30250. A break in the half minute of silence would have kept both runs whole, as a mark at 30,000 does. A part that's imported with no marks meets this. Should a break count less in a rest, or is it enough to tell arrangers to mark their rests?
2. **Larger instruments are much slower than README.md's figures,** which are for the caller's three. On a made-up six-pan from 45 to 89, with six pitches doubled, 5,000 notes at 110 ms apart take 0.5 s. With a hand speed of 1,000 they take 1.5 s, or 0.9 s with every ninth note pinned. A twelve-bass takes 0.3 s and 0.8 s. With ten spots for each pitch, README.md's "milliseconds" a note are about 35, which would be three minutes for such a part. Which instruments and players does the tickets' "well under a second" cover?

### What was tried
All of it went through a release of the Rust crate, from callers that aren't committed.
- **Rules 10 and 13, against the old code itself.** 24,695 shuffled parts of up to 200 notes got just the answers that 72f05e6 gives, and the half with no rolls got those of 2d59c88 too. They included flurries, refusals, ties and up to seven spots for a pitch.
- **The search's two exceptions,** against a copy with its limits lifted. None of 174,000 fast parts missed its best fit, though many had over 32 notes in a row pinned to one hand. Nor did 8,300 short parts with up to 12 spots for a pitch. With about 20 or 30 spots, 16 of 67 missed, as README.md allows. The worst was 87 ms in the sum, two had more passages than the best fit, and none lost shape.
- **The measure of shape,** which the review above took from the code. Of 49,000 short tunes that had to break, each had the fewest breaks possible, and no interval changed by over an octave. In 4% an interval turned or became a repeated note, where a wider one could have kept its direction.
- **Changing one argument,** on 8,800 parts of up to 1,000 notes. The fit was just as good with the pans and pins mirrored, the pans listed twice, the notes reversed, or a third of them pinned to the hands that they'd got. It was the same with the times moved to the end of u32, or the key change traded against the written pitches.
- **The same content twice.** A passage that comes back after a long rest gets the same pitches, hands and spots each time, and a looped bar stayed in one octave.
- **A long-running editor.** Memory stayed flat over 320,000 calls that were fitted, refused, rejected or limited in memory, and over 9,000 short-lived threads. Calls worked on part of a slice, through `borrowed::fit_part`, after a fork and as a thread ends. A stack of 24 KB gives `TooDeep`, and 32 KB is enough.
- **Other gaps that the documents name:** humanized chords, a rolled octave that ends up on one spot, and an old stroke with a huge index. Each did as they say. So did the sample caller in a fresh clone, with good and bad arguments.
