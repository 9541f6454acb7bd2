# Notes

## Open questions
- **Does a long note keep a hand busy?** Players roll long notes, but the spec only speaks of strikes. Today a note is one strike at its start, and its duration plays no part in the fit. So a tune under a held two-note chord is fitted, and nothing is listed, though both hands would be rolling.
- **Can a player strike more than two notes at once?** Some soloists hold four sticks. Today a hand strikes one note, so a part with a chord of three is refused.
- **May a phrase be broken to avoid an awkward reach?** The spec prefers both whole phrases and short reaches, and doesn't rank them. Today the melody wins, and the reach is listed.
- **How much easier must a phrase get, to be worth moving an octave?** Today a millisecond is enough, even if the phrase fits where it is and stays awkward after the move. With no key change, the caller's six-bass plays the pitches 35 37 35 34 36 39 37 34, 125 ms apart, an octave up, to be late by 796 ms in all instead of 797. The alternative is to move a phrase only if that saves some set time, or clears a passage.
- **Should the melody's shape count across a phrase mark?** Today neighboring phrases may move by different octaves, and that isn't listed as awkward. So a rising step at a mark can become a falling seventh. The alternative is to avoid such a leap where both phrases could move alike, or to list it.
- **What do real players find awkward?** `Player`'s default speed and limits are estimates, and haven't been tried with a band.

## Rules that must always hold
1. Every note keeps its timing, and none is added, dropped or reordered.
2. A note moves only by the key change plus whole octaves.
3. Every resulting pitch is on that player's pans.
4. Every note gets a hand, and no hand strikes two notes at once.
5. A part that can't be fitted stays unchanged, and a part that can be fitted is never refused. Any other error leaves the part unchanged too.
6. A phrase that fits whole in some octave is moved whole.
7. Every awkward place that remains is listed.

## Other rules
- Notes are struck at once only if their starts are equal. Notes a millisecond apart are a fast run, so pass written times and not humanized ones.
- A phrase runs from one mark up to the next. Notes before the first mark are a phrase too, so a part with no marks is one phrase.
- Notes and marks may come in any order, and marks may repeat or fall between notes.
- A shape has changed if a chord's two notes move by different octaves, or if neighbors in a phrase's top line or its bottom line do. In a unison, the note that's later in the list is the top one.
- Two notes of a chord may end up on one spot, with a hand each, as when an octave doubling doesn't fit.
- Strokes that the notes already have are ignored and overwritten.
- A hand needs the player's strike time, plus the time to travel in a straight line, whose length is rounded down to a millimeter. Before its first note, it can be anywhere.
- Hands count as crossed or stretched only if the one that struck first hasn't had time to make way or follow.
- Awkward places with the same trouble are one passage if they share a note. Passages with different troubles may overlap.
- A refusal names one note. If a part has both faults, it names a third note at once before a missing pitch.
