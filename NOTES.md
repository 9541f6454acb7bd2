# Notes

## Open questions
- **Does a long note keep a hand busy?** Players roll long notes, but the spec only speaks of strikes. Today a note is one strike at its start, and its duration plays no part in the fit.
- **Can a player strike more than two notes at once?** Some soloists hold four sticks. Today a hand strikes one note, so a part with a chord of three is refused.
- **May a phrase be broken to avoid an awkward reach?** The spec prefers both whole phrases and short reaches, and doesn't rank them. Today the melody wins, and the reach is listed.

## Rules that must always hold
1. Every note keeps its timing, and none is added, dropped or reordered.
2. A note moves only by the key change plus whole octaves.
3. Every resulting pitch is on that player's pans.
4. Every note gets a hand, and no hand strikes two notes at once.
5. A part that can't be fitted stays unchanged, and a part that can be fitted is never refused.
6. A phrase that fits whole in some octave is moved whole.
7. Every awkward place that remains is listed.
