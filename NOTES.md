# Notes

## Rules that must always hold
1. Every note keeps its timing, and none is added, dropped or reordered.
2. A note moves only by the key change plus whole octaves.
3. Every resulting pitch is on that player's pans.
4. Every note gets a hand, which is its pinned hand if it has one. No hand strikes two notes at once, or strikes another note while it holds a roll.
5. A part is refused only if no choice of octaves and hands could keep rules 1 to 4. A refused part stays unchanged, and any other error leaves it unchanged too.
6. A phrase that fits whole in some octave is moved whole, whatever that costs at its joins, and whatever pauses it has or rolls it crosses. So is a run between pauses, even if its phrase has to break.
7. Every awkward place that remains is listed with its trouble, and nothing else is.
8. Fitting never adds, removes or changes a pin.

## Other rules
- In a unison, the note that's later in the list is the top one.
- An interval whose two notes move by the same octaves takes no harm. Any other takes 12, plus its width in semitones as it's played, plus 12 more if it no longer goes the way that it was written: up, down or level.
- The harm to shape is the sum of that over each chord's own interval, and over the top line and the bottom line between neighboring chords of a phrase. Between two single notes those lines are one, and count once.
- A pause is counted from the chord just before it, so an earlier roll that's still held doesn't fill it. A changed chord is never harm across a pause, even with a pause on either side.
- Two notes of a chord may end up on one spot, with a hand each, as when an octave doubling doesn't fit.
- A hand travels in a straight line, whose length is rounded down to a millimeter. Before its first note, it can be anywhere.
- A hand makes way only for a note that starts strictly after it left its spot. So a crossing within one chord, or one that starts during a roll or just at its release, needs no way back.
- The way back is timed over the hand's whole gap, so its strike time needn't all fall after the other hand's note.
- A hand's reach after a roll is timed from the release, both for lateness and for keeping fast reaches short. If the roll had both hands, both leave its spot then.
- The reach of a hand that joins in a roll counts as any other does in choosing the fit, but doesn't count against staying on its own side.
- In a chord of a roll and a plain note, the plain note's hand can still join in. If it's late, that `FastReach` begins and ends at the chord's start.
- Crossing and stretching are judged before any hand joins in. The hand that played first has had no time to move aside or follow while it holds a roll, and after that, the time since the release.
