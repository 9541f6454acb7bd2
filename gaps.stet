// Works out what lies between two neighboring chords, whichever way they're played.

import ./chords { Chord }
import ./rolls { Hold }
import ./score { Millis }

// A gap is long if its later chord starts over this many milliseconds after the latest release in
// its earlier one.
const longest_join = 1000

pub type Gap =
  // A short gap within a phrase.
  | in_run
  // A long gap within a phrase.
  | pause
  // A short gap between two phrases.
  | join
  // A long gap between two phrases, or the time before a part's first chord.
  | silence

pub fn gap_between(before: Chord, after: Chord, holds: [Hold], sorted_marks: [Millis]) -> Gap {
  next_mark = sorted_marks.get(sorted_marks.partition_point(mark => mark <= before.start))
  is_new_phrase = next_mark is some(mark) and mark <= after.start
  release = Int(before.start) + max(holds[before.low].length, holds[before.high].length)
  gap_of(is_new_phrase, after.start - release > longest_join)
}

table gap_of(is_new_phrase: Bool, is_long: Bool) -> Gap {
  false | false => :in_run
  false | true  => :pause
  true  | false => :join
  true  | true  => :silence
}
