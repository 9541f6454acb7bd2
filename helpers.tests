// Short ways to write parts and pans in tests.

import ./score { Millis, Note, Pitch }

pub fn note(start: Millis, pitch: Pitch) -> Note { Note { start, duration: 100, pitch } }
