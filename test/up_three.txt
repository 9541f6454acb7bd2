Tenor
  written E5  G5  C6  E6  D6  C6  A5  C6  G5  F5  D5  B4  G4  B4  D5  C5
  rolled                                                              ~~~
  fitted  G4  Bb4 Eb5 G5  F5  Eb5 C5  Eb5 Bb4 Ab5 F5  D5  Bb4 D5  F5  Eb5
  hands   R   L   R   L   R   L   R   L   R   R   L   R   L   R   L   R
  LeapAtJoin from 1500 to 2000 ms
Double seconds
  written E4  G4  E4  G4  F4  A4  F4  A4  G3  F4  G3  F4  C4  E4
  rolled                                                  ~~~ ~~~
  fitted  G4  Bb4 G4  Bb4 Ab4 C5  Ab4 C5  Bb3 Ab4 Bb3 Ab4 Eb4 G4
  hands   R   L   R   L   L   R   L   R   R   L   R   L   R   L
Six-bass
  written C2  E2  G2  F2  A2  C3  G2  B2  D3  B2  G2  D2  C2
  rolled                                                  ~~~
  fitted  Eb2 G2  Bb2 Ab2 C3  Eb3 Bb1 D2  F2  D2  Bb1 F2  Eb2
  hands   L   R   L   R   L   R   L   R   L   R   L   L   R
  FastReach from 0 to 500 ms
  LeapAtJoin from 1500 to 2000 ms
  FastReach from 2500 to 2875 ms
  ChangedShape from 2750 to 2875 ms
