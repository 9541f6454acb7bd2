# steelpan

Fits a steelband part to a player's pans after a change of key. It's a library for a Rust score editor.
