#!/bin/sh
set -e
# Builds the crate, and runs the Rust caller and its tests. It starts in the project's folder.

stet build --lib rust steelpan.stet -o dist/rust
cargo test --offline --quiet --manifest-path hosts/rust/Cargo.toml
cargo run --offline --quiet --manifest-path hosts/rust/Cargo.toml -- 3 | diff test/up_three.txt -
