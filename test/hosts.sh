#!/bin/sh
# Builds the library for Rust, and runs the caller and its tests.
set -eu

stet build --lib rust kinetics.stet -o dist/rust
cd hosts/rust
cargo test --offline --quiet --release

# This is the example in README.md. It also shows that a seed's history hasn't changed.
test "$(cargo run --offline --quiet --release --example pairing)" = "\
at 0: 7 single, 0 paired
at 1: 5 single, 1 paired
at 100: 1 single, 3 paired
DiedOut, last event at 5.41"

cargo run --offline --quiet --release ../../dist/switch.svg >../../dist/switch.txt
grep -q "cells that flipped" ../../dist/switch.txt
grep -q "Percent of 500 cells" ../../dist/switch.svg

# README.md has to show what the experiment prints, and the example as it is.
cd ../..
sed -n '/^    500 cells/,/^ *160 /p' README.md | cut -c5- | diff - dist/switch.txt
sed -n '/^```rust$/,/^```$/p' README.md | sed '1d;$d' | diff - hosts/rust/examples/pairing.rs
