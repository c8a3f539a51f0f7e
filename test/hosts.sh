#!/bin/sh
# Builds the library for Rust, and runs the caller and its tests.
set -eu

stet build --lib rust kinetics.stet -o dist/rust
cd hosts/rust
cargo test --offline --quiet --release

# These are the examples in README.md. They also show that a seed's history hasn't changed.
test "$(cargo run --offline --quiet --release --example pairing)" = "\
at 0: 7 single, 0 paired
at 1: 5 single, 1 paired
at 100: 1 single, 3 paired
DiedOut, last event at 5.41"
test "$(cargo run --offline --quiet --release --example flicker)" = "\
at 1: 0 on
at 1.21: High
at 1.50: Low
at 2: 0 on
2 flips, high for 0.28"
test "$(cargo run --offline --quiet --release --example pulse)" = "\
at 1: High
at 1: 11 paired
at 3: Low
at 100: 1 paired"

cargo run --offline --quiet --release ../../dist/switch.svg >../../dist/switch.txt
grep -q "cells that flipped" ../../dist/switch.txt
grep -q "Percent of 500 cells" ../../dist/switch.svg

# README.md has to show what the experiment prints, and the examples as they are.
cd ../..
sed -n '/^    500 cells/,/^ *160 /p' README.md | cut -c5- | diff - dist/switch.txt
(cd hosts/rust/examples && cat pairing.rs flicker.rs pulse.rs) >dist/examples.txt
sed -n '/^```rust$/,/^```$/p' README.md | grep -v '^```' | diff - dist/examples.txt
