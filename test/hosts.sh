#!/bin/sh
# Builds the library for Rust, runs the caller and its tests, and holds README.md to what they do.
set -eu

stet build --lib rust kinetics.stet -o dist/rust
cd hosts/rust
cargo test --offline --quiet --release

# README.md has to show each example as it is, and then what it prints. That also shows that a seed's
# history hasn't changed.
for example in pairing flicker pulse; do
  echo '```rust'
  cat "examples/$example.rs"
  echo '```'
  echo '```text'
  cargo run --offline --quiet --release --example "$example"
  echo '```'
done >../../dist/examples.txt
sed -n '/^```[a-z]/,/^```$/p' ../../README.md | diff - ../../dist/examples.txt

# It has to show what the experiment prints, too.
cargo run --offline --quiet --release ../../dist/switch.svg >../../dist/switch.txt
grep -q "cells that flipped" ../../dist/switch.txt
grep -q "Percent of 500 cells" ../../dist/switch.svg
sed -n '/^    500 cells/,/^ *160 /p' ../../README.md | cut -c5- | diff - ../../dist/switch.txt
