#!/bin/sh
# Checks cells of 40 and 80 copies against the master equation. It takes several minutes.
set -eu

stet build --lib rust kinetics.stet -o dist/rust
cd hosts/rust
cargo test --offline --quiet --release -- --ignored
