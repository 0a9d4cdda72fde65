#!/bin/sh
# Builds the crate, and runs the Rust caller's tests against it.
set -eu

stet build --lib rust drainage.stet -o dist/rust
cargo test --offline --quiet --manifest-path hosts/rust/Cargo.toml

cargo run --offline --quiet --manifest-path hosts/rust/Cargo.toml -- valley 100 140 dist/map.bmp |
  grep 'The point moved'
cargo run --offline --quiet --manifest-path hosts/rust/Cargo.toml -- valley 120 20 dist/map.bmp |
  grep 'The point is in a pit'
cargo run --offline --quiet --manifest-path hosts/rust/Cargo.toml -- valley 100 140 dist/map.bmp |
  grep 'Water enters at'
cargo run --offline --quiet --manifest-path hosts/rust/Cargo.toml -- valley 100 140 dist/map.bmp |
  grep 'The inlet is in a pit'
