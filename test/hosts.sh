#!/bin/sh
# Builds the crate, and runs the Rust caller's tests against it.
set -eu

cargo_host() {
  action=$1
  shift
  cargo "$action" --offline --quiet --manifest-path hosts/rust/Cargo.toml "$@"
}

stet build --lib rust drainage.stet -o dist/rust
cargo_host test

cargo_host run -- valley 100 140 dist/map.bmp >dist/report.txt
for line in 'The point moved' 'Water enters at' 'The inlet is in a pit'; do
  grep "$line" dist/report.txt
done

cargo_host run -- valley 120 20 dist/map.bmp | grep 'The point is in a pit'

# README.md shows the example as it is, and what it prints.
readme_block() { sed -n "/^\`\`\`$1\$/,/^\`\`\`\$/p" README.md | sed '1d;$d'; }
readme_block rust | diff - hosts/rust/examples/culvert.rs
cargo_host run --example culvert >dist/example.txt
readme_block text | diff - dist/example.txt
