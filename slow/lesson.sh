#!/bin/sh
# Times a lesson against joining, on five designs of about a million dots. Run it from the top.
set -eu

stet build --lib rust kolam.stet -o dist/rust
cargo test --offline --quiet --release --manifest-path hosts/rust/Cargo.toml --test speed -- \
  --ignored a_lesson
