#!/bin/sh
# Times joining with and without named gaps, on designs of a million dots. Run it from the top.
set -eu

stet build --lib rust kolam.stet -o dist/rust
cargo test --offline --quiet --release --manifest-path hosts/rust/Cargo.toml --test speed -- \
  --ignored naming_flips
