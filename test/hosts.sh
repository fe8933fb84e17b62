#!/bin/sh
# Builds the library as a Rust crate, and runs the Rust caller's tests.
set -eu

stet build --lib rust kolam.stet -o dist/rust
cargo test --offline --quiet --manifest-path hosts/rust/Cargo.toml

# The largest design that README.md speaks of: a million dots, with a wall in every gap.
work=$(mktemp -d)
trap 'rm -rf "$work"' EXIT
awk 'BEGIN {
  for (i = 1; i < 1000; i++) { dots = dots "o|"; walls = walls "- " }
  for (i = 1; i < 1000; i++) print dots "o\n" walls "-"
  print dots "o"
}' > "$work/sketch.txt"
cargo run --offline --quiet --release --manifest-path hosts/rust/Cargo.toml -- \
  "$work/sketch.txt" /dev/null > "$work/report.txt"
test "$(grep -c '^Flip' "$work/report.txt")" = 999999
test "$(tail -n 1 "$work/report.txt")" = "One line, of 4000000 strokes."

# Its lesson. The moves that are printed, made that many times, come to every stroke.
cargo run --offline --quiet --release --manifest-path hosts/rust/Cargo.toml -- \
  "$work/sketch.txt" /dev/null --start 500,500,ne,anticlockwise --upto 1000000 > "$work/report.txt"
strokes=$(awk '
  /^[0-9]+\. / { sum += $(NF - 1) }
  /^Do that/ { print sum * ($3 == "once." ? 1 : $3 == "twice," ? 2 : $3) }
' "$work/report.txt")
test "$strokes" = 4000000
