# One Line Kolam

A library for a Rust drawing application. It turns a grid of dots and mirrors into one unbroken
kolam loop, and keeps the parts that the artist pinned.
