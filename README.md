# One Line Kolam

A library for a Rust drawing application. It turns a grid of dots and mirrors into one unbroken
kolam loop, and keeps the parts that the artist pinned.

## Use it
Build the crate, and add `stet_kolam = { path = "dist/rust" }` to your dependencies.

```sh
stet release kolam.stet --lib rust -o dist/rust
```

```rust
use stet_kolam::{join, Design, Dot, Gap, Line, Mirror, Setting};

fn main() -> Result<(), Box<dyn std::error::Error>> {
    // Two dots with a wall between them, so that each has a circle of its own.
    let (left, right) = (Dot { column: 0, row: 0 }, Dot { column: 1, row: 0 });
    let wall = Mirror { gap: Gap::EastOf(left), setting: Setting::Across, is_pinned: false };
    let kolam = join(&Design { dots: vec![left, right], mirrors: vec![wall] })?;

    assert_eq!(kolam.flips[0].to, Setting::Along);
    match kolam.line {
        Line::One(strokes) => {
            for stroke in strokes {
                println!("Around {:?}, from {:?} to {:?}", stroke.dot, stroke.from, stroke.to);
            }
        }
        Line::Apart { loops, blocking_pins } => {
            println!("{} loops remain. Try unpinning one of {blocking_pins:?}", loops.len());
        }
    }
    Ok(())
}
```

`join` returns the flips, and the path in drawing order. `loops` traces a design as it stands, for a
preview while she edits. Neither keeps any state, or changes the design.

Each dot sits in a square cell. A `Stroke` goes a quarter of the way around it, from the middle of
one side of the cell to the middle of the next. Each gap between two dots has a mirror:

| Setting | The line | A flip makes it |
|-|-|-|
| `Across` | turns back around each dot, as at a wall | `Along` |
| `Along` | passes on both sides of the pair | `Across` |
| `Flat`, or not listed | crosses itself | `Across`, as a last resort |

To keep a crossing, list it as `Flat` and pin it. [NOTES.md](NOTES.md) has the smaller rules.

There's no limit on size. On the machine that it was written on, joining took about 1 ms for 15 by
15 dots, 45 ms for 100 by 100, and 6 s and 1 GB for a million.

## Try it
hosts/rust is a small caller, with editing, undo and SVG output. Once the crate is built:

```sh
cargo run --manifest-path hosts/rust/Cargo.toml -- hosts/rust/sketches/pinwheel.txt dist/pinwheel.svg
```

It lists four flips, and draws one line of 100 strokes. In a sketch, `o` is a dot, `|` and `-` are
mirrors, `!` and `=` are pinned ones, and `x` is a pinned crossing. test/hosts.sh runs its tests.

## What's proved
For every design:
- A pinned mirror is never flipped, and no mirror is laid flat.
- Each flip, made in order, joins two different loops, and joins or splits no others.
- Each loop that's returned is closed, and bounces off the mirrors as they stand after the flips.
  Between them, the loops make each of the four strokes around each dot exactly once.
- Loops are reported as apart only if there are at least two, and no setting of the unpinned mirrors
  could join any two of them. Otherwise there's one line.
- A design is refused only if it has no dots, a mirror that isn't between two dots, or two different
  mirrors in one gap. Every call ends, and no index or sum can go out of range.

Two things are checked at run time, and would abort the call: that there are at most 2^32 loops, and
that each corner that's looked up has been traced.

## What's only tested
Against a separate model of a bouncing ball, on random designs:
- Each dot lies inside the single line.
- As few flat mirrors as possible are stood up. This is compared with every setting of small designs.

Also only tested: the list of blocking pins, the preference for symmetry, that the order of the
input makes no difference, and all of the Rust caller.
