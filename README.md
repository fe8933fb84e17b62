# One Line Kolam

A library for a Rust drawing application. It turns a grid of dots and mirrors into one unbroken
kolam loop, and keeps the parts that the artist pinned.

## Use it
Build the crate, and add `stet_kolam = { path = "dist/rust" }` to your dependencies.

```sh
stet release kolam.stet --lib rust -o dist/rust
```

```rust
use stet_kolam::{join, Design, Dot, Gap, Line, Mirror, Setting};

fn main() -> Result<(), Box<dyn std::error::Error>> {
    // Two dots with a wall between them, so that each has a circle of its own.
    let (left, right) = (Dot { column: 0, row: 0 }, Dot { column: 1, row: 0 });
    let wall = Mirror { gap: Gap::EastOf(left), setting: Setting::Across, is_pinned: false };
    let kolam = join(&Design { dots: vec![left, right], mirrors: vec![wall] })?;

    assert_eq!(kolam.flips[0].to, Setting::Along);
    match kolam.line {
        Line::One(strokes) => {
            for stroke in strokes {
                println!("Around {:?}, from {:?} to {:?}", stroke.dot, stroke.from, stroke.to);
            }
        }
        Line::Apart { loops, blocking_pins } => {
            println!("{} loops remain. Try unpinning one of {blocking_pins:?}", loops.len());
        }
    }
    Ok(())
}
```

`join` returns the flips, and the path in drawing order. `loops` traces a design as it stands, for a
preview while she edits. Neither keeps any state, or changes the design.

Each dot sits in a square cell. A `Stroke` goes a quarter of the way around it, from the middle of
one side of the cell to the middle of the next. Each gap between two dots has a mirror:

| Setting | The line | A flip makes it |
|-|-|-|
| `Across` | turns back around each dot, as at a wall | `Along` |
| `Along` | passes on both sides of the pair | `Across` |
| `Flat`, or not listed | crosses itself | `Across`, as a last resort |

To keep a crossing, list it as `Flat` and pin it. [NOTES.md](NOTES.md) has the smaller rules.

Size is limited by memory. On the machine that it was written on, joining took about 1 ms for 15 by
15 dots, 45 ms for 100 by 100, and 6 s and 1 GB for a million.

## Try it
hosts/rust is a small caller, with editing, undo and SVG output. Once the crate is built:

```sh
cargo run --manifest-path hosts/rust/Cargo.toml -- hosts/rust/sketches/pinwheel.txt dist/pinwheel.svg
```

It lists four flips, and draws one line of 100 strokes. In a sketch, `o` is a dot, `|` and `-` are
mirrors, `!` and `=` are pinned ones, and `x` is a pinned crossing. The picture replaces a file
only if that's empty or another SVG picture. test/hosts.sh runs its tests.

## What's proved
The claims are on `join` and `loops`, in kolam.stet. For every design:
- A pinned mirror is never flipped. A flip gives a standing mirror a quarter turn, or stands a flat
  one up like a wall.
- Each flip, made in order, joins two different loops, and joins or splits no others.
- No setting of the unpinned mirrors that joins as much stands up fewer flat ones.
- Each loop that's returned is closed, and bounces off the mirrors as they stand after the flips.
  Between them, the loops make each of the four strokes around each dot exactly once.
- A single line has every dot inside it, and no empty place of the grid. If loops remain, each dot
  is inside at least one. "Inside" means that a ray from the dot crosses the loop an odd number of
  times, so a line that winds twice around a hole doesn't have it inside.
- Loops are reported as apart only if there are at least two, and no setting of the unpinned mirrors
  could join any two of them. Otherwise there's one line.
- Each blocking pin is a mirror that she pinned, and is listed once. They're exactly the mirrors
  whose flip would still join two loops. While they stay, no setting of all the other mirrors joins
  any.
- A design is refused just when it has no dots, a mirror that isn't between two dots, or two
  different mirrors in one gap. The reason that's given is true, and names the first faulty gap.
- Every call ends, and no index or sum can go out of range.

Where the proofs stop:
- One thing is checked at run time, and would abort the call: that there are at most 2^32 loops.
- A call can also end by running out of memory, or by filling a table, which holds 2^32 - 1 entries
  and needs four for each dot. Nothing is proved of how long it takes.
- The claims and the code share the rule for how the line bounces. Lemmas in src/board.stet and
  src/grid.stet check it against plain coordinates, and the tests against a separate model of a
  bouncing ball.
- They rely on the claims of Stet's own libraries, and cover none of the Rust code.

## What's only tested
- Which of several equally good flips is chosen. There's a design for each of the nine kinds of
  symmetry. On small random designs, the symmetries that are found are compared with the model's,
  and where there are none, no flip could be swapped for one nearer the middle.
- Where the first loop starts, and which way it sets off, and that "first" means in reading order.
- That the order of the input, and listing a dot or a mirror twice, make no difference to the
  answer.
- That with no blocking pins, there's one loop for each island of dots.
- The wording of a refusal.
- All of the Rust caller: its edits and undo, its picture, which files it may replace, a full disk
  and a closed pipe. Its speed is compared with the library's, and it's run on a million dots.
