# One Line Kolam

A library for a Rust drawing application. It turns a grid of dots and mirrors into one unbroken
kolam loop, keeps the parts that the artist pinned, and teaches her the line move by move.

## Use it
Build the crate, and add `stet_kolam = { path = "dist/rust" }` to your dependencies.

```sh
stet release kolam.stet --lib rust -o dist/rust
```

```rust
use stet_kolam::{join, Design, Dot, Gap, Line, Mirror, Setting};

fn main() -> Result<(), Box<dyn std::error::Error>> {
    // Two dots with a wall between them, so that each has a circle of its own.
    let (left, right) = (Dot { column: 0, row: 0 }, Dot { column: 1, row: 0 });
    let wall = Mirror { gap: Gap::EastOf(left), setting: Setting::Across, is_pinned: false };
    let kolam = join(&Design { dots: vec![left, right], mirrors: vec![wall] })?;

    assert_eq!(kolam.flips[0].to, Setting::Along);
    match kolam.line {
        Line::One(strokes) => {
            for stroke in strokes {
                println!("Around {:?}, from {:?} to {:?}", stroke.dot, stroke.from, stroke.to);
            }
        }
        Line::Apart { loops, blocking_pins } => {
            println!("{} loops remain. Try unpinning one of {blocking_pins:?}", loops.len());
        }
    }
    Ok(())
}
```

`join` returns the flips, and the path in drawing order. `loops` traces a design as it stands, for a
preview while she edits. Neither keeps any state, or changes the design.

Each dot sits in a square cell. A `Stroke` goes a quarter of the way around it, from the middle of
one side of the cell to the middle of the next. Each gap between two dots has a mirror:

| Setting | The line | A flip makes it |
|-|-|-|
| `Across` | turns back around each dot, as at a wall | `Along` |
| `Along` | passes on both sides of the pair | `Across` |
| `Flat`, or not listed | crosses itself | `Across`, as a last resort |

To keep a crossing, list it as `Flat` and pin it. [NOTES.md](NOTES.md) has the smaller rules.

Size is limited by memory. On the machine that it was written on, joining took about 1 ms for 15 by
15 dots, 45 ms for 100 by 100, and 6 s and 1 GB for a million.

## Say where to flip
`join_at` also takes a list of gaps. It flips their mirrors first, in her order, and then joins the
rest as `join` would. She gets one list of flips, hers first. A gap that's named twice counts once.

```rust
use stet_kolam::{join_at, Design, Dot, Flip, Gap, Setting};

fn main() -> Result<(), Box<dyn std::error::Error>> {
    let dots = [(0, 0), (1, 0), (0, 1), (1, 1)].map(|(column, row)| Dot { column, row });
    let square = Design { dots: dots.to_vec(), mirrors: vec![] };

    // Left to itself, the library would stand a mirror east of the first dot.
    let gap = Gap::SouthOf(dots[1]);
    let kolam = join_at(&square, &[gap.clone()])?;
    assert_eq!(kolam.flips, [Flip { gap, from: Setting::Flat, to: Setting::Across }]);
    Ok(())
}
```

Her flips keep the same rules as any others, so a list is refused if it names one of these:

| `Problem` | The gap |
|-|-|
| `StrayFlip` | doesn't have a dot on each side |
| `PinnedFlip` | has a pinned mirror |
| `FlipJoinsNothing` | has only one loop passing it, once her earlier flips are made |

On a million dots, naming every flip took 0.7 to 1.4 times as long as naming none. The slowest case
tried was one flip that gives the design every symmetry, at 1.8 times.

## Learn the line
`lesson` teaches a design as it stands, and flips nothing. For each loop it gives the start, the
shortest list of moves that repeats, how many times to make them, and all the strokes in that order.

```rust
use stet_kolam::{lesson, Design, Direction, Dot, Hand, Kind, Move, Quadrant, Start};

fn main() -> Result<(), Box<dyn std::error::Error>> {
    let dots = [(1, 0), (0, 1), (1, 1), (2, 1), (1, 2)].map(|(column, row)| Dot { column, row });
    let plus = Design { dots: dots.to_vec(), mirrors: vec![] };

    // Pass `None` to keep the order and direction that `loops` gives.
    let (corner, direction) = (Quadrant::NorthEast, Direction::Clockwise);
    let taught = &lesson(&plus, Some(&Start { dot: dots[2], corner, direction }))?[0];

    // Her stroke is the second of its move, so the lesson starts one stroke earlier.
    let (corner, direction) = (Quadrant::SouthWest, Direction::Anticlockwise);
    assert_eq!(taught.start, Start { dot: dots[0], corner, direction });
    let straight = Move { kind: Kind::Straight, count: 2 };
    let round = Move { kind: Kind::Round(Hand::Left), count: 3 };
    assert_eq!(taught.moves, [straight, round]);
    assert_eq!((taught.times, taught.strokes.len()), (4, 20));
    Ok(())
}
```

A `Start` names the stroke that passes one corner of a dot, clockwise or anticlockwise around it. If
there's no dot there, it's refused with `Problem::NoDotAtStart`. A `Move` is a whole unbroken run of
strokes of one kind:

| Kind | At the end of the stroke, the line |
|-|-|
| `Straight` | crosses, and goes straight on |
| `Round` | bends, and stays with the same dot |
| `Swerve` | bends, and passes to the next dot |

A bend is left or right for someone walking along the line, so rounding a dot clockwise is right. A
lesson for a million dots took 1 to 2 s, and joining them 2 to 7 s.

## Try it
hosts/rust is a small caller, with editing, undo and SVG output. Once the crate is built:

```sh
cargo run --manifest-path hosts/rust/Cargo.toml -- hosts/rust/sketches/pinwheel.txt dist/pinwheel.svg
```

It lists four flips, and draws one line of 100 strokes. In a sketch, `o` is a dot, `|` and `-` are
mirrors, `!` and `=` are pinned ones, and `x` is a pinned crossing. test/hosts.sh runs its tests.

The picture replaces a file only if that's empty or another picture. A file is a picture only if it
begins with `<svg` and then white space, `>` or `/`. Before that it may have only a byte order mark,
white space, and any of `<?…?>`, `<!--…-->` and `<!DOCTYPE svg…>`, each ending at its first closing
mark. The rest isn't checked.

A save that fails prints no report, keeps the earlier picture byte for byte, and leaves no new file.
A picture keeps its permissions, and a symbolic link stays a link. She has to be allowed to write
both the picture and its folder. A device or a pipe can take the picture too, but what was sent to
one can't be taken back.

If either file's name begins with `-`, the command shows its usage and writes nothing. To use such a
name, write `./-odd.svg`.

To take a mirror out in the caller's `Editor`, set it flat and unpin it. An edit that leaves
everything in a gap flat and unpinned empties that gap, even if it isn't between two dots.

After the two files, `--flip 2,1,east` or `--flip 2,1,south` names the gap on that side of column 2,
row 1. It may be repeated, and mixed with the options below in any order. These four flips make the
pinwheel spin the other way:

```sh
cargo run --manifest-path hosts/rust/Cargo.toml -- hosts/rust/sketches/pinwheel.txt dist/pinwheel.svg \
  --flip 2,2,east --flip 4,2,south --flip 3,4,east --flip 2,3,south
```

Any of these options, after the two files, asks for a lesson on the joined design. It's printed
after the report, and the picture marks each start with an arrowhead.

| Option | What else it does |
|-|-|
| `--practice` | Nothing |
| `--start 2,1,ne,clockwise` | Chooses the start: a column, a row, `ne`, `se`, `sw` or `nw`, and `clockwise` or `anticlockwise` |
| `--upto N` | Draws the first N moves bright, and the rest faint |

Moves are numbered through every repeat, and on into the next loop. This is the lesson for a 2 by 2
with a pinned mirror along each pair. With `--upto 8`, its outer loop is bright and the inner faint.

```text
o=o
! !
o=o
```

```text
Loop 1: start south-west of column 0, row 0, going clockwise.
1. Round right, 2 strokes.
2. Swerve left, 1 stroke.
Do that 4 times, for moves 1 to 8.

Loop 2: start south-east of column 0, row 0, going clockwise.
9. Swerve left, 4 strokes.
Do that once.
```

## What's proved
These hold for every design, list of gaps and start. The claims are on `join`, `join_at`, `loops`
and `lesson`, in kolam.stet.

The flips:
- A pinned mirror is never flipped. A flip gives a standing mirror a quarter turn, or stands a flat
  one up like a wall.
- Each flip, made in order, joins two different loops, and joins or splits no others.
- The gaps that she names are flipped first, in her order. One that she names twice is flipped just
  the first time. If she names none, `join_at` gives the same answer as `join`.
- Beyond those that she names, as few flat mirrors as possible are stood up.

The line:
- Each loop is closed, and bounces off the mirrors as they stand after the flips. Between them, the
  loops make each of the four strokes around each dot exactly once.
- A single line has every dot inside it, and no empty place of the grid. If loops remain, each dot
  is inside at least one. "Inside" means that going east from there crosses the loop an odd number
  of times. So the hole in a ring of dots counts as outside, though the line surrounds it.
- She gets one line whenever her dots and pins allow it. Otherwise she gets two or more loops, and
  no setting of the unpinned mirrors could join any two of them.
- With those loops, `blocking_pins` lists each pinned mirror whose flip would join two of them,
  once, and nothing else. Unless she changes one of those mirrors, changing others joins nothing.

A lesson:
- Following only its starts, moves and times draws exactly the design's loops, each stroke once, and
  each loop ends where it began. The strokes that it lists are the ones she draws, in that order.
- No move is empty, and no run of one kind is split between two moves, even where the moves repeat
  or the loop closes. No shorter list of moves would do as the repeat.
- The stroke that she chose is in the first move of the first loop, in her direction. If that's the
  loop's only move, it starts at that stroke.

A call is refused for each of these reasons, and for no other. The first that applies is given:
1. The design has no dots.
2. A mirror isn't between two dots, or a gap has two different mirrors. The first such gap is named.
3. A gap in her list isn't between two dots. The first in her list is named.
4. A gap in her list is pinned, or its flip wouldn't join two loops once her earlier ones are made.
   The first in her list is named, with the reason.
5. The start of her lesson has no dot. That place is named.

Every call ends, and no index or sum can go out of range.

Where the proofs stop:
- A design with more than 2^32 loops aborts the call. That's checked on every call.
- A call can also end by running out of memory, or by filling a table, which holds 2^32 - 1 entries
  and needs four for each dot. Nothing is proved of how long it takes.
- The claims and the code share the rule for how the line bounces. Lemmas in src/board.stet and
  src/grid.stet check it against plain coordinates, and the tests against a separate model of a
  bouncing ball.
- They rely on the claims of Stet's own libraries, and cover none of the Rust code.

## What's only tested
- Which of several equally good flips is chosen. There's a design for each of the nine kinds of
  symmetry. On small random designs, the symmetries that are found are compared with the model's,
  and where there are none, no flip could be swapped for one nearer the middle.
- That after her flips, the rest are the very ones that `join` would choose for the design as it
  then stands.
- That naming gaps takes at most twice as long as naming none. slow/flips.sh times nine lists on
  designs of a million dots, and isn't part of `stet test`.
- Where the first loop starts, and which way it sets off.
- That a design's "first" faulty gap is the first in reading order.
- That the loops she didn't choose are taught in the preview's order and direction, each from the
  move that holds its first stroke.
- That a lesson takes no longer than joining. slow/lesson.sh times five designs of about a million
  dots, and isn't part of `stet test`.
- That the order of the input, and listing a dot or a mirror twice, make no difference to the
  answer.
- That with no blocking pins, there's one loop for each island of dots.
- The wording of a refusal.
- All of the Rust caller: its edits and undo, its options, the printed lesson, its picture, which
  files it may replace, what a failed save leaves, and its exit codes with a full disk or a closed
  pipe. Its speed is compared with the library's, and it's run on a million dots. That it exits with
  1 when memory runs out was only checked by hand, and holds only on Unix.
