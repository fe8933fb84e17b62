# One Line Kolam

A kolam is a South Indian drawing, made at the threshold of a house in the morning. In some, a single
line winds around every dot of a grid, and ends where it began. You can plan one by placing little
mirrors between the dots and letting the line bounce off them, but that usually makes several
separate loops.

This program turns those loops into one line. The artist arranges her dots and mirrors, and pins the
mirrors that she loves. The program flips some of the others until the loops join, and can then
teach her the line move by move. If her pins or her dots make one line impossible, it shows her the
loops that remain apart.

It's a library, written in Stet, for a drawing application in Rust. A small caller in hosts/rust has
an editor with undo, and a command, `threshold`, that turns a sketch into a picture.

## Draw a kolam
The command reads a sketch in text. This one is hosts/rust/sketches/pinwheel.txt:

```text
      o

    o!o!o

  o o|o|o o
  = -   - =
o o o o o o o
  = -   - =
  o o|o|o o

    o!o!o

      o
```

Each `o` is a dot. Dots go on every other line and every other column of the text, starting with the
first, which leaves a gap between each two. In a gap, `|` and `-` are mirrors, and `!` and `=` are
the same ones pinned. The line crosses itself in an empty gap, and `x` pins that crossing.

The dots' columns and rows count from 0, from the left and from the top. So the pinwheel's top dot
is at column 3, row 0. East is to the right, and south is down.

You need `stet`, and Rust's `cargo`. From the top of a checkout, build the library, and then run the
command:

```sh
stet build kolam.stet --lib rust -o dist/rust
cargo run --quiet --manifest-path hosts/rust/Cargo.toml -- \
  hosts/rust/sketches/pinwheel.txt dist/pinwheel.svg
```

It saves the picture as dist/pinwheel.svg, which a web browser can open, and prints this report. A
stroke goes a quarter of the way around a dot.

```text
Flip the mirror south of column 2, row 2: Across to Along.
Flip the mirror east of column 3, row 2: Across to Along.
Flip the mirror south of column 4, row 3: Across to Along.
Flip the mirror east of column 2, row 4: Across to Along.
One line, of 100 strokes.
```

The mirror between two dots has one of three settings. A flip never takes a mirror away.

| Setting | The line | A flip makes it |
|-|-|-|
| `Across` | turns back around each dot, as at a wall | `Along` |
| `Along` | passes on both sides of the pair | `Across` |
| `Flat`, or an empty gap | crosses itself | `Across`, as a last resort |

If one line is impossible, the loops that can be joined still are. The report then says how many
remain, and names each pin that keeps two of them apart.

### Choose the flips
After the two files, `--flip 2,1,east` or `--flip 2,1,south` names the gap on that side of column 2,
row 1, and its mirror is flipped first. It may be repeated, and mixed with the options below in any
order. It doesn't ask for a lesson. These four flips make the pinwheel spin the other way:

```sh
cargo run --quiet --manifest-path hosts/rust/Cargo.toml -- \
  hosts/rust/sketches/pinwheel.txt dist/pinwheel.svg \
  --flip 2,2,east --flip 4,2,south --flip 3,4,east --flip 2,3,south
```

### Practice the line
Any of these options, after the two files, asks for a lesson on the joined design. It's printed
after the report, and the picture marks each start with an arrowhead.

| Option | What else it does |
|-|-|
| `--practice` | Nothing |
| `--start 2,1,ne,clockwise` | Chooses the start: a column, a row, `ne`, `se`, `sw` or `nw`, and `clockwise` or `anticlockwise` |
| `--upto N` | Draws the first N moves bright, and the rest faint |

Moves are numbered through every repeat, and on into the next loop. This is the lesson for a 2 by 2
with a pinned mirror along each pair. With `--upto 8`, its outer loop is bright and the inner faint.

```text
o=o
! !
o=o
```

```text
Loop 1: start south-west of column 0, row 0, going clockwise.
1. Round right, 2 strokes.
2. Swerve left, 1 stroke.
Do that 4 times, for moves 1 to 8.

Loop 2: start south-east of column 0, row 0, going clockwise.
9. Swerve left, 4 strokes.
Do that once.
```

### How the picture is saved
The picture replaces a file only if that's empty or another picture. A file is a picture only if it
begins with `<svg` and then white space, `>` or `/`. Before that it may have only a byte order mark,
white space, and any of `<?…?>`, `<!--…-->` and `<!DOCTYPE svg…>`, each ending at its first closing
mark. The rest isn't checked.

A save that fails prints no report, keeps the earlier picture byte for byte, and leaves no new file.
A picture keeps its permissions, and a symbolic link stays a link. She has to be allowed to write
both the picture and its folder. A device or a pipe can take the picture too, but what was sent to
one can't be taken back.

If either file's name begins with `-`, the command shows its usage and writes nothing. To use such a
name, write `./-odd.svg`.

## Call the library
Build the crate, and add `stet_kolam = { path = "dist/rust" }` to your dependencies. Unlike the
quick build above, a release proves the library's claims first.

```sh
stet release kolam.stet --lib rust -o dist/rust
```

```rust
use stet_kolam::{join, Design, Dot, Gap, Line, Mirror, Setting};

fn main() -> Result<(), Box<dyn std::error::Error>> {
    // Two dots with a wall between them, so that each has a circle of its own.
    let (left, right) = (Dot { column: 0, row: 0 }, Dot { column: 1, row: 0 });
    let wall = Mirror { gap: Gap::EastOf(left), setting: Setting::Across, is_pinned: false };
    let kolam = join(&Design { dots: vec![left, right], mirrors: vec![wall] })?;

    assert_eq!(kolam.flips[0].to, Setting::Along);
    match kolam.line {
        Line::One(strokes) => {
            for stroke in strokes {
                println!("Around {:?}, from {:?} to {:?}", stroke.dot, stroke.from, stroke.to);
            }
        }
        Line::Apart { loops, blocking_pins } => {
            println!("{} loops remain. Try unpinning one of {blocking_pins:?}", loops.len());
        }
    }
    Ok(())
}
```

`join` returns the flips, and the path in drawing order. `loops` traces a design as it stands, for a
preview while she edits. Neither keeps any state, or changes the design.

Each dot sits in a cell of a square grid. A `Stroke` goes from the middle of one side of the cell to
the middle of the next. A gap that isn't listed has a flat mirror that isn't pinned, so to keep a
crossing, list it as `Flat` and pin it. [NOTES.md](NOTES.md) has the smaller rules.

### Say where to flip
`join_at` also takes a list of gaps. It flips their mirrors first, in her order, and stands a flat
one up even if turning another would have done. It then joins the rest as `join` would if it were
given the design with those flips made. She gets one list of flips, hers first. A gap that's named
twice counts once, at its first place.

```rust
use stet_kolam::{join_at, Design, Dot, Flip, Gap, Setting};

fn main() -> Result<(), Box<dyn std::error::Error>> {
    let dots = [(0, 0), (1, 0), (0, 1), (1, 1)].map(|(column, row)| Dot { column, row });
    let square = Design { dots: dots.to_vec(), mirrors: vec![] };

    // Left to itself, the library would stand a mirror east of the first dot.
    let gap = Gap::SouthOf(dots[1]);
    let kolam = join_at(&square, &[gap.clone()])?;
    assert_eq!(kolam.flips, [Flip { gap, from: Setting::Flat, to: Setting::Across }]);
    Ok(())
}
```

Her flips keep the same rules as any others, so a list is refused if it names one of these:

| `Problem` | The gap |
|-|-|
| `StrayFlip` | doesn't have a dot on each side |
| `PinnedFlip` | has a pinned mirror, whether or not its flip would join two loops |
| `FlipJoinsNothing` | has only one loop passing it, once her earlier flips are made |

On a million dots, naming every flip took 0.7 to 1.4 times as long as naming none. The slowest case
tried was one flip that gives the design every symmetry, at 1.8 times.

### Get a lesson
`lesson` teaches a design as it stands, and flips nothing. For each loop it gives the start, the
shortest list of moves that repeats, how many times to make them, and all the strokes in that order.

```rust
use stet_kolam::{lesson, Design, Direction, Dot, Hand, Kind, Move, Quadrant, Start};

fn main() -> Result<(), Box<dyn std::error::Error>> {
    let dots = [(1, 0), (0, 1), (1, 1), (2, 1), (1, 2)].map(|(column, row)| Dot { column, row });
    let plus = Design { dots: dots.to_vec(), mirrors: vec![] };

    // Pass `None` to keep the order and direction that `loops` gives.
    let (corner, direction) = (Quadrant::NorthEast, Direction::Clockwise);
    let taught = &lesson(&plus, Some(&Start { dot: dots[2], corner, direction }))?[0];

    // Her stroke is the second of its move, so the lesson starts one stroke earlier.
    let (corner, direction) = (Quadrant::SouthWest, Direction::Anticlockwise);
    assert_eq!(taught.start, Start { dot: dots[0], corner, direction });
    let straight = Move { kind: Kind::Straight, count: 2 };
    let round = Move { kind: Kind::Round(Hand::Left), count: 3 };
    assert_eq!(taught.moves, [straight, round]);
    assert_eq!((taught.times, taught.strokes.len()), (4, 20));
    Ok(())
}
```

A `Start` names the stroke that passes one corner of a dot, clockwise or anticlockwise around it. If
there's no dot there, it's refused with `Problem::NoDotAtStart`. A `Move` is a whole unbroken run of
strokes of one kind, in the direction that they're taught:

| Kind | At the end of the stroke, the line |
|-|-|
| `Straight` | crosses, and goes straight on |
| `Round` | bends, and stays with the same dot |
| `Swerve` | bends, and passes to the next dot |

A bend is left or right for someone walking along the line, so rounding a dot clockwise is right. A
lesson for a million dots took 1 to 2 s, and joining them 2 to 7 s.

### Edit a design
The caller's `Editor` adds dots, sets and pins mirrors, and makes a join's flips. Each of those takes
one undo. To take a mirror out, set it flat and unpin it. An edit that leaves everything in a gap
flat and unpinned empties that gap, even if it isn't between two dots.

## Limits
A design's size is limited by memory. On the machine that it was written on, joining took about
1 ms for 15 by 15 dots, 45 ms for 100 by 100, and 6 s and 1 GB for a million. The caller has two
limits of its own:
- A very large picture may not open. librsvg 2.54, which many Linux viewers use, refuses the picture
  of a bare 450 by 450, and of a 270 by 270 with a wall in every gap. It loads a bare 400 by 400,
  and a walled 260 by 260.
- Undo keeps a whole design for each edit. Placing each dot and wall, one edit at a time, took about
  300 MB for 50 by 50, and 1.2 GB for 70 by 70.

## What's proved
Stet's compiler proves that these hold for every design, list of gaps and start. They're stated as
claims on `join`, `join_at`, `loops` and `lesson`, in kolam.stet.

### The flips
- A pinned mirror is never flipped. A flip gives a standing mirror a quarter turn, or stands a flat
  one up like a wall.
- Each flip, made in order, joins two different loops, and joins or splits no others.
- The gaps that she names are flipped first, in her order. One that she names twice is flipped just
  the first time. If she names none, `join_at` gives the same answer as `join`.
- Beyond those that she names, as few flat mirrors as possible are stood up.

### The line
- Each loop is closed, and bounces off the mirrors as they stand after the flips. Between them, the
  loops make each of the four strokes around each dot exactly once.
- A single line has every dot inside it, and no empty place of the grid. If loops remain, each dot
  is inside at least one. "Inside" means that going east from there crosses the loop an odd number
  of times. So the hole in a ring of dots counts as outside, though the line surrounds it.
- She gets one line whenever her dots and pins allow it. Otherwise she gets two or more loops, and
  no setting of the unpinned mirrors could join any two of them.
- With those loops, `blocking_pins` lists each pinned mirror whose flip would join two of them,
  once, and nothing else. Unless she changes one of those mirrors, changing others joins nothing.

### A lesson
- Following only its starts, moves and times draws exactly the design's loops, each stroke once, and
  each loop ends where it began. The strokes that it lists are the ones she draws, in that order.
- No move is empty, and no run of one kind is split between two moves, even where the moves repeat
  or the loop closes. No shorter list of moves would do as the repeat.
- The stroke that she chose is in the first move of the first loop, in her direction. If that's the
  loop's only move, it starts at that stroke.

### How a call ends
A call is refused for each of these reasons, and for no other. The first that applies is given:
1. The design has no dots.
2. A mirror isn't between two dots, or a gap has two different mirrors. The first such gap is named.
3. A gap in her list isn't between two dots. The first in her list is named.
4. A gap in her list is pinned, or its flip wouldn't join two loops once her earlier ones are made.
   The first in her list is named, with the reason.
5. The start of her lesson has no dot. That place is named.

Every call ends, and no index or sum can go out of range.

### Where the proofs stop
- A design with more than 2^32 loops aborts the call. That's checked on every call.
- A call can also end by running out of memory, or by filling a table, which holds 2^32 - 1 entries
  and needs four for each dot. Nothing is proved of how long it takes.
- The claims and the code share the rule for how the line bounces. Lemmas in src/board.stet and
  src/grid.stet check it against plain coordinates, and the tests against a separate model of a
  bouncing ball.
- They rely on the claims of Stet's own libraries, and cover none of the Rust code.

## What's only tested
These are checked on examples or on random designs, and aren't proved.
- The choice among equally good flips favors symmetry, and then the middle. There's a design for
  each of the nine kinds of symmetry. On small random designs, the symmetries that are found are
  compared with the model's, and where there are none, no flip could be swapped for one nearer the
  middle.
- After her flips, the rest are the very ones that `join` would choose for the design as it then
  stands.
- The first loop starts at the west of the first dot, and sets off clockwise.
- A design's "first" faulty gap is the first in reading order.
- The loops that she didn't choose are taught in the preview's order and direction, each from the
  move that holds its first stroke.
- The order of the input, and listing a dot or a mirror twice, make no difference to the answer.
- With no blocking pins, there's one loop for each island of dots.
- The order of the blocking pins and the wording of a refusal are compared with examples.
- Naming gaps takes at most twice as long as naming none, and a lesson takes no longer than joining.
  slow/flips.sh times nine lists, and slow/lesson.sh five designs, on about a million dots. Neither
  is part of `stet test`.
- All of the Rust caller is only tested: its edits and undo, its sketches and options, the printed
  report and lesson, its picture, which files it may replace, what a failed save leaves, and its
  exit codes with a full disk or a closed pipe. Its speed is compared with the library's, and it's
  run on a million dots. That it exits with 1 when memory runs out was only checked by hand, and
  holds only on Unix.

## Change the program
`stet prove --thorough` checks the proofs, and `stet test --thorough --scripts` runs the tests of
the library and the caller. [AGENTS.md](AGENTS.md) says where things are, and
[src/proofs/README.md](src/proofs/README.md) is a guide to the proofs.
