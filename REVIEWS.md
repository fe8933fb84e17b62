# Reviews

## 2027-01-06, of 78a21e2
Two bugs, both in the sample command. None was found in the library.

Below, `threshold` is the command in hosts/rust, and pinwheel.txt is in its sketches folder.

### Bugs
**1. A file that isn't a picture is destroyed, if it has `<svg` anywhere in it.**

```sh
printf '<!doctype html>\n<p>Notes for Pongal.</p>\n<svg width="9" height="9"></svg>\n' > album.html
threshold pinwheel.txt album.html
```

- Right: it exits with 1, and album.html is unchanged. README.md says "The picture replaces a file
  only if that's empty or another SVG picture", and this is a web page.
- Seen: it exits with 0 and no warning. The page is gone, and the picture is in its place.
- The same happened to a text file that read `To do: ask what the <svg> tag means.`, and to a tar
  archive of a sketch and its picture, which lost the sketch.

**2. It panics when it can't write its complaint,** as when both outputs go to a log on a full disk.

```sh
threshold pinwheel.txt picture.svg > /dev/full 2>&1
```

- Right: it exits with 1. NOTES.md says so for a report that fails, and it does without the `2>&1`.
- Seen: it exits with 101, Rust's code for a panic. With `2> /dev/full`, so do a refused gap
  (`--flip 6,3,east`), which should give 1, and an unknown option (`--bad`), which should give 2.

### For the owner to decide
- **A save that fails costs her the earlier picture.** With files limited to 1 KB, a good picture of
  5 KB was cut to 1 KB, and the command said that it couldn't write. NOTES.md allows "part of a
  picture". Should the earlier one be kept?
- **A mistyped option can become the picture's name.** `threshold pinwheel.txt --flip=2,2,east`
  exits with 0, makes the usual flips and not hers, and saves a file of that name. `--practise` and
  `--help` become files too. NOTES.md only refuses an option's exact name there. Should any name
  that starts with `--` be refused?
- **A gap between two dots can still be refused,** which the ticket doesn't provide for. On the
  pinwheel, `--flip 3,1,south` exits with 1, since it "wouldn't join two loops". This is the open
  question in NOTES.md, and the program does as that says.

### What was tried
- About 10,000 random sketches of up to 7 by 7, with holes, pins and both kinds of line ending, went
  through the command with mixed options, and were compared with a separately written model. That
  covered the flips, refusals, blocking pins and printed lesson, and the picture's path, mirrors,
  bright part and arrowheads. After her flips, the rest were always those for the design as it then
  stood. Nothing differed.
- NOTES.md says that a symmetric answer can be missed. On 401 symmetric designs of up to 4 by 4, a
  search of all the answers found no case where every symmetry was lost needlessly.
- From Rust: designs at the ends of the 32-bit range, reversed and doubled lists, eight threads with
  small stacks, widely spaced dots, and undo after a join and after a refused list. All were right.
- On a million dots, in seven kinds of design, naming one flip, every flip or one gap a million
  times took at most 1.2 times as long as naming none. One flip that completes a symmetry took up to
  1.7 times. A lesson took less than half as long as joining. With too little memory, the call
  returned an error and the command exited with 1.
- Odd sketches and options, a sketch from a pipe, and a picture that's the sketch itself, a link to
  it or a folder. Each worked, or was refused with a reason.

## 2027-01-06, a second review, of d5e4ef4
No new bug was found. The two above are still there. This review looked where that one didn't, and
used the crate that `stet release` builds.

### For the owner to decide
All of these are in the Rust caller. Each was seen, and none breaks a written rule.

- **A large picture may not open.** A 270 by 270 with a wall in every gap, or a bare 450 by 450,
  exits with 0. But librsvg 2.54, which many Linux viewers use, refuses the picture with "XML parse
  error", since by default it reads no path over 10 MB. With 260 and 400 on a side, it loads them.
  README.md speaks of a million dots. Should those pictures open, or should it name a limit?
- **Undo takes memory by the square of the design.** Placing each dot and wall through `Editor`, one
  edit at a time, took 4 MB for 15 by 15, 300 MB for 50 by 50, and 4.9 GB for 100 by 100. That last
  is 29,800 edits, which a fill tool could make. Should the history be smaller, or have a limit?
- **A pin in the wrong place can't be taken out.** On the sketch `o o`, pin south of (0,0), add a dot
  at (2,0), and then unpin that gap and set it flat. `join` and the preview still refuse the design,
  since "the mirror south of column 0, row 0 isn't between two dots". She has to add a dot there, or
  undo back past the pin and lose her later edits. Should the pin be refused, or be removable?
- **Two writers garble a picture, with exit 0.** `threshold pinwheel.txt /dev/stdout > out.svg`
  leaves the report written over the start of the picture, which then won't open. And when lamp.txt
  and pinwheel.txt were drawn to one file at once, 31 of 2,000 tries left a file that was neither
  picture. Should the first be refused, and the second leave one whole picture?

### What was tried
- **"If I name no gap, every answer is as it is today."** 1,500 random sketches of up to 30 by 30,
  with mixed lesson options, went through this command and the one from before the ticket (5c5dc41).
  Exit codes, reports and pictures were the same, byte for byte.
- **An answer fed back in.** On those sketches, naming the library's own flips gave the same report
  and picture. The joined design needed no more flips, and gave the same line and lesson.
- **Symmetry beyond 4 by 4.** On 168 plain squares, diamonds, rings and crosses of up to 15 by 15,
  and 3,000 random symmetric designs of up to 9 by 9, 1,698 answers kept no symmetry. A random
  search found an equally good symmetric answer for none of them, nor for lamp.txt. The search isn't
  exhaustive, but it found one for 1,463 of the other 1,470.
- **Long editing sessions.** In 2,000 runs of 100 random edits, joins, refused lists and undos, each
  undo gave back the earlier design, no join moved a pin, and each line matched the preview.
- **A host that stays up.** Memory didn't grow over 160,000 calls, a quarter of them refused, or
  20,000 short-lived threads. Under 3,000 different memory limits, each call gave the right answer
  or an error, and later calls were right.
- **Awkward shapes,** of about 200,000 dots: a column, diagonals, stairs, a ladder, a comb, a
  lattice, nested rings and a fractal. No call took a second, even naming every flip in either
  order.
- **One flip that completes a symmetry,** on squares, diamonds and holed squares. From 200 to 1,000
  on a side, it took at most 1.9 times as long as naming none. Smaller ones reached 2.2 times, but
  took under 50 ms.
- **Files.** The pinwheel cut short at every byte, the two names swapped, a dangling link and a
  closed output each worked or were refused. A sketch with a byte order mark is refused, naming it.
  Three pictures, two of them with `--upto`, were rendered and looked right.
