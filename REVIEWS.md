# Reviews

## 2027-01-06, of 78a21e2
Two bugs, both in the sample command. None was found in the library.

Below, `threshold` is the command in hosts/rust, and pinwheel.txt is in its sketches folder.

### Bugs
**1. A file that isn't a picture is destroyed, if it has `<svg` anywhere in it.**

```sh
printf '<!doctype html>\n<p>Notes for Pongal.</p>\n<svg width="9" height="9"></svg>\n' > album.html
threshold pinwheel.txt album.html
```

- Right: it exits with 1, and album.html is unchanged. README.md says "The picture replaces a file
  only if that's empty or another SVG picture", and this is a web page.
- Seen: it exits with 0 and no warning. The page is gone, and the picture is in its place.
- The same happened to a text file that read `To do: ask what the <svg> tag means.`, and to a tar
  archive of a sketch and its picture, which lost the sketch.

**2. It panics when it can't write its complaint,** as when both outputs go to a log on a full disk.

```sh
threshold pinwheel.txt picture.svg > /dev/full 2>&1
```

- Right: it exits with 1. NOTES.md says so for a report that fails, and it does without the `2>&1`.
- Seen: it exits with 101, Rust's code for a panic. With `2> /dev/full`, so do a refused gap
  (`--flip 6,3,east`), which should give 1, and an unknown option (`--bad`), which should give 2.

### For the owner to decide
- **A save that fails costs her the earlier picture.** With files limited to 1 KB, a good picture of
  5 KB was cut to 1 KB, and the command said that it couldn't write. NOTES.md allows "part of a
  picture". Should the earlier one be kept?
- **A mistyped option can become the picture's name.** `threshold pinwheel.txt --flip=2,2,east`
  exits with 0, makes the usual flips and not hers, and saves a file of that name. `--practise` and
  `--help` become files too. NOTES.md only refuses an option's exact name there. Should any name
  that starts with `--` be refused?
- **A gap between two dots can still be refused,** which the ticket doesn't provide for. On the
  pinwheel, `--flip 3,1,south` exits with 1, since it "wouldn't join two loops". This is the open
  question in NOTES.md, and the program does as that says.

### What was tried
- About 10,000 random sketches of up to 7 by 7, with holes, pins and both kinds of line ending, went
  through the command with mixed options, and were compared with a separately written model. That
  covered the flips, refusals, blocking pins and printed lesson, and the picture's path, mirrors,
  bright part and arrowheads. After her flips, the rest were always those for the design as it then
  stood. Nothing differed.
- NOTES.md says that a symmetric answer can be missed. On 401 symmetric designs of up to 4 by 4, a
  search of all the answers found no case where every symmetry was lost needlessly.
- From Rust: designs at the ends of the 32-bit range, reversed and doubled lists, eight threads with
  small stacks, widely spaced dots, and undo after a join and after a refused list. All were right.
- On a million dots, in seven kinds of design, naming one flip, every flip or one gap a million
  times took at most 1.2 times as long as naming none. One flip that completes a symmetry took up to
  1.7 times. A lesson took less than half as long as joining. With too little memory, the call
  returned an error and the command exited with 1.
- Odd sketches and options, a sketch from a pipe, and a picture that's the sketch itself, a link to
  it or a folder. Each worked, or was refused with a reason.
