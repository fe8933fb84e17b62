# Notes

## What must always hold
1. A mirror that I pinned never moves.
2. A mirror is flipped only when that joins two loops.
3. The line that I'm shown is closed, and is exactly the one that my design makes once the flips
   that I'm given are made in order.
4. It goes around every dot, and I never draw a stroke twice.
5. I'm told that one line is impossible only when no setting of my unpinned mirrors would make one,
   and then I'm shown every loop that remains.
6. If I follow only a lesson's start, moves and times, I draw exactly my design's loops, each stroke
   once, and each loop ends where it began. No shorter list of whole moves would do as the repeat.
7. The command never replaces a file of mine unless it's empty or a picture. A mistake on the
   command line, a refusal or a save that fails leaves my files as they were.
8. I can take out any mirror or pin without losing my other edits.
9. A mistake on the command line exits with 2, such as an option that's unknown, malformed or, unless
   it's `--flip`, repeated. Any other failure exits with 1, such as a refusal, or a picture or a
   report that can't be written. Both hold whether or not I can be told why.

## Other rules
These are the ones that neither SPEC.md nor README.md gives.

### Designs and flips
- Two dots are neighbors only if they're side by side in a row or a column, so dots that touch at a
  corner can't share a line.
- Gaps are in reading order by their dots, with a dot's east before its south. The blocking pins
  are listed in that order.
- The first loop starts at the west of the first dot in reading order, and sets off clockwise.
- Among equally good flips, those that keep the design's symmetry are favored, and then those near
  its middle. That's a preference, and it can miss a symmetric answer.
- A design's symmetry is that of its dots and mirrors, whichever are pinned. Flips that match each
  other are chosen as a set, and a larger set comes before a smaller one that's nearer the middle.
- The middle is that of the smallest rectangle that holds the dots, and distance from it is counted
  along rows and columns.

### Lessons
- A loop that's a single move starts where the preview does, unless she chose one of its strokes.
- Moves repeat only if their kinds, sides and counts all match.

### The editor
- An edit changes every mirror that's listed in its gap. If they differ in their pins, setting the
  mirror doesn't settle that, and she has to pin or unpin it.
- An edit empties only its own gap. If the editor is opened on a design with a flat, unpinned mirror
  out of place, that's refused until she edits its gap.
- She may turn a pinned mirror by hand, and it stays pinned.

### The command
- A sketch's lines may end with a carriage return and a line feed. A mark that's out of place is
  refused by its line and character, which count from 1.
- A column or a row that doesn't fit in 32 bits is malformed. `--upto` takes any number of digits.
- A gap that she names is refused ahead of her start.
- The picture is saved before the report is printed. It's no failure if the report's reader just
  stops early.

### The picture
- It has six colors for its loops, and repeats them. In a lesson, the loops take them in the order
  taught.
- It has a margin of one unit around the dots. A unit is the distance between two, and is 64 pixels.
- An unpinned crossing has no mark, whether or not it's listed.
- The bright line covers whole strokes, from one side of a cell to another, so it can begin or end
  halfway through a bend. An arrowhead is on the middle of its loop's first stroke, at the corner
  that the start names. Dots, mirrors and arrowheads are never faint.

### Saving
- In telling whether a file is a picture, capitals matter. A byte order mark counts only if it's
  UTF-8's and comes first. White space is a space, a tab, a form feed or a line ending.
- A saved picture is a new file under the old name. So another hard link keeps the earlier picture,
  and a report that's sent to the picture's own file is lost. Of several saves at once, the last to
  finish wins.
- The new file has the earlier one's permission bits, and its owner and group where she may set
  them. Access control lists and other extended attributes aren't carried over.
- A symbolic link that leads to no file gets the picture where it leads.
- A command that's killed while it saves may leave a draft, `.threshold-….tmp`, beside the picture.
