# Notes

## Open questions
- **May the library stand a mirror up in a gap that she left empty?** The spec speaks only of
  flipping mirrors, but it also says that only her pins or her dots can make one line impossible.
  To keep that promise, an empty gap counts as an unpinned mirror that lies flat, and flipping it
  stands it up. That's a last resort, after turning the mirrors that she placed. To keep a crossing,
  she pins it.
- **Should dots that only touch at a corner share a line?** Today they can't, so a design in
  staggered rows comes back as one circle for each dot. The caller can turn such a grid by 45 degrees
  before it's handed over. Joining them in the library would need a new kind of gap.
- **May she turn a pinned mirror by hand?** Joining never moves one, but the Rust editor's
  `set_mirror` does, and leaves it pinned. It could make her unpin it first.
- **Does each loop that remains need a color of its own?** The picture has six, and repeats them, so
  the first loop and the seventh can cross and look like one. It could choose colors by which loops
  meet, or show one loop at a time.

## What must always hold
1. A mirror that I pinned never moves.
2. A mirror is flipped only when that joins two loops.
3. The line that I'm given is closed, and obeys the mirrors as they stand after the flips.
4. It goes around every dot, and I never draw a stroke twice.
5. I'm told that one line is impossible only when no setting of my unpinned mirrors would make one,
   and then I'm shown every loop that remains.

## Other rules
- Dots sit on a square grid. Two dots are neighbors only if they're side by side in a row or a
  column, so dots that touch at a corner can't share a line.
- A flip gives a standing mirror a quarter turn, or stands a flat one up like a wall between its
  dots. No mirror is taken away, and as few as possible are added.
- If one line is impossible, the loops that can be joined still are.
- A design with no dots, a mirror without a dot on each side, or two different mirrors in one gap is
  refused. Of several faulty gaps, the refusal names the one whose dot comes first in reading order,
  east before south. A dot or a mirror that's simply listed twice counts once.
- The first loop starts at the west of the first dot in reading order, and sets off clockwise. The
  order in which dots and mirrors are listed changes nothing.
- Among equally good flips, those that keep the design's symmetry are favored, and then those near
  its middle. That's a preference, and it can miss a symmetric answer.
- A design's symmetry is that of its dots and mirrors, whichever are pinned. Flips that match each
  other are chosen as a set, and a larger set comes before a smaller one that's nearer the middle.
- The middle is that of the smallest rectangle that holds the dots, and distance from it is counted
  along rows and columns.
- In the Rust caller, an edit changes every mirror that's listed in its gap. If they differ in their
  pins, setting the mirror doesn't settle that, and she has to pin or unpin it.
- An unpinned crossing has no mark in the picture, whether or not it's listed.
- The command saves the picture before it prints its report. It exits with 1 if either fails, unless
  the report's reader just stopped early. A save that fails may leave part of a picture.
