# Notes

## What must always hold
1. A mirror that I pinned never moves.
2. A mirror is flipped only when that joins two loops.
3. The line that I'm given is closed, and obeys the mirrors as they stand after the flips.
4. It goes around every dot, and I never draw a stroke twice.
5. I'm told that one line is impossible only when no setting of my unpinned mirrors would make one,
   and then I'm shown every loop that remains.
6. If I follow only a lesson's start, moves and times, I draw exactly my design's loops, each stroke
   once, and each loop ends where it began.
7. No shorter list of whole moves would do as the repeat.
8. If I name no gap, every answer is the one that I'd get without a list.
9. The flips that I'm given, made in order on my design, give exactly the line that I'm shown.
10. The command never replaces a file of mine unless it's empty or a picture, and a save that fails
    leaves my files as they were.
11. I can take out any mirror or pin without losing my other edits.
12. A mistake on the command line exits with 2, and any other failure with 1, whether or not I can
    be told why.

## Other rules
- Dots sit on a square grid. Two dots are neighbors only if they're side by side in a row or a
  column, so dots that touch at a corner can't share a line.
- A flip gives a standing mirror a quarter turn, or stands a flat one up like a wall between its
  dots. An empty gap counts as an unpinned flat mirror. No mirror is taken away, and beyond
  those that she names, as few as possible are added.
- If one line is impossible, the loops that can be joined still are.
- A design with no dots, a mirror without a dot on each side, or two different mirrors in one gap is
  refused. Of several faulty gaps, the refusal names the one whose dot comes first in reading order,
  east before south. A dot or a mirror that's simply listed twice counts once.
- The first loop starts at the west of the first dot in reading order, and sets off clockwise. The
  order in which dots and mirrors are listed changes nothing.
- Among equally good flips, those that keep the design's symmetry are favored, and then those near
  its middle. That's a preference, and it can miss a symmetric answer.
- A design's symmetry is that of its dots and mirrors, whichever are pinned. Flips that match each
  other are chosen as a set, and a larger set comes before a smaller one that's nearer the middle.
- The middle is that of the smallest rectangle that holds the dots, and distance from it is counted
  along rows and columns.
- In the Rust caller, an edit changes every mirror that's listed in its gap. If they differ in their
  pins, setting the mirror doesn't settle that, and she has to pin or unpin it.
- An edit empties only its own gap. If the editor is opened on a design with a flat, unpinned mirror
  out of place, that's refused until she edits its gap.
- She may turn a pinned mirror by hand, and it stays pinned.
- The picture has six colors for its loops, and repeats them.
- An unpinned crossing has no mark in the picture, whether or not it's listed.
- In telling whether a file is a picture, capitals matter. A byte order mark counts only if it's
  UTF-8's and comes first. White space is a space, a tab, a form feed or a line ending.
- The command saves the picture before it prints its report. It exits with 1 if either fails, unless
  the report's reader just stopped early.
- A saved picture is a new file under the old name. So another hard link keeps the earlier picture,
  a folder that she may not write in is refused, and a report that's sent to the picture's own file
  is lost. Of several saves at once, the last to finish wins.
- The new file has the earlier one's permission bits, and its owner and group where she may set
  them. Access control lists and other extended attributes aren't carried over.
- A symbolic link that leads to no file gets the picture where it leads.
- A command that's killed while it saves may leave a draft, `.threshold-….tmp`, beside the picture.

## Rules of the gaps that she names
- Their mirrors are flipped first, in her order, and a flat one is stood up even if turning another
  would have done. A gap that's named twice counts once, at its first place.
- The rest is joined as if she had handed in the design with those flips made, so it's that design's
  symmetry that's favored.
- A gap that can't be flipped is never passed over. Her list is refused, so that she never gets an
  answer without a flip that she asked for.
- A faulty design is refused first. Next comes the first gap in her list without a dot on each side,
  wherever it is in the list. Then comes the first that's pinned, or whose flip wouldn't join two
  loops once her earlier ones are made. If it's both, she's told that it's pinned.
- `--flip` may be repeated, and doesn't ask for a lesson. Its side is `east` or `south`. A malformed
  one exits with 2. A refused gap exits with 1, ahead of a refused start. Neither touches the
  picture.

## Rules of a lesson
- A stroke's kind is what the line does at its end, in the direction that it's taught. A move is a
  whole run of one kind, even across the place where the preview starts, and is never split.
- Moves repeat only if their kinds, sides and counts all match.
- The loop with her chosen stroke comes first, in her direction. The others keep the preview's order
  and direction. Each starts where the move that holds her stroke, or else its first stroke, begins.
  A loop that's a single move starts at that very stroke.
- An unknown or malformed option exits with 2, as does a repeated one other than `--flip`, and a
  refused start with 1. Neither touches the picture. A column or a row that doesn't fit in 32 bits
  is malformed. `--upto` takes any number of digits.
- The bright line covers whole strokes, from one side of a cell to another, so it can begin or end
  halfway through a bend. An arrowhead is on the middle of its loop's first stroke, at the corner
  that the start names. Dots, mirrors and arrowheads are never faint.
- In a lesson's picture, the loops take their colors in the order taught.
