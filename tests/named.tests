import random
import ../kolam { Kolam, join, join_at, loops }
import ../src/board { Design, Mirror, Problem, Setting }
import ../src/grid { Gap }
import ../src/joining { Flip }
import ../src/model { Floor, gaps_of, is_pinned }
import ../src/sketch { dot_at, random_design, rectangle, sketch, walled_square }
import ./answer { drawn }

fn east(column: Int, row: Int) -> Gap { :east_of(dot_at(column, row)) }
fn south(column: Int, row: Int) -> Gap { :south_of(dot_at(column, row)) }

fn stood_up(gap: Gap) -> Flip { Flip { gap, from: :flat, to: :across } }
fn opened(gap: Gap) -> Flip { Flip { gap, from: :across, to: :along } }

fn sizes(kolam: Kolam) -> List<Int> { drawn(kolam).map(line => Int(line.size)) }

test "a bare square is joined where she says, or as usual if she names no gap" {
  kolam = join_at(rectangle(2, 2), [south(1, 0)])
  expect kolam.flips == [stood_up(south(1, 0))] and sizes(kolam) == [16]
  expect join_at(rectangle(2, 2), []).flips == [stood_up(east(0, 0))]
}

test "her flips come first, in her order, and then joining goes on" {
  kolam = join_at(walled_square(2), [east(0, 1), south(1, 0)])
  expect kolam.flips == [east(0, 1), south(1, 0), east(0, 0)].map(opened)
  expect sizes(kolam) == [16]
}

test "a gap that's named twice counts once, at its first place" {
  expect join_at(walled_square(2), [south(1, 0), east(0, 1), south(1, 0)]).flips
    == [south(1, 0), east(0, 1), east(0, 0)].map(opened)
}

test "a flat mirror that she names is stood up, though turning her own would have done" {
  design = sketch(["o|o o", "", "o o o"])
  expect join(design).flips == [opened(east(0, 0))]
  kolam = join_at(design, [east(1, 1)])
  expect kolam.flips == [stood_up(east(1, 1))] and sizes(kolam) == [24]
}

test "a pin still keeps loops apart after her flips" {
  kolam = join_at(sketch(["o|o|o!o"]), [east(1, 0)])
  expect kolam.flips == [east(1, 0), east(0, 0)].map(opened) and sizes(kolam) == [12, 4]
  expect kolam.line is :apart(loops: _, blocking_pins: pins) and pins == [east(2, 0)]
}

test "the first gap in her list without two dots is refused, after any fault of the design" {
  named = [south(1, 0), south(0, 0)]
  expect join_at(rectangle(2, 1), named) fails :stray_flip(south(1, 0))
  expect join_at(sketch([""]), named) fails :no_dots
  expect join_at(sketch(["o o|"]), named) fails :stray_mirror(east(1, 0))
}

test "a gap without two dots is refused ahead of one that can't be flipped" {
  design = sketch([each("o!o", "o-o")])
  expect join_at(design, [east(0, 0), east(1, 0)]) fails :stray_flip(east(1, 0))
}

test "the gap past the last column isn't between two dots" {
  dots = [dot_at(i32.max_value(), 0), dot_at(i32.min_value(), 0)]
  gap = Gap.east_of(dots[0])
  expect join_at(Design { dots, mirrors: [] }, [gap]) fails :stray_flip(gap)
}

test "naming a pinned mirror doesn't move it" {
  design = sketch([each("o!o", "o=o", "oxo")])
  expect join_at(design, [east(0, 0)]) fails :pinned_flip(east(0, 0))
}

test "a flip that would split a loop, or only reroute it, is refused" {
  design = sketch([each("o-o", "o o")])
  expect join_at(design, [east(0, 0)]) fails :flip_joins_nothing(east(0, 0))
}

test "a flip is refused if her earlier ones have joined its loops already" {
  named = [east(0, 0), south(1, 0), east(0, 1), south(0, 0)]
  expect join_at(walled_square(2), named) fails :flip_joins_nothing(south(0, 0))
}

expect "{Problem.stray_flip(south(1, 0))}"
  == "the gap south of column 1, row 0 isn't between two dots"

expect "{Problem.pinned_flip(east(1, 0))}"
  == "the mirror east of column 1, row 0 is pinned, so it can't be flipped"

expect "{Problem.flip_joins_nothing(east(1, 0))}"
  == "flipping the mirror east of column 1, row 0 wouldn't join two loops"

// The design once she has made these flips by hand.
fn with_flips(design: Design, flips: [Flip]) -> Design {
  var edited = design
  for flip in flips {
    edited.mirrors.retain(mirror => mirror.gap != flip.gap)
    edited.mirrors.push(Mirror { gap: flip.gap, setting: flip.to, is_pinned: false })
  }

  edited
}

type Outcome = made(List<Flip>) | refused(Problem)

// What should come of her list, found by counting the bouncing ball's loops at every flip.
fn by_hand(design: Design, named: [Gap]) -> Outcome {
  gaps = gaps_of(design)
  for gap in named {
    if not gaps.has(gap) { return :refused(:stray_flip(gap)) }
  }

  var floor = Floor.of(design), flips = List<Flip>()
  for at, gap in named {
    if named[..at].has(gap) { continue }
    if is_pinned(design, gap) { return :refused(:pinned_flip(gap)) }
    from = floor.setting(gap)
    to: Setting = if from == :across { :along } else { :across }
    flipped = floor.with_setting(gap, to)
    if flipped.loop_count() >= floor.loop_count() { return :refused(:flip_joins_nothing(gap)) }
    floor = flipped
    flips.push(Flip { gap, from, to })
  }

  :made(flips)
}

// A list that can be made, with some gaps named twice.
fn sound_list(design: Design, edit rng: random.Rng) -> List<Gap> {
  var named = List<Gap>()
  gaps = gaps_of(design)
  for _ in 0..rng.below(16) {
    gap = rng.choice(gaps) else break
    named.push(gap)
    if by_hand(design, named) is :refused(_) { _ = named.pop() }
  }

  named
}

test "after her flips, the answer is that for the design as it then stands" (seed: u64) {
  var rng = random.new(seed)
  design = if seed % 3 == 0 { walled_square(2 + rng.below(3)) } else { random_design(seed) }
  named = sound_list(design, edit rng)
  :made(hers) = by_hand(design, named) else panic("the list is sound")
  rest = join(with_flips(design, hers))

  kolam = join_at(design, named)
  expect kolam == Kolam { flips: hers + rest.flips, line: rest.line }
  expect drawn(kolam) == loops(with_flips(design, kolam.flips))
  expect Floor.of(with_flips(design, kolam.flips)).is_drawn_by(drawn(kolam))

  // Whatever she names, she's left with no more loops than if she had named nothing.
  expect drawn(kolam).size == drawn(join(design)).size
}

test "any list is made or refused just as it would be by hand" (seed: u64) {
  var rng = random.new(seed)
  design = random_design(seed, 4, 4)
  var named = sound_list(design, edit rng)
  for _ in 0..1 + rng.below(3) {
    anywhere = [east(rng.below(5) - 1, rng.below(4)), south(rng.below(4), rng.below(5) - 1)]
    gap = rng.choice(gaps_of(design) + anywhere) else panic("there are at least two")
    named.insert(rng.below(named.size + 1), gap)
  }

  expected = by_hand(design, named)
  kolam = join_at(design, named) catch problem {
    expect expected == :refused(problem)
    return
  }

  expect expected == :made(copy kolam.flips.first_items(Set.of(named).size))
}

test "naming the flips that she was given gives the same answer" (seed: u64) {
  design = random_design(seed)
  kolam = join(design)
  expect join_at(design, kolam.flips.map(flip => flip.gap)) == kolam
}
