//! Reads a lesson's picture back, and measures what it shows.

mod common;

use common::{attribute, elements, LAMP, PINWHEEL};
use stet_kolam::{lesson, Direction, Dot, Quadrant, Side, Start, Stroke};
use threshold::{sketch, svg};

type Point = (f64, f64);

fn arrowheads(picture: &str) -> Vec<[Point; 3]> {
    elements(picture, "polygon")
        .map(|polygon| {
            let numbers: Vec<f64> = attribute(polygon, "points")
                .split([' ', ','])
                .map(|n| n.parse().unwrap())
                .collect();
            [0, 2, 4].map(|at| (numbers[at], numbers[at + 1]))
        })
        .collect()
}

#[test]
fn an_arrowhead_is_at_its_corner_points_the_way_and_hides_no_dot() {
    let design = sketch::parse("\n\n    o").unwrap();
    for (corner, (east, south)) in [
        (Quadrant::NorthEast, (1.0, -1.0)),
        (Quadrant::SouthEast, (1.0, 1.0)),
        (Quadrant::SouthWest, (-1.0, 1.0)),
        (Quadrant::NorthWest, (-1.0, -1.0)),
    ] {
        for (direction, sign) in [(Direction::Clockwise, 1.0), (Direction::Anticlockwise, -1.0)] {
            let start = Start { dot: Dot { column: 2, row: 1 }, corner, direction };
            let picture =
                svg::render_lesson(&design, &lesson(&design, Some(&start)).unwrap(), None);
            let [arrowhead] = arrowheads(&picture)[..] else { panic!("{picture}") };

            // How far each point is from the dot: toward the corner, and along her way.
            let [tip, one, other] = arrowhead
                .map(|(x, y)| (x - 2.0, y - 1.0))
                .map(|(x, y)| (x * east + y * south, sign * (y * east - x * south)));
            assert!(tip.0 == 0.5 && one.0 + other.0 == 1.0 && one.0 != other.0, "{start:?}");
            assert!(tip.1 > 0.0 && one.1 < 0.0 && one.1 == other.1, "{start:?}");

            // It stays inside this corner's quarter of the cell, and twice a dot's radius away.
            for (x, y) in arrowhead {
                let (x, y) = ((x - 2.0) * east, (y - 1.0) * south);
                assert!(x.min(y) > 0.0 && x.max(y) < 0.5, "{start:?}");
                assert!((x + y) / 2f64.sqrt() > 0.14, "{start:?}");
            }
        }
    }
}

/// One piece of a path: its command, which says how it bends, and its two ends.
type Piece = (String, Point, Point);

fn pieces(picture: &str, is_faint: bool) -> Vec<Piece> {
    let (mut pieces, mut pen) = (vec![], (0.0, 0.0));
    let paths = elements(picture, "path");
    for path in paths.filter(|path| path.contains("stroke-opacity") == is_faint) {
        let commands =
            attribute(path, "d").replace(" Z", "").replace(" L", ";L").replace(" A", ";A");
        for command in commands.split(';') {
            let [y, x, how] = command.rsplitn(3, ' ').collect::<Vec<_>>()[..] else { panic!() };
            let to = (x.parse().unwrap(), y.parse().unwrap());
            if how != "M" {
                pieces.push((how.into(), pen, to));
            }
            pen = to;
        }
    }
    pieces
}

/// Cuts in two each piece that goes all the way from the middle of one stroke to the next, and
/// returns the halves in order, in thousandths of a unit.
fn halves(pieces: Vec<Piece>) -> Vec<(String, [i64; 4])> {
    let mut halves = vec![];
    for (how, from, to) in pieces {
        let (dx, dy) = (to.0 - from.0, to.1 - from.1);

        // A quarter circle bulges from its chord by this share of the chord's length.
        let bulge = (2f64.sqrt() - 1.0) / 2.0
            * match &how[how.len() - 1..] {
                "L" => 0.0,
                "1" => 1.0,
                _ => -1.0,
            };
        let half = (from.0 + dx / 2.0 + dy * bulge, from.1 + dy / 2.0 - dx * bulge);
        let points = if dx.hypot(dy) < 0.5 { vec![from, to] } else { vec![from, half, to] };
        for pair in points.windows(2) {
            let ends = [pair[0].0, pair[0].1, pair[1].0, pair[1].1];
            halves.push((how.clone(), ends.map(|n| (n * 1000.0).round() as i64)));
        }
    }
    halves.sort();
    halves
}

/// The middle of a stroke, in thousandths of a unit.
fn middle(stroke: &Stroke) -> [i64; 2] {
    let reach = |side| if stroke.from == side || stroke.to == side { 250 } else { -250 };
    let (column, row) = (i64::from(stroke.dot.column), i64::from(stroke.dot.row));
    [1000 * column + reach(Side::East), 1000 * row + reach(Side::South)]
}

#[test]
fn after_each_move_just_the_strokes_made_are_bright_and_the_rest_of_the_line_is_faint() {
    let start = Start {
        dot: Dot { column: 3, row: 2 },
        corner: Quadrant::SouthEast,
        direction: Direction::Anticlockwise,
    };
    for text in [LAMP, PINWHEEL] {
        let design = sketch::parse(text).unwrap();
        let lessons = lesson(&design, Some(&start)).unwrap();
        let loops: Vec<_> = lessons.iter().map(|taught| taught.strokes.clone()).collect();
        let whole = halves(pieces(&svg::render(&design, &loops), false));
        let middles: Vec<_> = loops.concat().iter().map(middle).collect();
        let counts: Vec<usize> = (lessons.iter())
            .flat_map(|taught| vec![&taught.moves; taught.times])
            .flat_map(|moves| moves.iter().map(|each| each.count))
            .collect();

        for upto in 0..counts.len() + 2 {
            let made = &middles[..counts.iter().take(upto).sum()];
            let expected: (Vec<_>, Vec<_>) = (whole.iter().cloned())
                .partition(|(_, ends)| made.iter().any(|at| ends[..2] == *at || ends[2..] == *at));
            let picture = svg::render_lesson(&design, &lessons, Some(upto));
            let shown = (halves(pieces(&picture, false)), halves(pieces(&picture, true)));
            assert_eq!(shown, expected, "after {upto} moves");
        }
    }
}
