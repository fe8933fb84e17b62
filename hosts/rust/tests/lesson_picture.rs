//! Reads a lesson's picture back, and measures what it shows.

use stet_kolam::{lesson, Direction, Dot, Quadrant, Start};
use threshold::{sketch, svg};

type Point = (f64, f64);

fn attribute<'a>(element: &'a str, name: &str) -> &'a str {
    element.split_once(&format!(" {name}='")).unwrap().1.split_once('\'').unwrap().0
}

fn arrowheads(picture: &str) -> Vec<[Point; 3]> {
    let polygons = picture.lines().filter(|element| element.starts_with("<polygon"));
    polygons
        .map(|polygon| {
            let numbers: Vec<f64> = attribute(polygon, "points")
                .split([' ', ','])
                .map(|n| n.parse().unwrap())
                .collect();
            [0, 2, 4].map(|at| (numbers[at], numbers[at + 1]))
        })
        .collect()
}

#[test]
fn an_arrowhead_is_at_its_corner_points_the_way_and_hides_no_dot() {
    let design = sketch::parse("\n\n    o").unwrap();
    for (corner, (east, south)) in [
        (Quadrant::NorthEast, (1.0, -1.0)),
        (Quadrant::SouthEast, (1.0, 1.0)),
        (Quadrant::SouthWest, (-1.0, 1.0)),
        (Quadrant::NorthWest, (-1.0, -1.0)),
    ] {
        for (direction, sign) in [(Direction::Clockwise, 1.0), (Direction::Anticlockwise, -1.0)] {
            let start = Start { dot: Dot { column: 2, row: 1 }, corner, direction };
            let picture = svg::render_lesson(&design, &lesson(&design, Some(&start)).unwrap());
            let [arrowhead] = arrowheads(&picture)[..] else { panic!("{picture}") };

            // How far each point is from the dot: toward the corner, and along her way.
            let [tip, one, other] = arrowhead
                .map(|(x, y)| (x - 2.0, y - 1.0))
                .map(|(x, y)| (x * east + y * south, sign * (y * east - x * south)));
            assert!(tip.0 == 0.5 && one.0 + other.0 == 1.0 && one.0 != other.0, "{start:?}");
            assert!(tip.1 > 0.0 && one.1 < 0.0 && one.1 == other.1, "{start:?}");

            // It stays inside this corner's quarter of the cell, and twice a dot's radius away.
            for (x, y) in arrowhead {
                let (x, y) = ((x - 2.0) * east, (y - 1.0) * south);
                assert!(x.min(y) > 0.0 && x.max(y) < 0.5, "{start:?}");
                assert!((x + y) / 2f64.sqrt() > 0.14, "{start:?}");
            }
        }
    }
}
