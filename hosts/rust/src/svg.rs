//! Renders a design and its loops. One unit is the distance between two neighboring dots.

use crate::practice::strokes_drawn;
use std::ops::Range;
use stet_kolam::{Design, Dot, Gap, LoopLesson, Mirror, Setting, Side, Stroke};

const FLOOR: &str = "#4a1d14";
const RICE_FLOUR: &str = "#fffaf0";
const LOOP_COLORS: [&str; 6] = [RICE_FLOUR, "#ffc93c", "#6fd6c4", "#ff8fab", "#9db8ff", "#b5e06a"];
const PINNED: &str = "#ff7b29";
const UNPINNED: &str = "#9c7468";
const BRIGHT: &str = "";
const FAINT: &str = " stroke-opacity='0.25'";
const PIXELS_PER_UNIT: f64 = 64.0;

/// The radius of a bend that meets the middle of a stroke at each end.
const BEND: f64 = std::f64::consts::SQRT_2 / 4.0;

type Point = (f64, f64);

pub fn render(design: &Design, loops: &[Vec<Stroke>]) -> String {
    let mut svg = floor(design);
    svg.extend(colored(loops).map(|(strokes, color)| line(&outline(strokes), color, BRIGHT)));
    svg + "</svg>\n"
}

/// Draws the loops as they're taught, with an arrowhead at each start. The first `upto` moves are
/// bright, or all if that's `None`, and the rest are faint.
pub fn render_lesson(design: &Design, lessons: &[LoopLesson], upto: Option<usize>) -> String {
    // The bright line goes on top, so that a faint one of another color doesn't tint it.
    let (mut svg, mut bright) = (floor(design), String::new());
    let drawn = strokes_drawn(lessons, upto.unwrap_or(usize::MAX));
    for ((LoopLesson { strokes, .. }, color), drawn) in colored(lessons).zip(drawn) {
        if drawn > 0 {
            bright += &line(&stretch(strokes, 0..drawn), color, BRIGHT);
        }
        if drawn < strokes.len() {
            svg += &line(&stretch(strokes, drawn..strokes.len()), color, FAINT);
        }
    }
    svg += &bright;
    svg.extend(colored(lessons).map(|(taught, color)| arrowhead(&taught.strokes[0], color)));
    svg + "</svg>\n"
}

/// Opens a picture, and draws the dots and mirrors.
fn floor(design: &Design) -> String {
    let (left, width) = span(design.dots.iter().map(|dot| dot.column));
    let (top, height) = span(design.dots.iter().map(|dot| dot.row));
    let mut svg = format!(
        "<svg xmlns='http://www.w3.org/2000/svg' viewBox='{left} {top} {width} {height}' \
         width='{}' height='{}' fill='none' stroke-linecap='round'>\n\
         <rect x='{left}' y='{top}' width='{width}' height='{height}' fill='{FLOOR}'/>\n",
        width * PIXELS_PER_UNIT,
        height * PIXELS_PER_UNIT,
    );
    for (x, y) in design.dots.iter().map(center) {
        svg += &format!("<circle cx='{x}' cy='{y}' r='0.07' fill='{RICE_FLOUR}'/>\n");
    }
    svg.extend(design.mirrors.iter().filter(|mirror| is_shown(mirror)).map(mirror_mark));
    svg
}

fn colored<T>(loops: &[T]) -> impl Iterator<Item = (&T, &'static str)> {
    loops.iter().zip(LOOP_COLORS.into_iter().cycle())
}

fn line(path: &str, color: &str, shade: &str) -> String {
    format!("<path d='{path}' stroke='{color}' stroke-width='0.06'{shade}/>\n")
}

/// Sits on the middle of a stroke, and is small enough to stay well clear of its dot.
fn arrowhead(stroke: &Stroke, color: &str) -> String {
    let ((x, y), (dx, dy)) = (middle(stroke), heading(stroke));
    let corner = |ahead: f64, aside: f64| {
        format!("{},{}", x + (ahead * dx - aside * dy) / 32.0, y + (ahead * dy + aside * dx) / 32.0)
    };
    let (tip, left, right) = (corner(5.0, 0.0), corner(-3.0, -2.5), corner(-3.0, 2.5));
    format!("<polygon points='{tip} {left} {right}' fill='{color}'/>\n")
}

/// Where the picture starts on one axis and how long it is, with a margin of one unit.
fn span(places: impl Iterator<Item = i32> + Clone) -> (f64, f64) {
    let low = f64::from(places.clone().min().unwrap_or(0));
    let high = f64::from(places.max().unwrap_or(0));
    (low - 1.0, high - low + 2.0)
}

/// Goes from the middle of each stroke to the middle of the next.
fn outline(strokes: &[Stroke]) -> String {
    let (x, y) = middle(&strokes[0]);
    let mut path = format!("M {x} {y}");
    for (stroke, next) in strokes.iter().zip(strokes.iter().cycle().skip(1)) {
        path += &segment(stroke, next, middle(next));
    }
    path + " Z"
}

/// The part of a loop's outline that some of its strokes make, from where the first of them begins
/// to where the last ends.
fn stretch(strokes: &[Stroke], part: Range<usize>) -> String {
    if part.len() == strokes.len() {
        return outline(strokes);
    }
    let mut last = &strokes[part.start.checked_sub(1).unwrap_or(strokes.len() - 1)];
    let following = &strokes[part.end % strokes.len()];
    let (x, y) = joint(last, &strokes[part.start]);
    let mut path = format!("M {x} {y}");
    for stroke in &strokes[part] {
        path += &segment(last, stroke, middle(stroke));
        last = stroke;
    }
    path + &segment(last, following, joint(last, following))
}

/// Goes on to a point between the middles of two strokes: straight on where the line crosses
/// itself, and along a quarter circle where it bounces.
fn segment(stroke: &Stroke, next: &Stroke, (x, y): Point) -> String {
    let (before, after) = (heading(stroke), heading(next));
    if before == after {
        format!(" L {x} {y}")
    } else {
        let is_clockwise = before.0 * after.1 > before.1 * after.0;
        format!(" A {BEND:.4} {BEND:.4} 0 0 {} {x} {y}", u8::from(is_clockwise))
    }
}

/// Where one stroke ends and the next begins. A bend falls short of the side of the cell.
fn joint(stroke: &Stroke, next: &Stroke) -> Point {
    let (dot, side) = (center(&stroke.dot), toward(&stroke.to));
    let (before, after) = (heading(stroke), heading(next));
    let shortfall = 0.5 - BEND;
    (
        dot.0 + (side.0 + (after.0 - before.0) * shortfall) / 2.0,
        dot.1 + (side.1 + (after.1 - before.1) * shortfall) / 2.0,
    )
}

/// A flat mirror that isn't pinned is just an empty gap.
fn is_shown(mirror: &Mirror) -> bool {
    mirror.is_pinned || mirror.setting != Setting::Flat
}

fn mirror_mark(mirror: &Mirror) -> String {
    let color = if mirror.is_pinned { PINNED } else { UNPINNED };
    let (dot, (dx, dy)) = match &mirror.gap {
        Gap::EastOf(dot) => (center(dot), toward(&Side::East)),
        Gap::SouthOf(dot) => (center(dot), toward(&Side::South)),
    };
    let (x, y) = (dot.0 + dx / 2.0, dot.1 + dy / 2.0);
    let (reach_x, reach_y) = match mirror.setting {
        Setting::Across => (dy / 8.0, dx / 8.0),
        Setting::Along => (dx / 8.0, dy / 8.0),
        Setting::Flat => return format!("<circle cx='{x}' cy='{y}' r='0.11' fill='{color}'/>\n"),
    };
    let (x1, y1, x2, y2) = (x - reach_x, y - reach_y, x + reach_x, y + reach_y);
    format!(
        "<line x1='{x1}' y1='{y1}' x2='{x2}' y2='{y2}' stroke='{color}' stroke-width='0.05'/>\n"
    )
}

fn center(dot: &Dot) -> Point {
    (dot.column.into(), dot.row.into())
}

fn toward(side: &Side) -> Point {
    match side {
        Side::North => (0.0, -1.0),
        Side::East => (1.0, 0.0),
        Side::South => (0.0, 1.0),
        Side::West => (-1.0, 0.0),
    }
}

fn middle(stroke: &Stroke) -> Point {
    let (dot, from, to) = (center(&stroke.dot), toward(&stroke.from), toward(&stroke.to));
    (dot.0 + (from.0 + to.0) / 4.0, dot.1 + (from.1 + to.1) / 4.0)
}

fn heading(stroke: &Stroke) -> Point {
    let (from, to) = (toward(&stroke.from), toward(&stroke.to));
    (to.0 - from.0, to.1 - from.1)
}
