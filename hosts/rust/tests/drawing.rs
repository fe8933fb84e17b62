//! What a design's picture shows.

mod common;

use common::every_mirror;
use std::collections::BTreeSet;
use stet_kolam::{loops, Design, Dot, Gap, Mirror, Setting};
use threshold::{sketch, svg};

fn picture(text: &str) -> String {
    picture_of(&sketch::parse(text).unwrap())
}

fn picture_of(design: &Design) -> String {
    svg::render(design, &loops(design).unwrap())
}

#[test]
fn a_lone_dot_gets_a_circle() {
    let bend = "A 0.3536 0.3536 0 0 1";
    let circle = format!(
        "M -0.25 -0.25 {bend} 0.25 -0.25 {bend} 0.25 0.25 {bend} -0.25 0.25 {bend} -0.25 -0.25 Z"
    );
    assert!(picture("o").contains(&circle));
}

#[test]
fn a_figure_of_eight_crosses_in_straight_lines() {
    let svg = picture("o o");
    assert_eq!(svg.matches("<path").count(), 1);
    assert_eq!(svg.matches(" L ").count(), 2);
}

#[test]
fn each_loop_gets_its_own_path() {
    assert_eq!(picture("o|o|o").matches("<path").count(), 3);
    assert_eq!(picture("o\n-\no").matches("<path").count(), 2);
    assert_eq!(picture("o\n|\no").matches("<path").count(), 1);
}

#[test]
fn a_mirror_is_drawn_as_it_stands_and_a_pin_is_colored() {
    assert!(picture("o|o").contains("x1='0.5' y1='-0.125' x2='0.5' y2='0.125' stroke='#9c7468'"));
    assert!(picture("o=o").contains("x1='0.375' y1='0' x2='0.625' y2='0' stroke='#ff7b29'"));
    assert!(picture("o\n-\no").contains("x1='-0.125' y1='0.5' x2='0.125' y2='0.5'"));
    assert!(picture("oxo").contains("cx='0.5' cy='0' r='0.11' fill='#ff7b29'"));
}

#[test]
fn an_unpinned_crossing_leaves_no_mark() {
    let mut design = sketch::parse("oxo").unwrap();
    design.mirrors[0].is_pinned = false;
    let listed = picture_of(&design);
    assert_eq!(listed.matches("<circle").count(), 2);
    assert_eq!(listed, picture("o o"));
}

#[test]
fn a_picture_shows_what_is_in_each_gap_and_not_how_it_was_listed() {
    let corner = Dot { column: 0, row: 0 };
    let marks = |mirrors: Vec<Mirror>| {
        let design = Design { mirrors, ..sketch::parse("o o\n\no").unwrap() };
        picture_of(&design).lines().map(String::from).collect::<BTreeSet<_>>()
    };

    let mut pictures = BTreeSet::new();
    for east in every_mirror(&Gap::EastOf(corner)) {
        for south in every_mirror(&Gap::SouthOf(corner)) {
            let mut shortest = vec![east.clone(), south.clone()];
            shortest.retain(|mirror| mirror.is_pinned || mirror.setting != Setting::Flat);
            let picture = marks(shortest);
            assert!(
                marks(vec![south.clone(), east.clone(), south.clone()]) == picture,
                "{east:?} {south:?}"
            );
            assert!(pictures.insert(picture), "{east:?} and {south:?} look like something else");
        }
    }
}
