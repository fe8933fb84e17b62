//! The caller's work is timed against the library's, so that the machine's speed doesn't matter.

mod common;

use common::square;
use std::{
    hash::{BuildHasher, BuildHasherDefault, DefaultHasher},
    time::{Duration, Instant},
};
use stet_kolam::{
    join, join_at, lesson, loops, Design, Direction, Dot, Gap, Quadrant, Setting, Start,
};
use threshold::{editor::Editor, practice, sketch, svg};

/// Work that grows with the square of the design is about a hundred times slower at these sizes.
fn is_in_proportion<T>(design: &Design, work: impl Fn() -> T) -> bool {
    // A busy machine can slow down any one run.
    (0..3).any(|_| time(&work) < 10 * time(|| join(design).unwrap()))
}

fn time<T>(work: impl FnOnce() -> T) -> Duration {
    let start = Instant::now();
    std::hint::black_box(work());
    start.elapsed()
}

#[test]
fn making_many_flips_takes_little_longer_than_finding_them() {
    let design = sketch::parse(&square(200, "|", "-")).unwrap();
    assert!(is_in_proportion(&design, || Editor::new(design.clone()).join().unwrap()));
}

#[test]
fn every_step_keeps_pace_with_the_library_on_every_kind_of_design() {
    let sketches = [
        ("bare", square(120, " ", " ")),
        ("walls", square(120, "|", "-")),
        ("pinned walls", square(120, "!", "=")),
        ("islands that each need a new mirror", "o o\n\no o\n\n\n\n".repeat(120 * 120)),
        ("stripes", square(120, "-", "-")),
        ("one row", vec!["o"; 120 * 120].join("|")),
    ];

    let mut slow = vec![];
    for (name, text) in &sketches {
        let design = sketch::parse(text).unwrap();
        let (gap, traced) = (Gap::EastOf(design.dots[0]), loops(&design).unwrap());
        let lessons = lesson(&design, None).unwrap();
        let steps: [(&str, &dyn Fn()); 7] = [
            ("read", &|| drop(sketch::parse(text))),
            ("join", &|| drop(Editor::new(design.clone()).join())),
            ("edit", &|| Editor::new(design.clone()).set_pin(&gap, true)),
            ("draw", &|| drop(svg::render(&design, &traced))),
            ("teach", &|| drop(lesson(&design, None))),
            ("print the lesson", &|| drop(practice::print(&lessons, vec![]))),
            ("draw the lesson", &|| drop(svg::render_lesson(&design, &lessons, Some(9_999)))),
        ];
        for (step, work) in steps {
            if !is_in_proportion(&design, work) {
                slow.push((*name, step));
            }
        }
    }
    assert_eq!(slow, []);
}

#[test]
#[ignore = "needs a release build and a quiet minute, so slow/lesson.sh runs it"]
fn a_lesson_for_a_million_dots_takes_no_longer_than_joining_them() {
    let sketches = [
        ("bare", square(1_000, " ", " ")),
        ("walls", square(1_000, "|", "-")),
        ("pinned walls", square(1_000, "!", "=")),
        ("lone dots", vec!["o"; 1_000_000].join("   ")),
        // Its 3,603,600 moves can be divided evenly in 360 ways, and half of those nearly repeat.
        ("one row", vec!["o"; 900_901].join("-")),
    ];

    let mut slow = vec![];
    for (name, text) in &sketches {
        let design = sketch::parse(text).unwrap();
        let (corner, direction) = (Quadrant::NorthEast, Direction::Clockwise);
        let start = Start { dot: design.dots[1], corner, direction };
        let teach = || lesson(&design, Some(&start)).unwrap();
        if !(0..3).any(|_| time(teach) <= time(|| join(&design).unwrap())) {
            slow.push(*name);
        }
    }
    assert!(slow.is_empty(), "{slow:?}");
}

/// Designs of about `side` by `side` dots, each with a list of gaps that she might name.
fn designs_and_lists(side: usize) -> Vec<(String, Design, Vec<Gap>)> {
    let sketches = [
        ("bare", square(side, " ", " ")),
        ("walls", square(side, "|", "-")),
        ("islands", "o o\n\no o\n\n\n\n".repeat(side * side / 4)),
        ("one row", vec!["o"; side * side].join("|")),
    ];

    let mut cases = vec![];
    for (name, text) in sketches {
        let design = sketch::parse(&text).unwrap();
        let mut all: Vec<_> = join(&design).unwrap().flips.into_iter().map(|f| f.gap).collect();
        cases.push((format!("{name}, naming one flip"), design.clone(), all[..1].to_vec()));

        // A scattered order is the hardest on the cache.
        all.sort_by_cached_key(|gap| BuildHasherDefault::<DefaultHasher>::default().hash_one(gap));
        cases.push((format!("{name}, naming every flip"), design, all));
    }

    // Her one flip gives this design every symmetry, so there are then nine plans to try.
    let mut design = sketch::parse(&square(side, "|", "-")).unwrap();
    let (near, far) = (0, side as i32 - 1);
    let ends = [(near, near), (far - 1, near), (near, far), (far - 1, far)];
    let east = ends.map(|(column, row)| Gap::EastOf(Dot { column, row }));
    let south = ends.map(|(row, column)| Gap::SouthOf(Dot { column, row }));
    for mirror in &mut design.mirrors {
        if east[1..].contains(&mirror.gap) || south.contains(&mirror.gap) {
            mirror.setting = Setting::Along;
        }
    }
    cases.push(("nearly symmetric".into(), design, east[..1].to_vec()));
    cases
}

#[test]
fn naming_flips_keeps_pace_with_joining() {
    for (name, design, named) in designs_and_lists(120) {
        let work = || Editor::new(design.clone()).join_at(&named).unwrap();
        assert!(is_in_proportion(&design, work), "{name}");
    }
}

#[test]
#[ignore = "needs a release build and two quiet minutes, so slow/flips.sh runs it"]
fn naming_flips_among_a_million_dots_takes_at_most_twice_as_long() {
    let mut slow = vec![];
    for (name, design, named) in designs_and_lists(1_000) {
        let work = || join_at(&design, &named).unwrap();
        if !(0..3).any(|_| time(work) <= 2 * time(|| join(&design).unwrap())) {
            slow.push(name);
        }
    }
    assert!(slow.is_empty(), "{slow:?}");
}
