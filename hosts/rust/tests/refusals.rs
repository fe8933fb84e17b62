//! How a faulty sketch or design is refused to a caller in Rust.

use stet_kolam::{loops, stet, Dot, Gap, Problem};
use threshold::sketch;

#[test]
fn a_refusal_arrives_as_its_own_type() {
    let Err(stet::Error::Failed(problem)) = loops(&sketch::parse("o|").unwrap()) else {
        panic!("a stray mirror wasn't refused");
    };
    assert_eq!(problem, Problem::StrayMirror(Gap::EastOf(Dot { column: 0, row: 0 })));
}

#[test]
fn a_misplaced_mark_is_reported() {
    assert_eq!(sketch::parse("oo").unwrap_err(), "'o' can't go on line 1, at character 2");
}
