//! The caller's work is timed against the library's, so that the machine's speed doesn't matter.

use std::time::{Duration, Instant};
use stet_kolam::join;
use threshold::{editor::Editor, sketch};

/// A square of dots, with one mark in each gap of a row, and another in each gap of a column.
fn square(side: usize, in_rows: &str, in_columns: &str) -> String {
    let dots = vec!["o"; side].join(in_rows);
    let between = format!("\n{}\n", vec![in_columns; side].join(" "));
    vec![dots; side].join(&between)
}

fn time<T>(work: impl FnOnce() -> T) -> Duration {
    let start = Instant::now();
    std::hint::black_box(work());
    start.elapsed()
}

#[test]
fn making_many_flips_takes_little_longer_than_finding_them() {
    let design = sketch::parse(&square(200, "|", "-")).unwrap();
    let finding = time(|| join(&design).unwrap());
    let making = time(|| Editor::new(design).join().unwrap());
    assert!(making < 10 * finding, "{making:?}, and the library takes {finding:?}");
}
