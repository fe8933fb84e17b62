//! What several files of tests use: sketches, mirrors, and ways to read a picture back.

// Each file that uses this module is built by itself, and none needs all of it.
#![allow(dead_code)]

use stet_kolam::{Gap, Mirror, Setting};

pub const LAMP: &str = include_str!("../../sketches/lamp.txt");
pub const PINWHEEL: &str = include_str!("../../sketches/pinwheel.txt");

/// A 2 by 2 with a pinned mirror along each pair, which makes an outer loop and an inner one.
pub const RING: &str = "o=o\n! !\no=o";

/// A square of dots, with one mark in each gap of a row, and another in each gap of a column.
pub fn square(side: usize, in_rows: &str, in_columns: &str) -> String {
    let dots = vec!["o"; side].join(in_rows);
    let between = format!("\n{}\n", vec![in_columns; side].join(" "));
    vec![dots; side].join(&between)
}

pub const SETTINGS: [Setting; 3] = [Setting::Flat, Setting::Across, Setting::Along];

/// Each mirror that a gap could have.
pub fn every_mirror(gap: &Gap) -> Vec<Mirror> {
    let mirror = |setting, is_pinned| Mirror { gap: gap.clone(), setting, is_pinned };
    SETTINGS.map(|setting| [mirror(setting, false), mirror(setting, true)]).concat()
}

/// The elements of a picture that have this tag.
pub fn elements<'a>(picture: &'a str, tag: &str) -> impl Iterator<Item = &'a str> {
    let opening = format!("<{tag}");
    picture.lines().filter(move |element| element.starts_with(&opening))
}

pub fn attribute<'a>(element: &'a str, name: &str) -> &'a str {
    element.split_once(&format!(" {name}='")).unwrap().1.split_once('\'').unwrap().0
}
