//! A small drawing application on top of the kolam library.

pub mod command_line;
pub mod editor;
pub mod practice;
pub mod report;
pub mod saving;
pub mod sketch;
pub mod svg;

/// Runs the examples in the library's README as tests.
#[cfg(doctest)]
#[doc = include_str!("../../../README.md")]
struct Readme;
