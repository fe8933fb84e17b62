//! A small drawing application on top of the kolam library.

pub mod sketch;
pub mod svg;
