//! A small drawing application on top of the kolam library.

pub mod editor;
pub mod sketch;
pub mod svg;
