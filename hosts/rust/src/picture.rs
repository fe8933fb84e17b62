//! Saves a picture to a file.

use std::{fs, io, path::Path};

/// The opening and closing marks of what may come before a picture's `<svg`.
const PROLOG_MARKS: [(&[u8], &[u8]); 3] =
    [(b"<?", b"?>"), (b"<!--", b"-->"), (b"<!DOCTYPE svg", b">")];
const BYTE_ORDER_MARK: &[u8] = "\u{feff}".as_bytes();

/// Replaces only an earlier picture, so that a slip on the command line can't cost her a sketch.
pub fn save(file: &Path, picture: &str) -> io::Result<()> {
    if file.is_file() {
        let earlier = fs::read(file)?;
        if !earlier.is_empty() && !is_picture(&earlier) {
            return Err(io::Error::other("it isn't an SVG picture"));
        }
    }
    fs::write(file, picture)
}

fn is_picture(contents: &[u8]) -> bool {
    let mut rest = contents.strip_prefix(BYTE_ORDER_MARK).unwrap_or(contents).trim_ascii_start();
    while let Some(after) = after_prolog_part(rest) {
        rest = after.trim_ascii_start();
    }
    match rest.strip_prefix(b"<svg") {
        Some([next, ..]) => next.is_ascii_whitespace() || matches!(next, b'>' | b'/'),
        _ => false,
    }
}

/// What follows the first closing mark, if the text begins with its opening one.
fn after_prolog_part(text: &[u8]) -> Option<&[u8]> {
    PROLOG_MARKS.into_iter().find_map(|(opening, closing)| {
        let inside = text.strip_prefix(opening)?;
        let end = inside.windows(closing.len()).position(|mark| mark == closing)?;
        Some(&inside[end + closing.len()..])
    })
}
