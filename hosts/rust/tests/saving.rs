//! What the command does to her files when it saves a picture.

mod common;

use common::{command, draw, folder, read};
use std::{fs, path::PathBuf};

#[test]
fn a_sketch_is_not_replaced_by_its_own_picture() {
    let folder = folder("itself");
    let output = command(&folder, "o|o", "sketch.txt").output().unwrap();
    assert_eq!(read(&folder, "sketch.txt"), "o|o");
    assert_eq!(output.status.code(), Some(1));
    assert_eq!(output.stderr, b"threshold: can't write sketch.txt: it isn't an SVG picture\n");
}

/// What the program says of picture.svg when it has something else in it.
const NOT_A_PICTURE: &[u8] = b"threshold: can't write picture.svg: it isn't an SVG picture\n";

#[cfg(unix)]
#[test]
fn a_file_is_replaced_just_when_it_is_empty_or_a_picture_however_it_is_reached() {
    type Link = fn(PathBuf, PathBuf) -> std::io::Result<()>;
    let links: [(&str, Link); 3] =
        [("name", fs::rename), ("hard link", fs::hard_link), ("link", std::os::unix::fs::symlink)];
    let (_, older) = draw("older", "o");
    let (_, newer) = draw("newer", "o|o");
    let contents: [(&[u8], bool); 9] = [
        (b"", true),
        (older.as_bytes(), true),
        (&older.as_bytes()[..40], true),
        (b"<?xml version='1.0'?>\n<!-- Saved by another program -->\n<svg/>", true),
        (b"o|o", false),
        (include_bytes!("../sketches/lamp.txt"), false),
        (b"oo, a sketch with a slip in it", false),
        (b"Remember to send lamp.svg", false),
        (b"\x89PNG\r\n", false),
    ];

    let mut wrong = vec![];
    for (way, link) in links {
        for (at, (before, is_replaced)) in contents.into_iter().enumerate() {
            let folder = folder("replacing");
            fs::write(folder.join("hers"), before).unwrap();
            link(folder.join("hers"), folder.join("picture.svg")).unwrap();
            let output = command(&folder, "o|o", "picture.svg").output().unwrap();

            let after = fs::read(folder.join("picture.svg")).unwrap();
            let expected: (_, &[u8], _) = if is_replaced {
                (Some(0), b"", newer.as_bytes())
            } else {
                (Some(1), NOT_A_PICTURE, before)
            };
            if (output.status.code(), &output.stderr[..], &after[..]) != expected {
                wrong.push((way, at));
            }
        }
    }
    assert_eq!(wrong, []);
}
