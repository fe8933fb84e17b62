//! Saves a picture to a file.

#[cfg(unix)]
use std::os::unix::fs::{fchown, MetadataExt, OpenOptionsExt};
use std::{
    fs::{self, File, Metadata},
    io::{self, Write},
    path::{Path, PathBuf},
    process,
};

/// The opening and closing marks of what may come before a picture's `<svg`.
const PROLOG_MARKS: [(&[u8], &[u8]); 3] =
    [(b"<?", b"?>"), (b"<!--", b"-->"), (b"<!DOCTYPE svg", b">")];
const BYTE_ORDER_MARK: &[u8] = "\u{feff}".as_bytes();

/// Replaces only an earlier picture, so that a slip on the command line can't cost her a sketch.
/// If it fails, her files are as they were.
pub fn save(file: &Path, picture: &str) -> io::Result<()> {
    if file.is_file() {
        let earlier = fs::read(file)?;
        if !earlier.is_empty() && !is_picture(&earlier) {
            return Err(io::Error::other("it isn't an SVG picture"));
        }
    }

    let target = follow_links(file)?;
    if !file.try_exists()? {
        put_in_place(&target, picture, None)
    } else if target.is_file() {
        // A rename only needs the right to write in the folder, so ask about the picture too.
        let earlier = File::options().write(true).open(&target)?.metadata()?;
        put_in_place(&target, picture, Some(&earlier))
    } else {
        // A device, a pipe or an open file that has no name can only be written to.
        fs::write(file, picture)
    }
}

/// Where a name leads. Unlike `fs::canonicalize`, this works if there's no file there yet.
fn follow_links(file: &Path) -> io::Result<PathBuf> {
    // This fails if the links go round in a circle.
    file.try_exists()?;
    if file.is_symlink() {
        follow_links(&file.with_file_name(fs::read_link(file)?))
    } else {
        Ok(file.into())
    }
}

/// Writes a draft beside the target, which takes the target's name only once it's whole.
fn put_in_place(target: &Path, picture: &str, earlier: Option<&Metadata>) -> io::Result<()> {
    let (name, draft) = create_draft(target, earlier.is_some())?;
    fill_draft(draft, picture, earlier)
        .and_then(|()| fs::rename(&name, target))
        .inspect_err(|_| _ = fs::remove_file(&name))
}

fn create_draft(beside: &Path, is_replacement: bool) -> io::Result<(PathBuf, File)> {
    let mut options = File::options();
    options.write(true).create_new(true);
    if is_replacement {
        // The earlier picture may be private.
        #[cfg(unix)]
        options.mode(0o600);
    }

    let mut attempt = 0;
    loop {
        let name = beside.with_file_name(format!(".threshold-{}-{attempt}.tmp", process::id()));
        match options.open(&name) {
            Err(error) if error.kind() == io::ErrorKind::AlreadyExists => attempt += 1,
            opened => return Ok((name, opened?)),
        }
    }
}

fn fill_draft(mut draft: File, picture: &str, earlier: Option<&Metadata>) -> io::Result<()> {
    draft.write_all(picture.as_bytes())?;
    if let Some(earlier) = earlier {
        // She may save over someone else's picture without the right to give a file to them.
        #[cfg(unix)]
        let _ = fchown(&draft, Some(earlier.uid()), Some(earlier.gid()))
            .or_else(|_| fchown(&draft, None, Some(earlier.gid())));
        draft.set_permissions(earlier.permissions())?;
    }

    // Some disks don't report a failed write until now.
    draft.sync_all()
}

fn is_picture(contents: &[u8]) -> bool {
    let mut rest = contents.strip_prefix(BYTE_ORDER_MARK).unwrap_or(contents).trim_ascii_start();
    while let Some(after) = after_prolog_part(rest) {
        rest = after.trim_ascii_start();
    }
    match rest.strip_prefix(b"<svg") {
        Some([next, ..]) => next.is_ascii_whitespace() || matches!(next, b'>' | b'/'),
        _ => false,
    }
}

/// What follows the first closing mark, if the text begins with its opening one.
fn after_prolog_part(text: &[u8]) -> Option<&[u8]> {
    PROLOG_MARKS.into_iter().find_map(|(opening, closing)| {
        let inside = text.strip_prefix(opening)?;
        let end = inside.windows(closing.len()).position(|mark| mark == closing)?;
        Some(&inside[end + closing.len()..])
    })
}
