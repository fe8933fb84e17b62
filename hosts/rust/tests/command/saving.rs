//! What the command does to her files when it saves a picture.

use crate::common::{LAMP, PINWHEEL};
use crate::run::{command, draw, folder, read, shell};
use std::{
    collections::BTreeMap,
    fs::{self, Permissions},
    os::unix::fs::{symlink, FileTypeExt, MetadataExt, PermissionsExt},
    path::{Path, PathBuf},
    process::{Command, Output, Stdio},
};

#[test]
fn a_sketch_is_not_replaced_by_its_own_picture() {
    let folder = folder("itself");
    let output = command(&folder, "o|o", "sketch.txt").output().unwrap();
    assert_eq!(read(&folder, "sketch.txt"), "o|o");
    assert_eq!(output.status.code(), Some(1));
    assert_eq!(output.stderr, b"threshold: can't write sketch.txt: it isn't an SVG picture\n");
}

/// What the program says of picture.svg when it has something else in it.
const NOT_A_PICTURE: &[u8] = b"threshold: can't write picture.svg: it isn't an SVG picture\n";

#[test]
fn a_file_is_replaced_just_when_it_is_empty_or_a_picture_however_it_is_reached() {
    type Link = fn(PathBuf, PathBuf) -> std::io::Result<()>;
    let links: [(&str, Link); 3] =
        [("name", fs::rename), ("hard link", fs::hard_link), ("link", symlink)];
    let (_, older) = draw("older", "o");
    let (_, newer) = draw("newer", "o|o");
    let contents: [(&[u8], bool); 9] = [
        (b"", true),
        (older.as_bytes(), true),
        (&older.as_bytes()[..40], true),
        (b"<?xml version='1.0'?>\n<!-- Saved by another program -->\n<svg/>", true),
        (b"o|o", false),
        (LAMP.as_bytes(), false),
        (b"oo, a sketch with a slip in it", false),
        (b"Remember to send lamp.svg", false),
        (b"\x89PNG\r\n", false),
    ];

    let mut wrong = vec![];
    for (way, link) in links {
        for (at, (before, is_replaced)) in contents.into_iter().enumerate() {
            let folder = folder("replacing");
            fs::write(folder.join("hers"), before).unwrap();
            link(folder.join("hers"), folder.join("picture.svg")).unwrap();
            let output = command(&folder, "o|o", "picture.svg").output().unwrap();

            let after = fs::read(folder.join("picture.svg")).unwrap();
            let expected: (_, &[u8], _) = if is_replaced {
                (Some(0), b"", newer.as_bytes())
            } else {
                (Some(1), NOT_A_PICTURE, before)
            };
            if (output.status.code(), &output.stderr[..], &after[..]) != expected {
                wrong.push((way, at));
            }
        }
    }
    assert_eq!(wrong, []);
}

/// Draws the pinwheel over a file, which has to be either wholly replaced, or refused and unchanged.
fn is_replaced(name: &str, before: &[u8]) -> bool {
    let (_, pinwheel) = draw(name, PINWHEEL);
    let folder = folder(name);
    fs::write(folder.join("picture.svg"), before).unwrap();
    let output = command(&folder, PINWHEEL, "picture.svg").output().unwrap();
    let after = fs::read(folder.join("picture.svg")).unwrap();
    if output.status.success() {
        assert!(after == pinwheel.as_bytes());
    } else {
        assert_eq!((output.status.code(), &output.stderr[..]), (Some(1), NOT_A_PICTURE));
        assert!(after == before && output.stdout.is_empty());
    }
    output.status.success()
}

#[test]
fn a_page_a_note_or_an_archive_with_a_drawing_in_it_is_not_replaced() {
    let folder = folder("archive");
    assert!(command(&folder, PINWHEEL, "picture.svg").output().unwrap().status.success());
    let mut tar = Command::new("tar");
    tar.current_dir(folder).args(["cf", "-", "sketch.txt", "picture.svg"]);
    let archive = tar.output().unwrap().stdout;

    let hers: [&[u8]; 6] = [
        br#"<!doctype html><p>Notes for Pongal.</p><svg width="9" height="9"></svg>"#,
        b"To do: ask what the <svg> tag means.",
        &archive,
        b"<!-- <svg> --><html></html>",
        b"<!DOCTYPE html><svg></svg>",
        b"<svgs>mine</svgs>",
    ];
    assert_eq!(hers.map(|before| is_replaced("hers", before)), [false; 6]);
}

#[test]
fn an_empty_file_or_a_picture_from_any_program_is_replaced() {
    let (_, lamp) = draw("pictures", LAMP);
    let with_prolog = "<?xml version=\"1.0\"?>\n<!-- a > b -->\n<!DOCTYPE svg>\n<svg></svg>\n";
    let pictures = ["", &lamp, &lamp[..40], "<svg/>", with_prolog];
    assert_eq!(pictures.map(|before| is_replaced("pictures", before.as_bytes())), [true; 5]);
}

/// Each file is put together from parts that are known to be allowed or not, so nothing here parses.
#[test]
fn a_file_is_a_picture_just_when_its_svg_tag_comes_after_nothing_but_a_prolog() {
    let prologs: [(&[u8], bool); 14] = [
        (b"", true),
        (b" \t\r\n", true),
        (b"<??>", true),
        (b"<?note > --> <svg> <!-- ?>", true),
        (b"<?><svg>?>", true),
        (b"<!-- > ?> <svg> <? caf\xe9 -->", true),
        (b"<!--><svg>-->", true),
        (b"<!DOCTYPE svg PUBLIC '-//W3C//DTD SVG 1.1//EN'\n 'svg11.dtd'>", true),
        (b"<!DOCTYPE svg [<!ENTITY a 'b'>]>", false),
        (b"<!DOCTYPE html>", false),
        (b"<!doctype svg>", false),
        (b"<html>", false),
        (b"\0", false),
        (b" \xef\xbb\xbf", false),
    ];
    let bodies = [
        ("<svg>", true),
        ("<svg/", true),
        ("<svg\nand then anything", true),
        ("<svg", false),
        ("<svg:svg>", false),
        ("<SVG>", false),
        ("<? <svg>", false),
        ("<!-- <svg>", false),
        ("<!DOCTYPE svg <svg ", false),
    ];
    let check = |parts: &[&[u8]], expected| {
        let file = parts.concat();
        assert_eq!(is_replaced("parts", &file), expected, "{}", file.escape_ascii());
    };

    for (prolog, is_prolog) in prologs {
        for mark in ["", "\u{feff}"] {
            for (body, is_svg) in bodies {
                check(&[mark.as_bytes(), prolog, body.as_bytes()], is_prolog && is_svg);
            }
            check(&[mark.as_bytes(), prolog], mark.is_empty() && prolog.is_empty());
        }
        for (more, is_more_prolog) in prologs {
            check(&[prolog, more, prolog, b"<svg>"], is_prolog && is_more_prolog);
        }
        check(&[&prolog.repeat(10_000), b"<svg>"], is_prolog);
    }
}

/// Runs a command from a shell, after a line that sets its limits or opens files for it.
fn run_after(line: &str, command: &Command) -> Output {
    let script = format!("{line}; exec \"$0\" \"$@\"");
    shell(command.get_current_dir().unwrap(), &script).args(command.get_args()).output().unwrap()
}

/// Makes a write past 1 KB return an error. The shell counts in blocks of 512 bytes.
const LIMIT_TO_1_KB: &str = "trap '' XFSZ; ulimit -f 2";

#[test]
fn a_failed_save_keeps_the_earlier_picture_and_leaves_no_new_file() {
    let (_, lamp) = draw("limited", LAMP);
    let folder = folder("limited");
    fs::write(folder.join("lamp.svg"), &lamp).unwrap();
    for name in ["lamp.svg", "new.svg"] {
        let output = run_after(LIMIT_TO_1_KB, &command(&folder, PINWHEEL, name));
        let complaint = format!("threshold: can't write {name}: File too large (os error 27)\n");
        assert_eq!(String::from_utf8(output.stderr).unwrap(), complaint);
        assert_eq!((output.status.code(), output.stdout), (Some(1), vec![]));
        assert!(read(&folder, "lamp.svg") == lamp);
        assert_eq!(fs::read_dir(&folder).unwrap().count(), 2);
    }
}

#[test]
fn a_link_to_a_private_picture_in_another_folder_leads_to_the_new_one() {
    let ((_, lamp), (_, pinwheel)) = (draw("linked", LAMP), draw("linked", PINWHEEL));
    let (folder, private) = (folder("linked"), folder("private").join("lamp.svg"));
    fs::write(&private, lamp).unwrap();
    fs::set_permissions(&private, Permissions::from_mode(0o600)).unwrap();
    symlink(&private, folder.join("picture.svg")).unwrap();

    assert!(command(&folder, PINWHEEL, "picture.svg").output().unwrap().status.success());
    assert_eq!(fs::read_link(folder.join("picture.svg")).unwrap(), private);
    assert!(fs::read_to_string(&private).unwrap() == pinwheel);
    assert_eq!(fs::metadata(&private).unwrap().mode() & 0o7777, 0o600);
}

#[test]
fn a_device_or_a_pipe_can_take_the_picture() {
    let (report, picture) = draw("streams", PINWHEEL);
    for (name, printed) in [("/dev/stdout", picture + &report), ("/dev/null", report)] {
        let output = command(&folder("streams"), PINWHEEL, name).output().unwrap();
        assert!(output.status.success() && output.stdout == printed.as_bytes(), "{output:?}");
    }
    assert!(fs::metadata("/dev/null").unwrap().file_type().is_char_device());
}

/// What she can see of a file, a link or a folder.
#[derive(Clone, PartialEq)]
struct Entry {
    mode: u32,
    owner_and_group: (u32, u32),
    link: Option<PathBuf>,
    contents: Option<String>,
}

/// Everything in a folder, at any depth.
fn entries(folder: &Path) -> BTreeMap<PathBuf, Entry> {
    let mut all = BTreeMap::new();
    for path in fs::read_dir(folder).unwrap().map(|entry| entry.unwrap().path()) {
        let found = fs::symlink_metadata(&path).unwrap();
        if found.is_dir() {
            all.extend(entries(&path));
        }
        let entry = Entry {
            mode: found.mode(),
            owner_and_group: (found.uid(), found.gid()),
            link: fs::read_link(&path).ok(),
            contents: found.is_file().then(|| fs::read_to_string(&path).unwrap()),
        };
        all.insert(path, entry);
    }
    all
}

#[test]
fn a_save_changes_only_the_contents_of_the_picture_and_a_failed_one_changes_nothing() {
    let ((_, lamp), (report, pinwheel)) = (draw("layouts", LAMP), draw("layouts", PINWHEEL));
    let longest = "n".repeat(255);

    // How to lay out her files, and where picture.svg then leads, if it can be saved at all.
    let layouts = [
        ("true", Some("picture.svg")),
        ("touch picture.svg", Some("picture.svg")),
        ("cp a/lamp.svg picture.svg; chmod 640 picture.svg", Some("picture.svg")),
        ("cp a/lamp.svg picture.svg; chmod 777 picture.svg", Some("picture.svg")),
        ("touch picture.svg; [ $(id -u) != 0 ] || chown 1:2 picture.svg", Some("picture.svg")),
        ("ln a/lamp.svg picture.svg", Some("picture.svg")),
        ("ln -s a/lamp.svg picture.svg", Some("a/lamp.svg")),
        ("ln -s a/next picture.svg; ln -s new.svg a/next", Some("a/new.svg")),
        ("ln -s a/b b; ln -s b/next picture.svg; ln -s ../lamp.svg b/next", Some("a/lamp.svg")),
        (&format!("ln -s {longest} picture.svg"), Some(&longest)),
        ("ln -s missing/new.svg picture.svg", None),
        ("ln -s missing/ picture.svg", None),
        ("ln -s picture.svg picture.svg", None),
        ("mkdir picture.svg", None),
    ];
    let enough = pinwheel.len().div_ceil(512);
    for (layout, target) in layouts {
        for blocks in [0, 2, enough - 1, enough] {
            // Going past the limit also sends a signal, which her shell may or may not ignore.
            for action in ["''", "-"] {
                let folder = folder("layouts");
                fs::create_dir_all(folder.join("a/b")).unwrap();
                fs::write(folder.join("a/lamp.svg"), &lamp).unwrap();
                assert!(shell(&folder, layout).status().unwrap().success());
                let command = command(&folder, PINWHEEL, "picture.svg");

                let (mut expected, mut answer) = (entries(&folder), (Some(1), vec![]));
                if let Some(target) = target.filter(|_| blocks == enough) {
                    let new_file = expected[&folder.join("sketch.txt")].clone();
                    let picture = expected.entry(folder.join(target)).or_insert(new_file);
                    picture.contents = Some(pinwheel.clone());
                    answer = (Some(0), report.clone().into_bytes());
                }
                let limit = format!("trap {action} XFSZ; ulimit -f {blocks}");
                let output = run_after(&limit, &command);
                assert_eq!((output.status.code(), output.stdout), answer, "{layout}; {limit}");
                assert!(entries(&folder) == expected, "{layout}; {limit}");
            }
        }
    }
}

#[cfg(target_os = "linux")]
#[test]
fn a_picture_that_she_may_not_write_is_refused() {
    let folder = folder("read only");
    fs::write(folder.join("picture.svg"), "<svg/>").unwrap();
    fs::set_permissions(folder.join("picture.svg"), Permissions::from_mode(0o444)).unwrap();
    let command = command(&folder, PINWHEEL, "picture.svg");
    let before = entries(&folder);

    // Root may write any file, unless it gives up that right.
    let line = r#"[ $(id -u) != 0 ] || exec setpriv --bounding-set=-dac_override "$0" "$@""#;
    let output = run_after(line, &command);
    let complaint = "threshold: can't write picture.svg: Permission denied (os error 13)\n";
    assert_eq!(String::from_utf8(output.stderr).unwrap(), complaint);
    assert_eq!((output.status.code(), output.stdout), (Some(1), vec![]));
    assert!(entries(&folder) == before);
}

#[cfg(target_os = "linux")]
#[test]
fn an_open_file_that_has_no_name_can_take_the_picture() {
    let (_, pinwheel) = draw("nameless", PINWHEEL);
    let folder = folder("nameless");
    let held = fs::File::create_new(folder.join("held")).unwrap();
    let output = run_after("exec 3>held; rm held", &command(&folder, PINWHEEL, "/dev/fd/3"));
    assert!(output.status.success(), "{output:?}");
    assert!(std::io::read_to_string(held).unwrap() == pinwheel);
    assert_eq!(fs::read_dir(&folder).unwrap().count(), 1);
}

#[test]
fn a_file_that_has_the_name_of_the_draft_is_left_alone() {
    let folder = folder("draft");
    let line = "echo hers > .threshold-$$-0.tmp; ln -s .threshold-$$-0.tmp hers";
    assert!(run_after(line, &command(&folder, "o", "picture.svg")).status.success());
    assert_eq!(read(&folder, "hers"), "hers\n");
    assert_eq!(fs::read_dir(&folder).unwrap().count(), 4);
}

#[test]
fn several_saves_at_once_leave_one_whole_picture() {
    let sketches = [LAMP, PINWHEEL, "o", "o|o"];
    let pictures = sketches.map(|sketch| draw("at once", sketch).1);
    for _ in 0..20 {
        let shared = folder("at once");
        let runs = [0, 1, 2, 3].map(|at| {
            let own = folder(&format!("at once {at}"));
            command(&own, sketches[at], "../at once/picture.svg")
        });
        for mut child in runs.map(|mut run| run.stdout(Stdio::null()).spawn().unwrap()) {
            assert!(child.wait().unwrap().success());
        }
        assert!(pictures.contains(&read(&shared, "picture.svg")));
        assert_eq!(fs::read_dir(&shared).unwrap().count(), 1);
    }
}
