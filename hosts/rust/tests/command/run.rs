//! Runs the built command in a folder of its own.

use std::{
    fs,
    path::{Path, PathBuf},
    process::Command,
};

pub const PROGRAM: &str = env!("CARGO_BIN_EXE_threshold");

/// An empty folder for one test. Tests run at the same time, so no two may use the same name.
pub fn folder(name: &str) -> PathBuf {
    let folder = Path::new(env!("CARGO_TARGET_TMPDIR")).join(name);
    if folder.exists() {
        fs::remove_dir_all(&folder).unwrap();
    }
    fs::create_dir(&folder).unwrap();
    folder
}

/// Saves a sketch as sketch.txt, and returns a command that draws it in that folder.
pub fn command(folder: &Path, sketch: &str, picture_file: &str) -> Command {
    fs::write(folder.join("sketch.txt"), sketch).unwrap();
    let mut command = Command::new(PROGRAM);
    command.current_dir(folder).args(["sketch.txt", picture_file]);
    command
}

/// A shell that runs a script in a folder, with the program as its `$0`.
pub fn shell(folder: &Path, script: &str) -> Command {
    let mut shell = Command::new("sh");
    shell.current_dir(folder).args(["-ec", script, PROGRAM]);
    shell
}

pub fn read(folder: &Path, name: &str) -> String {
    fs::read_to_string(folder.join(name)).unwrap()
}

/// Runs the program on a sketch, and returns what it printed and what it drew.
pub fn draw(name: &str, sketch: &str) -> (String, String) {
    draw_with(name, sketch, &[])
}

pub fn draw_with(name: &str, sketch: &str, options: &[&str]) -> (String, String) {
    let folder = folder(name);
    let output = command(&folder, sketch, "picture.svg").args(options).output().unwrap();
    assert!(output.status.success(), "{output:?}");
    (String::from_utf8(output.stdout).unwrap(), read(&folder, "picture.svg"))
}

/// Runs the program where there's an earlier picture, which it mustn't touch, and returns its exit
/// code and the first line of its complaint.
pub fn refusal(name: &str, sketch: &str, picture_file: &str, options: &[&str]) -> (i32, String) {
    let folder = folder(name);
    fs::write(folder.join("picture.svg"), "<svg>earlier</svg>").unwrap();
    let output = command(&folder, sketch, picture_file).args(options).output().unwrap();
    assert_eq!(read(&folder, "picture.svg"), "<svg>earlier</svg>", "{options:?}");
    assert_eq!(fs::read_dir(&folder).unwrap().count(), 2, "{options:?}");
    assert_eq!(output.stdout, b"", "{options:?}");
    let complaint = String::from_utf8(output.stderr).unwrap();
    (output.status.code().unwrap(), complaint.lines().next().unwrap().into())
}

/// Splits a line of options at each space.
pub fn words(options: &str) -> Vec<&str> {
    options.split(' ').collect()
}
