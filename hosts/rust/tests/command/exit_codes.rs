//! How the command ends when something fails, even one of its own outputs.

use crate::common::PINWHEEL;
use crate::run::{command, draw, folder, read, shell};
use std::{fs, process::Stdio};

#[cfg(target_os = "linux")]
fn full_disk() -> Stdio {
    fs::File::create("/dev/full").unwrap().into()
}

#[test]
fn the_picture_is_drawn_when_the_report_is_not_read_to_its_end() {
    // This report is too long to fit in a pipe.
    let sketch = ["o"; 5_000].join("|");
    let (_, picture) = draw("read", &sketch);

    let folder = folder("unread");
    let mut command = command(&folder, &sketch, "picture.svg");
    let mut child = command.stdout(Stdio::piped()).stderr(Stdio::piped()).spawn().unwrap();
    drop(child.stdout.take());
    let output = child.wait_with_output().unwrap();
    assert!(output.status.success() && output.stderr.is_empty(), "{output:?}");
    assert!(read(&folder, "picture.svg") == picture);
}

#[cfg(target_os = "linux")]
#[test]
fn the_picture_comes_first_and_a_failure_of_either_output_is_explained() {
    let full = "No space left on device (os error 28)";
    let mut wrong = vec![];
    for sketch in ["o", "o|o", "o!o", "o!o|o", "o   o"] {
        let (report, picture) = draw("working", sketch);
        for (is_picture_full, is_report_full) in
            [(false, false), (false, true), (true, false), (true, true)]
        {
            let folder = folder("failing");
            let place = |is_full, name| if is_full { "/dev/full" } else { name };
            fs::write(folder.join("picture.svg"), "").unwrap();
            fs::write(folder.join("report.txt"), "").unwrap();
            let stdout =
                fs::File::create(folder.join(place(is_report_full, "report.txt"))).unwrap();
            let mut command = command(&folder, sketch, place(is_picture_full, "picture.svg"));
            let output = command.stdout(stdout).output().unwrap();

            let expected = match (is_picture_full, is_report_full) {
                (true, _) => (1, format!("threshold: can't write /dev/full: {full}\n"), "", ""),
                (_, true) => {
                    (1, format!("threshold: can't print the report: {full}\n"), &picture[..], "")
                }
                _ => (0, String::new(), &picture[..], &report[..]),
            };
            let (drawn, printed) = (read(&folder, "picture.svg"), read(&folder, "report.txt"));
            let complaint = String::from_utf8(output.stderr).unwrap();
            if (output.status.code().unwrap(), complaint, &drawn[..], &printed[..]) != expected {
                wrong.push((sketch, is_picture_full, is_report_full));
            }
        }
    }
    assert_eq!(wrong, []);
}

#[cfg(target_os = "linux")]
#[test]
fn it_exits_as_usual_when_its_complaint_goes_to_a_full_disk() {
    let (earlier, pinwheel) = ("<svg>earlier</svg>", &draw("unheard", PINWHEEL).1[..]);
    let cases: [(&[&str], _, _, _); 4] = [
        (&["--flip", "6,3,east"], Stdio::null(), 1, earlier),
        (&["--bad"], Stdio::null(), 2, earlier),
        (&[], Stdio::null(), 0, pinwheel),
        (&[], full_disk(), 1, pinwheel),
    ];
    for (options, report, code, picture) in cases {
        let folder = folder("unheard");
        fs::write(folder.join("picture.svg"), earlier).unwrap();
        let mut command = command(&folder, PINWHEEL, "picture.svg");
        let status = command.args(options).stdout(report).stderr(full_disk()).status().unwrap();
        assert_eq!(status.code(), Some(code), "{options:?}");
        assert!(read(&folder, "picture.svg") == picture, "{options:?}");
    }
}

#[cfg(target_os = "linux")]
#[test]
fn every_kind_of_failure_has_its_exit_code_wherever_the_complaint_goes() {
    let endings = [
        ("", 2),
        ("--practise sketch.txt", 2),
        ("sketch.txt /dev/null --bad", 2),
        ("sketch.txt /dev/null --flip 0,0", 2),
        ("sketch.txt /dev/null --practice --practice", 2),
        ("missing.txt /dev/null", 1),
        ("slip.txt /dev/null", 1),
        ("/dev/null /dev/null", 1),
        ("sketch.txt /dev/null --flip 6,3,east", 1),
        ("sketch.txt /dev/null --start 9,9,ne,clockwise", 1),
        ("sketch.txt sketch.txt", 1),
        ("sketch.txt missing/picture.svg", 1),
        ("sketch.txt /dev/full", 1),
        ("sketch.txt /dev/null >/dev/full", 1),
        ("sketch.txt /dev/null >report.txt", 1),
        ("sketch.txt /dev/null", 0),
    ];
    let folder = folder("endings");
    fs::write(folder.join("sketch.txt"), PINWHEEL).unwrap();
    fs::write(folder.join("slip.txt"), "oo").unwrap();
    for (args, code) in endings {
        // No file may grow, and a complaint that isn't sent elsewhere goes to a closed pipe.
        for log in ["2>/dev/null", "2>/dev/full", "2>log.txt", "2>&-", ""] {
            let line = format!("ulimit -f 0; exec \"$0\" {args} {log}");
            let (_, closed_pipe) = std::io::pipe().unwrap();
            let output = shell(&folder, &line).stderr(closed_pipe).output().unwrap();
            assert_eq!(output.status.code(), Some(code), "{line}");
        }
    }
}
