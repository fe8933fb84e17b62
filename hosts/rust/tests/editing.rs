use stet_kolam::{loops, Dot, Gap, Line, Setting};
use threshold::{editor::Editor, sketch};

const FIRST_GAP: Gap = Gap::EastOf(Dot { column: 0, row: 0 });

fn editor(text: &str) -> Editor {
    Editor::new(sketch::parse(text).unwrap())
}

#[test]
fn the_flips_turn_her_design_into_the_line_and_one_undo_takes_them_back() {
    let mut editor = editor(include_str!("../sketches/lamp.txt"));
    let before = editor.design().clone();
    let kolam = editor.join().unwrap();

    let Line::One(line) = kolam.line else { panic!("the loops stayed apart") };
    assert_eq!(kolam.flips.len(), loops(&before).unwrap().len() - 1);
    assert_eq!(loops(editor.design()).unwrap(), [line]);

    // Joining again changes nothing, so it leaves nothing more to undo.
    assert_eq!(editor.join().unwrap().flips, []);
    assert!(editor.undo());
    assert_eq!(*editor.design(), before);
    assert!(!editor.undo());
}

#[test]
fn a_pin_keeps_two_loops_apart_until_she_takes_it_out() {
    let mut editor = editor("o");
    editor.add_dot(Dot { column: 1, row: 0 });
    editor.set_mirror(&FIRST_GAP, Setting::Across);
    editor.set_pin(&FIRST_GAP, true);

    let Line::Apart { loops, blocking_pins } = editor.join().unwrap().line else {
        panic!("a pinned wall was passed");
    };
    assert_eq!(loops.len(), 2);
    assert_eq!(blocking_pins, [FIRST_GAP]);

    editor.set_pin(&FIRST_GAP, false);
    assert!(matches!(editor.join().unwrap().line, Line::One(_)));
}

#[test]
fn a_mirror_that_is_listed_twice_is_edited_as_one() {
    let mut design = sketch::parse("o|o").unwrap();
    design.mirrors.push(design.mirrors[0].clone());
    let mut editor = Editor::new(design);

    let Line::One(line) = editor.join().unwrap().line else { panic!("the loops stayed apart") };
    assert_eq!(loops(editor.design()).unwrap(), [line]);

    editor.set_mirror(&FIRST_GAP, Setting::Across);
    editor.set_pin(&FIRST_GAP, true);
    assert!(matches!(editor.join().unwrap().line, Line::Apart { .. }));
}

#[test]
fn a_refused_design_is_left_as_it_was() {
    let mut editor = editor("o|");
    let error = editor.join().unwrap_err();
    assert_eq!(error.to_string(), "the mirror east of column 0, row 0 isn't between two dots");
    assert!(!editor.undo());
}

#[test]
fn a_conflict_that_she_has_settled_does_not_come_back() {
    let mut design = sketch::parse("o-o").unwrap();
    design.mirrors.extend(sketch::parse("o|o").unwrap().mirrors);
    let mut editor = Editor::new(design);
    editor.set_mirror(&FIRST_GAP, Setting::Across);

    let Line::One(line) = editor.join().unwrap().line else { panic!("the loops stayed apart") };
    assert_eq!(loops(editor.design()).unwrap(), [line]);
}
