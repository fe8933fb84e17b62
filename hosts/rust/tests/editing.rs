//! The editor's edits, joins and undo.

mod common;

use common::{every_mirror, LAMP, SETTINGS};
use std::collections::BTreeSet;
use stet_kolam::{join, loops, Design, Dot, Gap, Line, Mirror, Setting};
use threshold::{editor::Editor, sketch};

const FIRST_GAP: Gap = Gap::EastOf(Dot { column: 0, row: 0 });

fn editor(text: &str) -> Editor {
    Editor::new(sketch::parse(text).unwrap())
}

#[test]
fn the_flips_turn_her_design_into_the_line_and_one_undo_takes_them_back() {
    let mut editor = editor(LAMP);
    let before = editor.design().clone();
    let kolam = editor.join().unwrap();

    let Line::One(line) = kolam.line else { panic!("the loops stayed apart") };
    assert_eq!(kolam.flips.len(), loops(&before).unwrap().len() - 1);
    assert_eq!(loops(editor.design()).unwrap(), [line]);

    // Joining again changes nothing, so it leaves nothing more to undo.
    assert_eq!(editor.join().unwrap().flips, []);
    assert!(editor.undo());
    assert_eq!(*editor.design(), before);
    assert!(!editor.undo());
}

#[test]
fn her_flips_and_the_rest_are_one_edit_and_a_refused_list_is_none() {
    let mut editor = editor("o|o|o");
    let before = editor.design().clone();
    let second_gap = Gap::EastOf(Dot { column: 1, row: 0 });
    assert!(editor.join_at(&[FIRST_GAP, Gap::SouthOf(Dot { column: 0, row: 0 })]).is_err());
    assert_eq!(*editor.design(), before);

    let kolam = editor.join_at(std::slice::from_ref(&second_gap)).unwrap();
    let gaps: Vec<_> = kolam.flips.into_iter().map(|flip| flip.gap).collect();
    assert_eq!(gaps, [second_gap, FIRST_GAP]);
    assert_eq!(*editor.design(), sketch::parse("o-o-o").unwrap());
    assert!(editor.undo());
    assert_eq!(*editor.design(), before);
    assert!(!editor.undo());
}

#[test]
fn a_pin_keeps_two_loops_apart_until_she_takes_it_out() {
    let mut editor = editor("o");
    editor.add_dot(Dot { column: 1, row: 0 });
    editor.set_mirror(&FIRST_GAP, Setting::Across);
    editor.set_pin(&FIRST_GAP, true);

    let Line::Apart { loops, blocking_pins } = editor.join().unwrap().line else {
        panic!("a pinned wall was passed");
    };
    assert_eq!(loops.len(), 2);
    assert_eq!(blocking_pins, [FIRST_GAP]);

    editor.set_pin(&FIRST_GAP, false);
    assert!(matches!(editor.join().unwrap().line, Line::One(_)));
}

#[test]
fn a_mirror_that_is_listed_twice_is_edited_as_one() {
    let mut design = sketch::parse("o|o").unwrap();
    design.mirrors.push(design.mirrors[0].clone());
    let mut editor = Editor::new(design);

    let Line::One(line) = editor.join().unwrap().line else { panic!("the loops stayed apart") };
    assert_eq!(loops(editor.design()).unwrap(), [line]);

    editor.set_mirror(&FIRST_GAP, Setting::Across);
    editor.set_pin(&FIRST_GAP, true);
    assert!(matches!(editor.join().unwrap().line, Line::Apart { .. }));
}

#[test]
fn a_refused_design_is_left_as_it_was() {
    let mut editor = editor("o|");
    let error = editor.join().unwrap_err();
    assert_eq!(error.to_string(), "the mirror east of column 0, row 0 isn't between two dots");
    assert!(!editor.undo());
}

#[test]
fn a_conflict_that_she_has_settled_does_not_come_back() {
    let mut design = sketch::parse("o-o").unwrap();
    design.mirrors.extend(sketch::parse("o|o").unwrap().mirrors);
    let mut editor = Editor::new(design);
    editor.set_mirror(&FIRST_GAP, Setting::Across);

    let Line::One(line) = editor.join().unwrap().line else { panic!("the loops stayed apart") };
    assert_eq!(loops(editor.design()).unwrap(), [line]);
}

/// How many strokes her one line has, when it needs no flips.
fn strokes_without_flips(editor: &mut Editor) -> usize {
    let kolam = editor.join().unwrap();
    assert_eq!(kolam.flips, []);
    let Line::One(line) = kolam.line else { panic!("the loops stayed apart") };
    line.len()
}

#[test]
fn a_pin_in_the_wrong_place_can_be_taken_out_and_her_later_edits_stay() {
    let (stray, third_dot) = (Gap::SouthOf(Dot { column: 0, row: 0 }), Dot { column: 2, row: 0 });
    let refusal = "the mirror south of column 0, row 0 isn't between two dots";
    let mut editor = editor("o o");
    editor.set_pin(&stray, true);
    editor.add_dot(third_dot);
    let pinned = editor.design().clone();
    assert_eq!(editor.join().unwrap_err().to_string(), refusal);

    editor.set_pin(&stray, false);
    assert_eq!(loops(editor.design()).unwrap().len(), 1);
    assert_eq!(strokes_without_flips(&mut editor), 12);

    assert!(editor.undo());
    assert_eq!(*editor.design(), pinned);
    assert!(editor.design().dots.contains(&third_dot));
    assert_eq!(editor.join().unwrap_err().to_string(), refusal);
}

#[test]
fn a_mirror_in_the_wrong_place_is_refused_until_an_edit_lays_it_flat() {
    let refusal = "the mirror east of column 0, row 0 isn't between two dots";
    let mut editor = editor("o|");
    editor.set_pin(&FIRST_GAP, false);
    assert_eq!(editor.join().unwrap_err().to_string(), refusal);
    editor.set_mirror(&FIRST_GAP, Setting::Flat);
    assert_eq!(strokes_without_flips(&mut editor), 4);

    // The library itself refuses even a flat one.
    let mut design = sketch::parse("o").unwrap();
    design.mirrors.push(Mirror { gap: FIRST_GAP, setting: Setting::Flat, is_pinned: false });
    assert_eq!(join(&design).unwrap_err().to_string(), refusal);
}

#[test]
fn a_new_dot_gives_a_stray_mirror_its_place_and_each_step_can_be_undone() {
    let mut editor = editor("o|");
    editor.add_dot(Dot { column: 1, row: 0 });
    let kolam = editor.join().unwrap();
    assert_eq!(kolam.flips.len(), 1);
    assert!(matches!(kolam.line, Line::One(line) if line.len() == 8));

    assert!(editor.undo());
    assert_eq!(*editor.design(), sketch::parse("o|o").unwrap());
    assert!(editor.undo());
    assert_eq!(*editor.design(), sketch::parse("o|").unwrap());
    let refusal = "the mirror east of column 0, row 0 isn't between two dots";
    assert_eq!(editor.join().unwrap_err().to_string(), refusal);
    assert!(!editor.undo());
}

#[derive(Clone, Copy, Debug)]
enum Edit {
    Set(Setting),
    Pin(bool),
    Join,
}

fn apply(editor: &mut Editor, gap: &Gap, edit: Edit) {
    match edit {
        Edit::Set(setting) => editor.set_mirror(gap, setting),
        Edit::Pin(is_pinned) => editor.set_pin(gap, is_pinned),
        Edit::Join => _ = editor.join(),
    }
}

fn every_edit_by_hand() -> Vec<Edit> {
    [&SETTINGS.map(Edit::Set)[..], &[false, true].map(Edit::Pin)].concat()
}

/// Every list of these items, up to a length.
fn lists<T: Clone>(items: &[T], longest: usize) -> Vec<Vec<T>> {
    let mut all = vec![vec![]];
    if longest > 0 {
        for rest in lists(items, longest - 1) {
            all.extend(items.iter().map(|item| [&rest[..], std::slice::from_ref(item)].concat()));
        }
    }
    all
}

/// The different mirrors that a row of three dots has in each gap, however they're listed.
fn mirrors_of(design: &Design) -> [BTreeSet<(Setting, bool)>; 2] {
    [0, 1].map(|column| {
        let listed = design.mirrors.iter().filter(|m| m.gap == Gap::EastOf(Dot { column, row: 0 }));
        let found: BTreeSet<_> = listed.map(|mirror| (mirror.setting, mirror.is_pinned)).collect();
        if found.is_empty() {
            [(Setting::Flat, false)].into()
        } else {
            found
        }
    })
}

#[test]
fn an_edit_changes_all_that_is_in_its_gap_and_nothing_else() {
    let edits = [every_edit_by_hand(), vec![Edit::Join]].concat();
    for listed in lists(&every_mirror(&FIRST_GAP), 3) {
        for edits in lists(&edits, 3) {
            let mut design = sketch::parse("o o|o").unwrap();
            design.mirrors.extend(listed.clone());
            let start = mirrors_of(&design);
            let mut editor = Editor::new(design);
            for &edit in &edits {
                let expected = after(editor.design(), edit);
                apply(&mut editor, &FIRST_GAP, edit);
                assert_eq!(mirrors_of(editor.design()), expected, "{edits:?} on {listed:?}");
            }
            while editor.undo() {}
            assert_eq!(mirrors_of(editor.design()), start);
        }
    }
}

/// What each gap should have in it after an edit.
fn after(design: &Design, edit: Edit) -> [BTreeSet<(Setting, bool)>; 2] {
    let mut gaps = mirrors_of(design);
    match edit {
        Edit::Set(setting) => gaps[0] = gaps[0].iter().map(|&(_, pin)| (setting, pin)).collect(),
        Edit::Pin(pin) => gaps[0] = gaps[0].iter().map(|&(setting, _)| (setting, pin)).collect(),
        Edit::Join => {
            for flip in join(design).iter().flat_map(|kolam| &kolam.flips) {
                gaps[usize::from(flip.gap != FIRST_GAP)] = [(flip.to, false)].into();
            }
        }
    }
    gaps
}

#[test]
fn whatever_is_in_any_gap_can_be_taken_out_and_each_edit_takes_one_undo() {
    let dot = |column| Dot { column, row: 0 };
    let (flatten, unpin) = (Edit::Set(Setting::Flat), Edit::Pin(false));

    // Her other mirrors have to stay, even a flat one that's out of place.
    let mut rest = sketch::parse("o o!o").unwrap();
    let stray = Mirror { gap: Gap::SouthOf(dot(2)), setting: Setting::Flat, is_pinned: false };
    rest.mirrors.push(stray);
    let mut expected = rest.clone();
    expected.dots.push(dot(3));

    // These have a dot on both sides, on one, on the other, and on neither.
    for gap in [FIRST_GAP, Gap::SouthOf(dot(0)), Gap::EastOf(dot(-1)), Gap::SouthOf(dot(9))] {
        for listed in lists(&every_mirror(&gap), 2) {
            for earlier in lists(&every_edit_by_hand(), 2) {
                for removal in [[flatten, unpin], [unpin, flatten]] {
                    let mut design = rest.clone();
                    design.mirrors.extend(listed.clone());
                    let mut editor = Editor::new(design.clone());
                    editor.add_dot(dot(3));

                    let (edits, mut past) = ([&earlier[..], &removal].concat(), vec![design]);
                    for &edit in &edits {
                        past.push(editor.design().clone());
                        apply(&mut editor, &gap, edit);
                    }
                    assert_eq!(*editor.design(), expected, "{edits:?} on {listed:?}");
                    while let Some(before) = past.pop() {
                        assert!(editor.undo());
                        assert_eq!(*editor.design(), before);
                    }
                    assert!(!editor.undo());
                }
            }
        }
    }
}
