//! Reads a design from a picture in text.
//!
//! An `o` is a dot, and goes on every other line and column, starting with the first. Between two
//! dots, `|` and `-` are mirrors, `!` and `=` are the same ones pinned, and `x` is a pinned
//! crossing.

use stet_kolam::{Design, Dot, Gap, Mirror, Setting};

pub fn parse(text: &str) -> Result<Design, String> {
    let mut design = Design { dots: vec![], mirrors: vec![] };
    for (y, line) in text.lines().enumerate() {
        for (x, mark) in line.chars().enumerate().filter(|&(_, mark)| mark != ' ') {
            add_mark(&mut design, x, y, mark).ok_or_else(|| {
                format!("{mark:?} can't go on line {}, at character {}", y + 1, x + 1)
            })?;
        }
    }
    Ok(design)
}

fn add_mark(design: &mut Design, x: usize, y: usize, mark: char) -> Option<()> {
    let dot = Dot { column: (x / 2).try_into().ok()?, row: (y / 2).try_into().ok()? };
    let (gap, upright, level) = match (x % 2, y % 2) {
        (0, 0) if mark == 'o' => {
            design.dots.push(dot);
            return Some(());
        }
        (1, 0) => (Gap::EastOf(dot), Setting::Across, Setting::Along),
        (0, 1) => (Gap::SouthOf(dot), Setting::Along, Setting::Across),
        _ => return None,
    };
    let setting = match mark {
        '|' | '!' => upright,
        '-' | '=' => level,
        'x' => Setting::Flat,
        _ => return None,
    };
    design.mirrors.push(Mirror { gap, setting, is_pinned: matches!(mark, '!' | '=' | 'x') });
    Some(())
}
