//! The design that's being edited, and its history. The library keeps no state of its own.

use std::collections::BTreeMap;
use stet_kolam::{stet, Design, Dot, Flip, Gap, Kolam, Mirror, Problem, Setting};

pub struct Editor {
    design: Design,
    past: Vec<Design>,
}

impl Editor {
    pub fn new(design: Design) -> Self {
        Editor { design, past: vec![] }
    }

    pub fn design(&self) -> &Design {
        &self.design
    }

    pub fn add_dot(&mut self, dot: Dot) {
        self.remember();
        self.design.dots.push(dot);
    }

    pub fn set_mirror(&mut self, gap: &Gap, setting: Setting) {
        self.edit_by_hand(gap, setting, |mirror, setting| mirror.setting = setting);
    }

    pub fn set_pin(&mut self, gap: &Gap, is_pinned: bool) {
        self.edit_by_hand(gap, is_pinned, |mirror, is_pinned| mirror.is_pinned = is_pinned);
    }

    /// Asks the library for one line, and makes all of its flips as a single edit.
    pub fn join(&mut self) -> Result<Kolam, stet::Error<Problem>> {
        self.join_at(&[])
    }

    /// The same, but the mirrors in these gaps are flipped first.
    pub fn join_at(&mut self, named: &[Gap]) -> Result<Kolam, stet::Error<Problem>> {
        let kolam = stet_kolam::join_at(&self.design, named)?;
        if !kolam.flips.is_empty() {
            self.make_flips(&kolam.flips);
        }
        Ok(kolam)
    }

    /// Returns false if there's nothing to undo.
    pub fn undo(&mut self) -> bool {
        self.past.pop().map(|design| self.design = design).is_some()
    }

    fn remember(&mut self) {
        self.past.push(self.design.clone());
    }

    /// Changes one gap, and empties it if that leaves only flat, unpinned mirrors. Between two dots
    /// they make no difference, and anywhere else the library would refuse them.
    fn edit_by_hand<T: Copy>(&mut self, gap: &Gap, value: T, set: fn(&mut Mirror, T)) {
        self.change([(gap, value)].into(), set);
        let mut listed = self.design.mirrors.iter().filter(|mirror| mirror.gap == *gap);
        if listed.all(|mirror| mirror.setting == Setting::Flat && !mirror.is_pinned) {
            self.design.mirrors.retain(|mirror| mirror.gap != *gap);
        }
    }

    /// A flip always leaves its mirror standing, so there's never a gap to empty.
    fn make_flips(&mut self, flips: &[Flip]) {
        let settings = flips.iter().map(|flip| (&flip.gap, flip.to)).collect();
        self.change(settings, |mirror, setting| mirror.setting = setting);
    }

    /// Gives the mirrors in these gaps their new values, as one edit and in one pass.
    fn change<T: Copy>(&mut self, values: BTreeMap<&Gap, T>, set: fn(&mut Mirror, T)) {
        self.remember();

        // A design may list a gap more than once, and changing only one would make a conflict.
        let mut unlisted = values.clone();
        for mirror in &mut self.design.mirrors {
            if let Some(&value) = values.get(&mirror.gap) {
                set(mirror, value);
                unlisted.remove(&mirror.gap);
            }
        }

        // A gap that it doesn't list has a flat mirror that isn't pinned.
        for (gap, value) in unlisted {
            let mut mirror = Mirror { gap: gap.clone(), setting: Setting::Flat, is_pinned: false };
            set(&mut mirror, value);
            self.design.mirrors.push(mirror);
        }
    }
}
