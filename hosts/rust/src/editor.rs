//! The design that's being edited, and its history. The library keeps no state of its own.

use stet_kolam::{stet, Design, Dot, Gap, Kolam, Mirror, Problem, Setting};

pub struct Editor {
    design: Design,
    past: Vec<Design>,
}

impl Editor {
    pub fn new(design: Design) -> Self {
        Editor { design, past: vec![] }
    }

    pub fn design(&self) -> &Design {
        &self.design
    }

    pub fn add_dot(&mut self, dot: Dot) {
        self.remember();
        self.design.dots.push(dot);
    }

    pub fn set_mirror(&mut self, gap: &Gap, setting: Setting) {
        self.remember();
        self.change(gap, |mirror| mirror.setting = setting);
    }

    pub fn set_pin(&mut self, gap: &Gap, is_pinned: bool) {
        self.remember();
        self.change(gap, |mirror| mirror.is_pinned = is_pinned);
    }

    /// Asks the library for one line, and makes all of its flips as a single edit.
    pub fn join(&mut self) -> Result<Kolam, stet::Error<Problem>> {
        let kolam = stet_kolam::join(&self.design)?;
        if !kolam.flips.is_empty() {
            self.remember();
        }
        for flip in &kolam.flips {
            self.change(&flip.gap, |mirror| mirror.setting = flip.to);
        }
        Ok(kolam)
    }

    /// Returns false if there's nothing to undo.
    pub fn undo(&mut self) -> bool {
        self.past.pop().map(|design| self.design = design).is_some()
    }

    fn remember(&mut self) {
        self.past.push(self.design.clone());
    }

    /// A design may list a gap more than once, and changing only one would put them in conflict. A
    /// gap that it doesn't list has a flat mirror, which this adds to the list.
    fn change(&mut self, gap: &Gap, edit: impl Fn(&mut Mirror)) {
        let mirrors = &mut self.design.mirrors;
        if !mirrors.iter().any(|mirror| mirror.gap == *gap) {
            mirrors.push(Mirror { gap: gap.clone(), setting: Setting::Flat, is_pinned: false });
        }
        mirrors.iter_mut().filter(|mirror| mirror.gap == *gap).for_each(edit);
    }
}
