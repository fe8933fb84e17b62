//! The design that's being edited, and its history. The library keeps no state of its own.

use std::collections::HashSet;
use stet_kolam::{stet, Design, Dot, Gap, Kolam, Mirror, Problem, Setting};

pub struct Editor {
    design: Design,
    past: Vec<Design>,
}

impl Editor {
    pub fn new(mut design: Design) -> Self {
        // Editing one copy of a mirror that's listed twice would leave the two in conflict.
        let mut seen = HashSet::new();
        design.mirrors.retain(|mirror| seen.insert(mirror.clone()));
        Editor { design, past: vec![] }
    }

    pub fn design(&self) -> &Design {
        &self.design
    }

    pub fn add_dot(&mut self, dot: Dot) {
        self.remember();
        self.design.dots.push(dot);
    }

    pub fn set_mirror(&mut self, gap: &Gap, setting: Setting) {
        self.remember();
        self.mirror_mut(gap).setting = setting;
    }

    pub fn set_pin(&mut self, gap: &Gap, is_pinned: bool) {
        self.remember();
        self.mirror_mut(gap).is_pinned = is_pinned;
    }

    /// Asks the library for one line, and makes all of its flips as a single edit.
    pub fn join(&mut self) -> Result<Kolam, stet::Error<Problem>> {
        let kolam = stet_kolam::join(&self.design)?;
        if !kolam.flips.is_empty() {
            self.remember();
        }
        for flip in &kolam.flips {
            self.mirror_mut(&flip.gap).setting = flip.to;
        }
        Ok(kolam)
    }

    /// Returns false if there's nothing to undo.
    pub fn undo(&mut self) -> bool {
        self.past.pop().map(|design| self.design = design).is_some()
    }

    fn remember(&mut self) {
        self.past.push(self.design.clone());
    }

    /// A gap that the design doesn't list has a flat mirror, which this adds to the list.
    fn mirror_mut(&mut self, gap: &Gap) -> &mut Mirror {
        let mirrors = &mut self.design.mirrors;
        let at = mirrors.iter().position(|mirror| mirror.gap == *gap).unwrap_or_else(|| {
            mirrors.push(Mirror { gap: gap.clone(), setting: Setting::Flat, is_pinned: false });
            mirrors.len() - 1
        });
        &mut mirrors[at]
    }
}
