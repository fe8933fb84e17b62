//! Tests that run the built command, with a file for each subject. The helpers are in run.rs.

#[path = "../common/mod.rs"]
mod common;
mod run;

mod command_line;
mod exit_codes;
mod flips;
mod lessons;
mod reports;
#[cfg(unix)]
mod saving;
