//! Has the command exit with 1 at a limit on its files or memory, where a signal would kill it.

use std::{
    alloc::{GlobalAlloc, Layout, System},
    ffi::c_int,
};

const SIGXFSZ: c_int = 25;
const SIG_IGN: usize = 1;

extern "C" {
    fn signal(number: c_int, action: usize) -> usize;
    fn _exit(code: c_int) -> !;
}

/// Makes a write past her limit on a file's size return an error, so that a save can clean up.
pub fn ignore_file_size_signal() {
    // SAFETY: No handler is installed, so no code runs when the signal comes.
    unsafe { signal(SIGXFSZ, SIG_IGN) };
}

/// The system's allocator, except that it exits when there's no memory, where Rust would abort.
struct ExitWhenFull;

#[global_allocator]
static ALLOCATOR: ExitWhenFull = ExitWhenFull;

// SAFETY: Each call goes to the system's allocator unchanged, and none unwinds.
unsafe impl GlobalAlloc for ExitWhenFull {
    unsafe fn alloc(&self, layout: Layout) -> *mut u8 {
        or_exit(System.alloc(layout))
    }

    unsafe fn realloc(&self, block: *mut u8, layout: Layout, size: usize) -> *mut u8 {
        or_exit(System.realloc(block, layout, size))
    }

    unsafe fn dealloc(&self, block: *mut u8, layout: Layout) {
        System.dealloc(block, layout)
    }
}

fn or_exit(block: *mut u8) -> *mut u8 {
    if block.is_null() {
        crate::complain("out of memory");

        // SAFETY: It can be called at any time. `process::exit` runs code that could allocate.
        unsafe { _exit(1) }
    }
    block
}
