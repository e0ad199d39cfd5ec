// When the browser loses and restores its graphics, each canvas comes back blank, in its own time.

// Whether that has happened to any canvas since the picture was last drawn.
pub var is_any_wiped = false

pub fn note_wipe() { @is_any_wiped = true }

pub fn collect() -> Bool { replace(edit @is_any_wiped, false) }
