// What the program exits with. The claims in main.stet spell out their numbers, so that they don't
// share a mistake here.
pub const success: u8 = 0

// The command ran, and its answer is no.
pub const value_rejected: u8 = 1
pub const labels_differ: u8 = 1
pub const nothing_rerouted: u8 = 1

// The arguments or a file can't be used.
pub const refused: u8 = 2

// The table file was replaced, but a power cut may undo that.
pub const unsynced: u8 = 3

pub const output_lost: u8 = 101
