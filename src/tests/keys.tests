// What a terminal sends for the keys that have no character of their own.
pub const up = "\x1b[A"
pub const down = "\x1b[B"
pub const home = "\x1b[H"
pub const end = "\x1b[F"
pub const escape = "\x1b"
pub const backspace = "\x7f"
pub const clear = "\x15"      // Ctrl-U
pub const interrupt = "\x03"  // Ctrl-C

// Opens the first fragment in the list.
pub const open_first = "f{home}\r"
