// What a terminal sends for the keys that have no character of their own.
pub const up = "\x1b[A"
pub const down = "\x1b[B"
pub const home = "\x1b[H"
pub const end = "\x1b[F"
pub const escape = "\x1b"
pub const backspace = "\x7f"
pub const clear = "\x15"      // Ctrl-U
pub const interrupt = "\x03"  // Ctrl-C

// Opens the first fragment in the list.
pub const open_first = "f{home}\r"

// With `lip_table`, this splits B1 twice, and leaves B1/3 in hand.
pub const split_twice = "1x3\r60.5\r12\r2\rf{up}\rx\r9.5\r"

// A key that generated tests press while she is identifying.
pub table Step  | keys: Str {
  first_choice  | "1"
  second_choice | "2"
  none_of_these | "0"
  cant_tell     | "?"
  check         | "c"
  ask_again     | "a"
  take_back     | backspace
  move_up       | up
  move_down     | down
  skip          | "s"
  reopen        | "f\r"
}
