// What a terminal sends for each key, for the tests that type.
pub const up = "\x1b[A"
pub const down = "\x1b[B"
pub const right = "\x1b[C"
pub const left = "\x1b[D"
pub const end = "\x1b[F"
pub const shift_tab = "\x1b[Z"
pub const delete = "\x1b[3~"
pub const backspace = "\x7f"
pub const escape = "\x1b"
pub const ctrl_c = "\x03"

// Ctrl-U empties an edit box.
pub const clear = "\x15"

// Asks to remove the cursor's building or lot, and chooses Remove.
pub const remove = "x{right}\r"

// Keys that change a plan, from any screen.
pub table Edit    | keys: Str {
  remove_building | "b{remove}"
  remove_lot      | "l{remove}"
  add_lot         | "laNew\r"
  change_use      | "b{right}\r{left}"
  add_spaces      | "l{right}+{left}"
  forbid_lot      | "w{right} {left}"
  raise_rate      | "p{right}+{left}"
  add_homes       | "h{right}{right}+{left}{left}"
  switch_lot      | "h "
  shrink_room     | "g{right}-{left}"
  grow_garage     | "g{right}{right}+{left}{left}"
  add_alone       | "g "
  add_proposal    | "ga"
  next_row        | down
  undo            | "u"
  redo            | "U"
}

pub type Edits = List<Edit> where it.size <= 6
