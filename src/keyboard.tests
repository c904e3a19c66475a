// What a terminal sends for each key, for the tests that type.
pub const up = "\x1b[A"
pub const down = "\x1b[B"
pub const right = "\x1b[C"
pub const left = "\x1b[D"
pub const page_up = "\x1b[5~"
pub const page_down = "\x1b[6~"
pub const home = "\x1b[H"
pub const end = "\x1b[F"
pub const shift_tab = "\x1b[Z"
pub const delete = "\x1b[3~"
pub const backspace = "\x7f"
pub const escape = "\x1b"
pub const ctrl_c = "\x03"

// Ctrl-U empties an edit box.
pub const clear = "\x15"

// Asks to remove the cursor's building or lot, and chooses Remove.
pub const remove = "x{right}\r"

// Keys that change a plan, from any screen.
pub table Edit    | keys: Str {
  remove_building | "b{remove}"
  remove_lot      | "l{remove}"
  add_lot         | "laNew\r"
  change_use      | "b{right}\r{left}"
  add_spaces      | "l{right}+{left}"
  forbid_lot      | "w{right} {left}"
  raise_rate      | "p{right}+{left}"
  add_homes       | "h{right}{right}+{left}{left}"
  switch_lot      | "h "
  shrink_room     | "g{right}-{left}"
  grow_garage     | "g{right}{right}+{left}{left}"
  add_alone       | "g "
  add_proposal    | "ga"
  next_row        | down
  undo            | "u"
  redo            | "U"
}

pub type Edits = List<Edit> where it.size <= 6

// The keys that lead to a removal come often, and the rest are any that a terminal has.
pub type Press =
  | buildings
  | lots
  | remove
  | remove_and_right
  | enter
  | down
  | left
  | escape
  | other(u8)

pub type Presses = List<Press> where it.size <= 30

pub fn Press.keys(self) -> List<Text> {
  match self {
    :buildings => ["b"]
    :lots => ["l"]
    :remove => ["x"]
    :remove_and_right => ["x", right]
    :enter => ["\r"]
    :down => [down]
    :left => [left]
    :escape => [escape]
    :other(code) if code < 95 => ["{Char(code + 32)}"]
    :other(code) => [["\t", backspace, up, end, delete, right][code % 6]]
  }
}
