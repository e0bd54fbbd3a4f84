// The bytes that a terminal sends for each key. Tests spell a key only by these names, unless it's
// a plain character.
import ./flight { Steer }

pub const esc = "\x1b"
pub const enter = "\r"
pub const ctrl_c = "\x03"
pub const ctrl_z = "\x1a"

// These two have a q in them, and aren't that key.
pub const f2 = "\x1bOQ"
pub const paste = "\x1b[200~quick\x1b[201~"

// This is F1, F5, and the three ways in which terminals send Home.
pub const unused_keys: List<Text> = ["\x1bOP", "\x1b[15~", "\x1b[H", "\x1bOH", "\x1b[1~"]

// An arrow is Esc, then [ or O, depending on the terminal's mode, and then a capital.
pub fn arrow(steer: Steer, is_keypad: Bool = false) -> Text {
  capital = match steer {
    :up => "A"
    :down => "B"
    :right => "C"
    :left => "D"
  }

  "{esc}{if is_keypad { "O" } else { "[" }}{capital}"
}

// The letter that steers as an arrow does.
pub table letter(steer: Steer) -> Str {
  :left  => "h"
  :down  => "j"
  :up    => "k"
  :right => "l"
}

// Every key of the game but q, with one of the digits, and two keys that mean nothing.
pub const all_keys: List<Text> = [
  "h",
  "j",
  "k",
  "l",
  arrow(:up),
  arrow(:down),
  arrow(:right),
  arrow(:left),
  " ",
  enter,
  esc,
  "r",
  "w",
  "t",
  "7",
  "x",
  "y",
  "\t",
]
