// The game's colors. It paints its own background, so it looks the same on a light terminal.
import extra/tui { Color, Frame, Style }
import ./gargoyle { Gargoyle }

pub data Rgb { red: u8, green: u8, blue: u8 }

pub fn rgb(hex: u32) -> Rgb {
  Rgb { red: u8.wrap(hex >> 16), green: u8.wrap(hex >> 8), blue: u8.wrap(hex) }
}

pub fn Rgb.color(self) -> Color { :rgb(@red, @green, @blue) }

// The color that's `amount` of the way to `other`, from 0 to 1.
pub fn Rgb.mix(self, other: Rgb, amount: F64) -> Rgb {
  Rgb {
    red: mix_channel(@red, other.red, amount),
    green: mix_channel(@green, other.green, amount),
    blue: mix_channel(@blue, other.blue, amount),
  }
}

fn mix_channel(from: u8, to: u8, amount: F64) -> u8 {
  u8((F64(from) + (F64(to) - F64(from)) * amount).round().to_int_clamped(0, 255))
}

pub const panel = rgb(0x12121c)
pub const bright = rgb(0xeeeae0)
pub const plain = rgb(0xb4b0c0)
pub const faint = rgb(0x625e78)
pub const alarm = rgb(0xff5f5f)
pub const gold = rgb(0xffd75f)

// A gargoyle and its ledge share a color.
pub table color_of(gargoyle: Gargoyle) -> Rgb {
  :pip   => rgb(0xffe066)
  :wisp  => rgb(0x8ff0f0)
  :fenn  => rgb(0xff9ecb)
  :moss  => rgb(0x8fdc6a)
  :clink => rgb(0xffa94d)
  :husk  => rgb(0xc5a3ff)
  :drum  => rgb(0x62aeff)
  :ogg   => rgb(0xe4dccb)
  :brute => rgb(0xff6b5e)
}

// Text on the panel's background.
pub fn ink(color: Rgb, bold: Bool = false) -> Style {
  Style { color: color.color(), background: panel.color(), bold }
}

// Dark text on a patch of color. It's reversed so that it still stands out with colors off.
pub fn badge(color: Rgb) -> Style { Style { ..ink(color, bold: true), reverse: true } }

pub fn blank_panel(columns: Int, rows: Int) -> Frame {
  var frame = Frame.new((columns, rows))
  for row in 0..rows { frame.put(0, row, " ".repeat(columns), ink(plain)) }
  frame
}
