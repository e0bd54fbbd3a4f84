// The list's last row, which shows one wild night and takes a typed number.
import ./wild { WildNumber }

pub type Digit = Int where 0 <= it <= 9

pub type WildRow {
  pub readonly number: WildNumber,
  is_typing: Bool = false,  // The next digit goes on the end of the number.
}

pub fn WildRow.new(number: WildNumber) -> WildRow { WildRow { number } }

pub fn WildRow.set_number(edit self, number: WildNumber) { @number = number }

// Returns the number that the row should then show, or none for a leading 0.
pub fn WildRow.type_digit(edit self, digit: Digit) -> WildNumber? {
  typed = if @is_typing and @number < 100 { @number * 10 + digit } else { Int(digit) }
  @is_typing = typed > 0
  if typed > 0 { typed } else { none }
}

// The next digit will start a new number.
pub fn WildRow.end_number(edit self) { @is_typing = false }
