// How times and stars are written.

pub fn stopwatch(time: Duration) -> Text {
  // This rounds up, so that a time that's over par never looks like par.
  tenths = time.ms().ceil_div(100)
  "{tenths / 600}:{(tenths / 10 % 60).zero_pad(2)}.{tenths % 10}"
}

pub fn star_row(stars: Size) -> Text { "★".repeat(stars) + "☆".repeat(3 - stars) }

test stopwatch {
  0s      => "0:00.0"
  20040ms => "0:20.1"
  59960ms => "1:00.0"
  61s     => "1:01.0"
  2h      => "120:00.0"
}
