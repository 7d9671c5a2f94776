part of strikes

proof fn time_text_is_exact(time: Time, places: Places) {
  require time % tick_of(places) == 0
  claim time_in(time_text(time, places, :unix_seconds)) == (time, places)
  claim every byte in time_text(time, places, :unix_seconds) { byte == '.' or '0' <= byte <= '9' }

  number_reads_back(time / second, 0)
  leading_one(time % second / tick_of(places), places)
}

proof fn decimals_are_exact(a: Time, b: Time, places: Places) {
  require a % tick_of(places) == 0, b % tick_of(places) == 0
  claim decimals_text(a, places).size == decimals_text(b, places).size
  claim if decimals_text(a, places) == decimals_text(b, places) { a % second == b % second }

  leading_one(a % second / tick_of(places), places)
  leading_one(b % second / tick_of(places), places)
}

// A number that has a 1 put above it is printed as that 1, and then with all of its leading zeros.
proof fn leading_one(number: Int, width: Int) {
  require 0 <= width, 0 <= number < 10.power(width)
  decreases width

  spec text = signed_decimal(10.power(width) + number)
  claim text.size == width + 1 and value_of_digits(text[1..], 10) == number
  claim every byte in text { '0' <= byte <= '9' }

  if width > 0 { leading_one(number / 10, width - 1) }
}

pub proof fn lines_join(strikes: [Strike], at: Int, end: Int, places: Places, style: TimeStyle) {
  require 0 <= at <= end <= strikes.size
  claim lines_of(strikes[..end], places, style)
    == lines_of(strikes[..at], places, style) + lines_of(strikes[at..end], places, style)
}

pub proof fn more_places(strikes: [Strike], places: Places, more: Places) {
  require are_whole_ticks(strikes, places), places <= more
  claim are_whole_ticks(strikes, more)
}
