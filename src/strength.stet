// Rounds a strength to its four leading bits, so each doubling has eight levels. That's about how
// the ear hears loudness, and it doesn't depend on the scale of the floor's sensor.

pub type Level = Int where 0 <= it <= 111

pub fn to_level(strength: u16) -> Level {
  dropped = max(u64(strength).bit_width() - 4, 0)
  8 * dropped + (Int(strength) >> dropped)
}

// Returns the middle of the strengths that have this level.
pub fn from_level(level: Level) -> u16 {
  if level < 16 { return u16(level) }
  u16((2 * (8 + level % 8) + 1) << (level / 8 - 2))
}

// A strength moves by at most a sixteenth of itself, so one that's under 16 is exact.
pub proof fn rounding_is_finer_for_soft_taps(strength: u16) {
  claim 16 * (Int(from_level(to_level(strength))) - strength).abs() <= strength
}

pub proof fn louder_is_never_softer(soft: u16, loud: u16) {
  require soft <= loud

  claim from_level(to_level(soft)) <= from_level(to_level(loud))
}

test "some strengths, worked by hand" {
  strengths: List<u16> = [0, 15, 16, 17, 100, 1000, 65535]
  expect strengths.map(strength => from_level(to_level(strength)))
    == [0, 15, 17, 17, 100, 992, 63488]
}

test "a rounded strength doesn't move again" {
  for level in 0..=111 { expect to_level(from_level(level)) == level }
}
