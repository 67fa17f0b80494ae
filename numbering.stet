// Says what a full national number looks like.

// The lengths that a country's national numbers may have, counted in digits and without any trunk
// prefix or country code.
pub data Plan { shortest: Int, longest: Int } where 1 <= shortest <= longest

// Why what was dialed isn't a full national number.
pub type Flaw = not_digits | too_short | too_long

// Returns none if what was dialed is a full national number.
pub fn Plan.find_flaw(self, dialed: Str) -> Flaw? {
  claim (result is none) == @is_national(dialed)
  claim (result == :not_digits) == not is_all_digits(dialed)
  claim if result == :too_short { dialed.size < @shortest }
  claim if result == :too_long { dialed.size > @longest }

  if not dialed.bytes.all(byte => byte.is_digit()) { return :not_digits }
  if dialed.size < @shortest { return :too_short }
  if dialed.size > @longest { return :too_long }
  none
}

pub spec fn Plan.is_national(self, dialed: Str) -> Bool {
  is_all_digits(dialed) and @shortest <= dialed.size <= @longest
}

pub spec fn is_all_digits(dialed: Str) -> Bool {
  every byte in dialed.bytes { '0' <= byte <= '9' }
}
