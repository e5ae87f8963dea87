// Lengths as a builder writes them. They're kept as whole millionths of an inch, so that a rule
// such as "six layers of 1/8 make 3/4" is exact.

pub const per_inch = 1_000_000

// A million inches either way is more than any boat, and keeps every product in range.
pub type Distance = Int where -1_000_000_000_000 <= it <= 1_000_000_000_000
pub type Length = Int where 1 <= it <= 1_000_000_000_000

type Digits = Int where 0 <= it <= 1_000_000_000

// Reads 12, 0.75, .75, 3/4 or 1-1/4, with or without a minus sign. What's below a millionth is
// dropped.
pub fn parse(text: Str) -> Distance? {
  if text.strip_prefix("-") is some(rest) { return -(try parse_unsigned(rest)) }
  parse_unsigned(text)
}

fn parse_unsigned(text: Str) -> Distance? {
  if text.cut('/') is (before, some(below)) {
    (whole, above) = match before.cut('-') {
      (first, some(second)) => (try whole_number(first), try whole_number(second))
      _ => (0, try whole_number(before))
    }

    denominator = try whole_number(below)
    if denominator == 0 { return none }
    return Distance.of(whole * per_inch + above * per_inch / denominator)
  }

  (whole, some(decimals)) = text.cut('.') else return Distance.of(try whole_number(text) * per_inch)
  if decimals.is_empty() or not decimals.bytes.all(byte => byte.is_digit()) { return none }
  units = if whole.is_empty() { 0 } else { try whole_number(whole) }
  Distance.of(units * per_inch + try whole_number(decimals.first_bytes(6).pad_end(6, '0')))
}

fn whole_number(text: Str) -> Digits? { Digits.of(try text.parse_digits(10)) }

pub fn to_float(distance: Distance) -> F64 { F64(distance) / F64(per_inch) }

// Rounds down. Whatever is too large for a `Distance` becomes the largest one, which still compares
// rightly with any length that can be entered.
pub fn at_most(float_inches: F64) -> Distance {
  (float_inches * F64(per_inch)).floor().to_int_clamped(-1_000_000_000_000, 1_000_000_000_000)
}

// A distance that's worked out is rounded this way, so that its error neither breaks a tie nor puts
// it past a limit that it's exactly at.
pub fn nearest(float_inches: F64) -> Distance { at_most(float_inches + 0.5 / F64(per_inch)) }

// Shows a length that the builder entered, or a share of one.
pub fn show(distance: Distance) -> Text { to_float(distance).without_exponent() }
