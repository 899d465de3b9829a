// Lengths are exact decimals, so that adding up cuts never rounds.

pub type Mm = Decimal(3)
pub type Length = Mm where it >= 0
pub type PositiveLength = Mm where it > 0

// The least that two lengths can differ by.
pub const hair: Mm = 0.001

// Reads plain digits with an optional point. A length that would need rounding is refused.
pub fn parse(text: Str) -> Length? {
  if not text.bytes.all(byte => byte.is_digit() or byte == '.') { return none }
  Length.of(try Mm.read(text))
}

pub fn show(length: Mm) -> Text { "{length.text().without_trailing_zeros()} mm" }

expect show(200) == "200 mm"
expect show(3.175) == "3.175 mm"
expect show(0.5) == "0.5 mm"
expect parse("3.175") == 3.175
expect ["", ".", "-1", "1e3", "0.0001", "1,200", "99999999999999999"].all(bad => parse(bad) is none)
