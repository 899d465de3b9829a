// Lengths are exact decimals, so that adding up cuts never rounds.

pub type Mm = Decimal(3)
pub type Length = Mm where it >= 0
pub type PositiveLength = Mm where it > 0

pub fn show(length: Mm) -> Text { "{length.text().without_trailing_zeros()} mm" }

expect show(200) == "200 mm"
expect show(3.175) == "3.175 mm"
expect show(0.5) == "0.5 mm"
