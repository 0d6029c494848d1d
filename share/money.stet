// Amounts of money, which are exact.

pub type Money = Decimal(2)

pub type TipAmount = Money where 0.01 <= it <= 9_999.99

// A phone's keypad may have only a comma or only a point, so either will do before the cents.
pub fn read_tip(typed: Str) -> TipAmount? {
  with_point = typed.trim().replace(",", ".")

  // Three digits after the mark are thousands, and Money.read would take 2.500 for 2.50.
  if with_point.cut('.').1 is some(cents) and cents.size > 2 { return none }
  TipAmount.of(try Money.read(with_point))
}

// Each of these is divided into hundredths, as Money is.
pub table Currency | code: Str | label: Str {
  eur              | "EUR"     | "Euro"
  gbp              | "GBP"     | "Pound sterling"
  usd              | "USD"     | "US dollar"
  aud              | "AUD"     | "Australian dollar"
  cad              | "CAD"     | "Canadian dollar"
  nzd              | "NZD"     | "New Zealand dollar"
  chf              | "CHF"     | "Swiss franc"
  pln              | "PLN"     | "Polish złoty"
  aed              | "AED"     | "UAE dirham"
  inr              | "INR"     | "Indian rupee"
  mxn              | "MXN"     | "Mexican peso"
  zar              | "ZAR"     | "South African rand"
}
