// Amounts of money, which are exact.

pub type Money = Decimal(2)

pub type TipAmount = Money where 0.01 <= it <= 9_999.99, "Enter an amount from 0.01 to 9999.99."

// Each of these is divided into hundredths, as Money is.
pub table Currency | code: Str | label: Str {
  eur              | "EUR"     | "Euro"
  gbp              | "GBP"     | "Pound sterling"
  usd              | "USD"     | "US dollar"
  aud              | "AUD"     | "Australian dollar"
  cad              | "CAD"     | "Canadian dollar"
  nzd              | "NZD"     | "New Zealand dollar"
  chf              | "CHF"     | "Swiss franc"
  pln              | "PLN"     | "Polish złoty"
  aed              | "AED"     | "UAE dirham"
  inr              | "INR"     | "Indian rupee"
  mxn              | "MXN"     | "Mexican peso"
  zar              | "ZAR"     | "South African rand"
}
