type Cents = Int where 1 <= it <= 999_999

// How people write an amount, going by the marks that their country uses.
fn spelled(cents: Int, thousands_mark: Str, decimal_mark: Str, decimals: Int) -> Text {
  whole = (cents / 100).with_commas().replace(",", thousands_mark)
  if decimals == 0 { return whole }
  "{whole}{decimal_mark}{(cents % 100).zero_pad(2).first_bytes(decimals)}"
}

test "however an amount is written, it's never read as another" (drawn: Cents) {
  (thousands_mark, decimal_mark) =
    each(("", "."), ("", ","), (",", "."), (".", ","), (" ", ","), ("'", "."))

  // Most tips are round sums.
  (decimals, unit) = each((2, 1), (1, 10), (0, 100), (2, 100), (0, 1_000), (0, 100_000))
  cents = max(unit, drawn / unit * unit)
  typed = spelled(cents, thousands_mark, decimal_mark, decimals)
  if read_tip(typed) is some(amount) {
    expect amount.units == cents
  } else {
    expect thousands_mark != "" and cents >= 100_000
  }
}
