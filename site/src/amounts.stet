// How money is written.
import locale
import ../../share/money { Currency, Money }

pub fn written(amount: Money, currency: Currency) -> Text { locale.money(amount, currency.code) }

// As in "€5.00 to hand in", for an amount that's to be received, or handed in if it's below zero.
pub fn to_change_hands(amount: Money, currency: Currency) -> Text {
  if amount == 0.00 { return "Nothing" }
  "{written(amount.abs(), currency)} to {if amount > 0.00 { "receive" } else { "hand in" }}"
}

// As in "€5.00 handed in".
pub fn changed_hands(amount: Money, currency: Currency) -> Text {
  if amount == 0.00 { return "Nothing" }
  "{written(amount.abs(), currency)} {if amount > 0.00 { "received" } else { "handed in" }}"
}
