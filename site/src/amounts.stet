// How money is written, and which way it goes.
import locale
import ../../share/money { Currency, Money }

pub fn written(amount: Money, currency: Currency) -> Text { locale.money(amount, currency.code) }

// Which way someone's cash goes, with the words for it. `marked` is what a supervisor marks it as.
pub table Direction | verb: Str | past: Str | present: Str | reminder: Str | marked: Str
    | tone: Literal {
  receive | "receive" | "received"  | "Receives" | "Receive" | "paid"      | "success"
  hand_in | "hand in" | "handed in" | "Hands in" | "Hand in" | "handed in" | "primary"
}

// Cash is received if it's above zero. Nothing goes either way for zero, so test for that first.
pub fn direction_of(amount: Money) -> Direction {
  if amount > 0.00 { :receive } else { :hand_in }
}

// As in "€5.00 to hand in".
pub fn to_change_hands(amount: Money, currency: Currency) -> Text {
  if amount == 0.00 { return "Nothing" }
  "{written(amount.abs(), currency)} to {direction_of(amount).verb}"
}

// As in "€5.00 handed in".
pub fn changed_hands(amount: Money, currency: Currency) -> Text {
  if amount == 0.00 { return "Nothing" }
  "{written(amount.abs(), currency)} {direction_of(amount).past}"
}
