// How money is written.
import locale
import ../../share/money { Currency, Money }

pub fn written(amount: Money, currency: Currency) -> Text { locale.money(amount, currency.code) }
