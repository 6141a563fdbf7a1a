import locale
import ./amounts { Money }

// Each of these has a hundred cents. The choice changes the symbol, and converts nothing.
pub table Currency | code: Str {
  usd              | "USD"
  eur              | "EUR"
  gbp              | "GBP"
  cad              | "CAD"
  aud              | "AUD"
  nzd              | "NZD"
  chf              | "CHF"
  inr              | "INR"
  zar              | "ZAR"
}

pub fn Currency.show(self, amount: Money) -> Text { locale.money(amount, @code) }

// Who the letters are from.
pub data Letterhead {
  business: Text = "",
  sender: Text = "",
  how_to_pay: Text = "",
  currency: Currency = :usd,
}
