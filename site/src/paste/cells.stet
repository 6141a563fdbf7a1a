// Reads amounts, dates and addresses as spreadsheets and banks write them.
import email { Email }
import time { Date }
import ../rules/amounts { Money }
import ../rules/letterhead { Currency }
import ../rules/spacing { tidy }
import ../rules/spelling { tokens }

// Each sign or code, with the currencies that it fits. "ca$" has to come before "a$", and that
// before "$".
const currency_marks: List<(Text, List<Currency>)> = [
  ("usd", [:usd]), ("eur", [:eur]), ("gbp", [:gbp]), ("cad", [:cad]), ("aud", [:aud]),
  ("nzd", [:nzd]), ("chf", [:chf]), ("inr", [:inr]), ("zar", [:zar]),
  ("us$", [:usd]), ("ca$", [:cad]), ("nz$", [:nzd]), ("a$", [:aud]),
  ("$", [:usd, :cad, :aud, :nzd]),
  ("€", [:eur]), ("£", [:gbp]), ("₹", [:inr]),
]

const apostrophes: List<Text> = ["'", "’"]

// Reads 1,234.50, 1.234,50 or $1234.5. A minus sign or parentheses make it negative.
pub fn read_money(cell: Str) -> Money? {
  var text = tidy(cell).lower_ascii()
  for (mark, _) in currency_marks { text = text.replace(mark, "") }
  for mark in apostrophes { text = text.replace(mark, " ") }

  plain = text.trim()
  negated = plain.strip_prefix("(")?.strip_suffix(")") else plain.strip_prefix("-")
  if negated is some(digits) {
    Money.units(-(try read_unsigned(digits.trim())).units)
  } else {
    read_unsigned(plain)
  }
}

// Whether each sign or code that read_money would pass over fits this currency.
pub fn may_be_in(currency: Currency, cell: Str) -> Bool {
  var text = cell.lower_ascii()
  for (mark, currencies) in currency_marks {
    if text.contains(mark) and not currencies.has(currency) { return false }
    text = text.replace(mark, "")
  }

  true
}

fn read_unsigned(text: Str) -> Money? {
  mark = text.bytes.find_last_where(it => it is '.' | ',') else text.size
  if text.size - mark is 2..=3 {
    whole = try ungrouped(text[..mark], if text[mark] == '.' { "," } else { "." })
    return Money.read("{whole}.{text[mark + 1..]}")
  }

  // With no cents, a point can't group thousands, since 1.250 might be one and a quarter.
  Money.read(try ungrouped(text, ","))
}

// Drops the marks between thousands, or returns none if they're misplaced.
fn ungrouped(text: Str, mark: Str) -> Text? {
  spaced = text.replace(mark, " ")
  groups = spaced.split(' ').list()
  if groups.any(it => it.parse_digits(10) is none) { return none }
  if groups.size > 1 and (groups[0].size > 3 or groups[groups.size - 1].size != 3) { return none }
  groups.join("")
}

pub table DateOrder | label: Str {
  month_first       | "Month first"
  day_first         | "Day first"
}

const months: List<Text> = [
  "january", "february", "march", "april", "may", "june", "july", "august", "september", "october",
  "november", "december",
]

fn month_named(word: Str) -> Int? {
  if word.size < 3 { return none }
  months.find_where(it => it.starts_with(word)).map(index => index + 1)
}

// Reads 2027-03-05, 5 Mar 27, March 5th, 2027 or 5/3/2027. A time of day after it is ignored.
pub fn read_date(cell: Str, order: DateOrder) -> Date? {
  parts = tokens(without_time(cell)).filter(it => it is not "st" | "nd" | "rd" | "th" | "t")
  [first, second, third] = parts else return none
  (year, month, day) = if first.size == 4 and first[0].is_digit() {
    (first, second, third)
  } else if month_named(first) is not none
      or (month_named(second) is none and order == :month_first) {
    (third, first, second)
  } else {
    (third, second, first)
  }

  written = try year.to_int()
  full_year = if written < 100 { 2000 + written } else { written }
  if full_year is not 1900..=2199 { return none }
  Date.of(full_year, month_named(month) else try month.to_int(), try day.to_int())
}

fn without_time(cell: Str) -> Str {
  (before, minutes) = cell.cut(':')
  if minutes is none { cell } else { before.trim_end_chars(ascii_set("0123456789")) }
}

// Picks the order in which more of the dates make sense, or else the reader's usual one.
pub fn guess_order(dates: [Text], usual: DateOrder) -> DateOrder {
  other: DateOrder = if usual == :day_first { :month_first } else { :day_first }
  gain = dates.count(it => read_date(it, other) is not none)
    - dates.count(it => read_date(it, usual) is not none)
  if gain > 0 { other } else { usual }
}

// The first address in a cell, which may also hold a name or other addresses, or else "".
pub fn read_email(cell: Str) -> Text {
  cell.split_in(ascii_set(" ,;<>")).first_where(it => Email.read(it) is not none) else ""
}
