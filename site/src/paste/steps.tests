// What the tests of pasting share.
import ../rules/ledger { Ledger }
import ../rules/letterhead { Currency }
import ./intake { add_all, judge }
import ./outcome { Outcome }
import ./reading { Reading }
import ./sheet { Kind, read_sheet }

// Reads the lines by the columns that are guessed, with dates day first.
pub fn guessed_reading(kind: Kind, lines: [Text]) -> Reading {
  sheet = read_sheet(lines.join("\n"))
  Reading { sheet, columns: sheet.guess_columns(kind), order: :day_first }
}

// Adds what's new to the books, and gives each line's outcome.
pub fn add_reading(
  edit books: Ledger,
  kind: Kind,
  reading: Reading,
  currency: Currency = :usd,
) -> List<Outcome> {
  outcomes = judge(reading, kind, books, currency)
  add_all(edit books, outcomes)
  outcomes
}

// Adds the lines to the books, and describes what became of each.
pub fn paste(
  edit books: Ledger,
  kind: Kind,
  lines: [Text],
  currency: Currency = :usd,
) -> List<Text> {
  add_reading(edit books, kind, guessed_reading(kind, lines), currency).map(describe)
}

fn describe(outcome: Outcome) -> Text {
  match outcome {
    :invoice(it) => "{it.number}|{it.customer}|{it.due}|{it.amount}|{it.email}"
    :credit_note(it) => "credit: {it.number}|{it.customer}|{it.amount}"
    :receipt(it) => "{it.date}|{it.payer}|{it.reference}|{it.amount}"
    :skipped(why) => "skipped: {why}"
    :problem(why) => "problem: {why}"
  }
}
