// Judges a bank statement. Each line is read by itself, and then looked for in the books. Only one
// that isn't there can be refused as a debit, or after that for its currency.
import ../rules/ledger { Ledger }
import ../rules/letterhead { Currency }
import ../rules/receipt { Payment }
import ./cells { may_be_in }
import ./outcome { Outcome, already_in_books, is_allowed, may_add, not_in }
import ./reading { Reading, as_amount, require_one_line }
import ./repeats { BankLine, Likeness, find_repeats }
import ./sheet { Row }

// What a line says by itself.
type Line = unreadable(why: Text) | no_money_in | sum(BankLine)

pub fn judge_statement(reading: Reading, ledger: Ledger, currency: Currency) -> List<Outcome> {
  claim result.size == reading.sheet.rows.size
  claim every at, row in reading.sheet.rows {
    is_allowed(reading, row, :receipts, result[at]) and may_add(reading, row, currency, result[at])
  }

  lines = reading.sheet.rows.map(row => read_line(reading, row) catch e { Line.unreadable(e.why) })
  repeats = find_repeats(lines.map(it => it.bank_line()), ledger)
  var all = List<Outcome>()
  for at, row in reading.sheet.rows {
    outcome: Outcome = match lines[at] {
      :unreadable(why) => :problem(why)
      :no_money_in => :skipped("No money came in")
      :sum(line) => if repeats[at] is some(likeness) {
        repeated(likeness)
      } else if line.debit_mark is some(mark) {
        :problem("“{mark}” marks this as money going out")
      } else if not may_be_in(currency, reading.cell(row, :received)) {
        not_in(currency)
      } else {
        :receipt(line.payment)
      }
    }

    prove is_allowed(reading, row, :receipts, outcome) and may_add(reading, row, currency, outcome)
    all.push(outcome)
  }

  all
}

fn read_line(reading: Reading, row: Row) -> Line {
  require_one_line(row)
  date = reading.date(row, :date)
  if has_blank_amount(reading, row) { return :no_money_in }
  received = reading.money(row, :received)
  if received <= 0 { return :no_money_in }

  payment = Payment {
    date,
    payer: reading.cell(row, :payer),
    reference: reading.cell(row, :reference),
    amount: as_amount(received),
    cells: row.plain_cells(),
  }

  :sum(BankLine { payment, debit_mark: reading.sheet.debit_mark(row) })
}

// A bank leaves its "Paid in" cell empty on a line for money that went out.
fn has_blank_amount(reading: Reading, row: Row) -> Bool {
  reading.sheet.header?.size == row.cells.size
    and reading.columns.has(:received)
    and reading.cell(row, :received).is_empty()
}

fn Line.bank_line(self) -> BankLine? {
  if self is :sum(line) { line } else { none }
}

fn repeated(likeness: Likeness) -> Outcome {
  match likeness {
    :same_line | :same_details => already_in_books()
    :read_otherwise => :problem("In the books with another date or amount")
    :doubtful =>
      :problem("May be a receipt that's in the books. If it isn't, delete that one and paste both")
  }
}
