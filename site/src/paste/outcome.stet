// What can become of a pasted line, and the rules that every line's outcome has to keep.
import ../rules/invoice { InvoiceId, invoice_id }
import ../rules/ledger { PastedCreditNote, PastedInvoice }
import ../rules/letterhead { Currency }
import ../rules/receipt { Payment }
import ./cells { may_be_in, read_money }
import ./reading { Reading }
import ./sheet { Kind, Row }
import ./status { Status, is_status_word, read_status }

// A line that's skipped needs no attention, and one that's a problem does.
pub type Outcome =
  | invoice(PastedInvoice)
  | credit_note(PastedCreditNote)
  | receipt(Payment)
  | skipped(Text)
  | problem(Text)

pub fn Outcome.is_new(self) -> Bool { self is :invoice(_) | :credit_note(_) | :receipt(_) }

// The number that a line would take in the books.
pub fn Outcome.number(self) -> InvoiceId? {
  match self {
    :invoice(invoice) => invoice_id(invoice.number)
    :credit_note(note) => invoice_id(note.number)
    :receipt(_) | :skipped(_) | :problem(_) => none
  }
}

pub fn already_in_books() -> Outcome { :skipped("Already in the books") }

pub fn not_in(currency: Currency) -> Outcome {
  :problem("The amount isn't in {currency.code}. Check the currency in Settings")
}

// What may become of one line.
pub spec fn is_allowed(reading: Reading, row: Row, kind: Kind, outcome: Outcome) -> Bool {
  opaque

  // A status is never passed over for being in the Email column.
  has_stray_status = kind == :invoices
    and is_status_word(reading.cell(row, :email))
    and reading.columns.get(:email) != reading.columns.get(:status)

  // A line only becomes a debt if its status says that it's to be paid, or else as a disputed one.
  // Only a negative sum makes a credit note, and only a positive one makes a debt.
  match outcome {
    :invoice(invoice) => not has_stray_status
      and read_status(reading.cell(row, :status))
        == (if invoice.dispute is none { Status.to_be_paid } else { Status.disputed })
      and read_money(reading.cell(row, :owed))?.units == invoice.amount.units
    :credit_note(note) => not has_stray_status
      and read_status(reading.cell(row, :status)) == :to_be_paid
      and read_money(reading.cell(row, :owed))?.units == -note.amount.units
    :receipt(_) | :skipped(_) => not has_stray_status
    :problem(_) => true
  }
}

// No sum is added if it's marked as another currency, or as money going out.
pub spec fn may_add(reading: Reading, row: Row, currency: Currency, outcome: Outcome) -> Bool {
  opaque
  match outcome {
    :invoice(_) | :credit_note(_) => may_be_in(currency, reading.cell(row, :owed))
    :receipt(_) =>
      may_be_in(currency, reading.cell(row, :received)) and reading.sheet.debit_mark(row) is none
    :skipped(_) | :problem(_) => true
  }
}
