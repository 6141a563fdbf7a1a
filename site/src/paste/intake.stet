// Decides what becomes of each pasted line, and adds those that are new. No line is dropped without
// a reason.
import ../rules/invoice { invoice_id }
import ../rules/ledger { Ledger }
import ../rules/letterhead { Currency }
import ./invoice_list { judge_invoice_list }
import ./outcome { Outcome, is_allowed, may_add }
import ./reading { Reading }
import ./sheet { Kind }
import ./statement { judge_statement }

// Gives an outcome for each of the sheet's rows.
pub fn judge(reading: Reading, kind: Kind, ledger: Ledger, currency: Currency) -> List<Outcome> {
  claim result.size == reading.sheet.rows.size
  claim every at, row in reading.sheet.rows { is_allowed(reading, row, kind, result[at]) }
  claim every at, row in reading.sheet.rows { may_add(reading, row, currency, result[at]) }

  // When a line adds an invoice or a credit note, no other with its number is passed over in
  // silence.
  claim every at, row in reading.sheet.rows {
    every other in result {
      if other.number() == invoice_id(reading.cell(row, :number)) { result[at] is not :skipped(_) }
    }
  }

  match kind {
    :invoices => judge_invoice_list(reading, ledger, currency)
    :receipts => judge_statement(reading, ledger, currency)
  }
}

pub fn add_all(edit ledger: Ledger, outcomes: [Outcome]) {
  // A paste changes nothing that's in the books, so it can't resolve a dispute.
  claim every id, known in old ledger.invoices { ledger.invoices.get(id) == known }
  claim every id, known in old ledger.receipts { ledger.receipts.get(id) == known }
  claim every id, known in old ledger.credit_notes { ledger.credit_notes.get(id) == known }

  // Any other invoice comes from a line that was accepted, and is disputed if that line is.
  claim every id, added in ledger.invoices {
    (old ledger.invoices).has(id) or any outcome in outcomes {
      outcome is :invoice(invoice)
        and invoice_id(invoice.number) == id
        and invoice.dispute == added.dispute
    }
  }

  // None of those lines is left out.
  claim if succeeds {
    every outcome in outcomes {
      if outcome is :invoice(invoice) {
        ledger.invoices.get(invoice_id(invoice.number)) is some(it)
          and it.dispute == invoice.dispute
      }
    }
  }

  // Nor is a receipt, which arrives unmatched.
  claim if succeeds {
    every outcome in outcomes {
      if outcome is :receipt(payment) {
        any id, it in ledger.receipts {
          not (old ledger.receipts).has(id) and it.payment == payment and it.is_unmatched()
        }
      }
    }
  }

  // Nor is a credit note, which arrives with all of it left.
  claim if succeeds {
    every outcome in outcomes {
      if outcome is :credit_note(note) {
        ledger.credit_notes.get(invoice_id(note.number)) is some(it)
          and it.customer == note.owner()
          and it.left == note.amount
      }
    }
  }

  for outcome in outcomes {
    match outcome {
      :invoice(invoice) => ledger.add_invoice(invoice)
      :credit_note(note) => ledger.add_credit_note(note)
      :receipt(payment) => ledger.add_receipt(payment)
      :skipped(_) | :problem(_) => {}
    }
  }
}
