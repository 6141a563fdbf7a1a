// Finds what a change to the ledger did that wasn't a payment, for the customers' histories.
import ./amounts { Money }
import ./credit_note { CreditNote }
import ./history { Event, NoteStep }
import ./invoice { CustomerId }
import ./ledger { Ledger }

pub data Adjustment { customer: CustomerId, event: Event }

pub fn adjustments(before: Ledger, after: Ledger) -> List<Adjustment> {
  credit_note_changes(before, after)
    + write_off_changes(before, after)
    + reassignments(before, after)
}

fn credit_note_changes(before: Ledger, after: Ledger) -> List<Adjustment> {
  var found = List<Adjustment>()
  for id, was in before.credit_notes {
    if not after.credit_notes.has(id) { found.push(noted(was, was.amount, :deleted)) }
  }

  for id, now in after.credit_notes {
    was: read CreditNote? = before.credit_notes.get(id)
    if was is none { found.push(noted(now, now.amount, :added)) }

    spent = (was?.left else now.amount) - now.left
    refunded = now.refunded - (was?.refunded else 0)
    if spent < 0 {
      found.push(noted(now, spent.abs(), :taken_back))
    } else {
      if spent > refunded { found.push(noted(now, spent - refunded, :applied)) }
      if refunded > 0 { found.push(noted(now, refunded, :refunded)) }
    }
  }

  found
}

fn noted(note: CreditNote, amount: Money, step: NoteStep) -> Adjustment {
  Adjustment { customer: note.customer, event: :credit_note(note.number, amount, step) }
}

fn write_off_changes(before: Ledger, after: Ledger) -> List<Adjustment> {
  var found = List<Adjustment>()
  for id, it in before.write_offs {
    if after.write_offs.has(id) { continue }
    invoice = before.invoices[it.invoice]
    event = Event.write_off_reversed(invoice.number, it.amount, it.reason)
    found.push(Adjustment { customer: invoice.customer, event })
  }

  for id, it in after.write_offs {
    if before.write_offs.has(id) { continue }
    invoice = after.invoices[it.invoice]
    event = Event.written_off(invoice.number, it.amount, it.reason)
    found.push(Adjustment { customer: invoice.customer, event })
  }

  found
}

fn reassignments(before: Ledger, after: Ledger) -> List<Adjustment> {
  var found = List<Adjustment>()
  for id, now in after.invoices {
    if now.former_customer is none { continue }
    if before.invoices.get(id) is some(was) and was.customer != now.customer {
      event = Event.reassigned(now.number, was.customer, now.customer)
      found.push(Adjustment { customer: was.customer, event })
      found.push(Adjustment { customer: now.customer, event })
    }
  }

  found
}
