// Finds what a change to the ledger did that wasn't a payment, for the customers' histories.
import ./chase { Event }
import ./invoice { CustomerId }
import ./ledger { Ledger }

pub data Adjustment { customer: CustomerId, event: Event }

pub fn adjustments(before: Ledger, after: Ledger) -> List<Adjustment> {
  write_off_changes(before, after)
}

fn write_off_changes(before: Ledger, after: Ledger) -> List<Adjustment> {
  var found = List<Adjustment>()
  for id, it in before.write_offs {
    if after.write_offs.has(id) { continue }
    invoice = before.invoices[it.invoice]
    event = Event.write_off_reversed(invoice.number, it.amount, it.reason)
    found.push(Adjustment { customer: invoice.customer, event })
  }

  for id, it in after.write_offs {
    if before.write_offs.has(id) { continue }
    invoice = after.invoices[it.invoice]
    event = Event.written_off(invoice.number, it.amount, it.reason)
    found.push(Adjustment { customer: invoice.customer, event })
  }

  found
}
