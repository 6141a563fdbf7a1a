// How a write-off is made and reversed.
part of ledger

pub fn Ledger.write_off(edit self, made: WriteOff) -> ignorable WriteOffId {
  claim keeps_other_invoices(old self, self, made.invoice)
  claim succeeds
    == ((old @invoices).get(made.invoice) is some(it) and made.amount.units <= it.cents_left())
  claim if succeeds {
    not (old @write_offs).has(result)
      and @write_offs.get(result) == made
      and keeps_other_write_offs(old self, self, result)
  }

  invoice = @invoices.get(made.invoice) else fail Refusal.gone
  if made.amount > invoice.balance() { fail Refusal.over_invoice }

  id = @next_write_off
  @next_write_off += 1
  @write_offs[id] = made
  @invoices[made.invoice].written_off += made.amount
  id
}

pub fn Ledger.reverse_write_off(edit self, id: WriteOffId) {
  claim succeeds == (old @write_offs).has(id)
  claim not @write_offs.has(id) and keeps_other_write_offs(old self, self, id)

  made = copy (@write_offs.get(id) else fail Refusal.gone)
  _ = @write_offs.swap_remove(id)
  @invoices[made.invoice].written_off -= made.amount
}

spec fn keeps_other_write_offs(was: Ledger, now: Ledger, id: WriteOffId) -> Bool {
  every other: WriteOffId {
    other == id or now.write_offs.get(other) == was.write_offs.get(other)
  }
}
