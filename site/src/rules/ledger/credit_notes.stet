// How a credit note is added, applied, refunded, taken back or deleted.
part of ledger

// A credit note as it's pasted, without its minus sign.
pub data PastedCreditNote { number: Text, customer: Text, amount: Amount, email: Text = "" }

// Whose it will be, for claims in other folders.
pub spec fn PastedCreditNote.owner(self) -> CustomerId { customer_id(@customer) }

pub fn Ledger.add_credit_note(edit self, pasted: PastedCreditNote) {
  // It arrives with the whole of its amount left.
  claim keeps_other_credit_notes(old self, self, invoice_id(pasted.number))
  claim if succeeds {
    @credit_notes.get(invoice_id(pasted.number)) is some(added)
      and added.customer == customer_id(pasted.customer)
      and added.amount == pasted.amount
      and added.left == pasted.amount
  }

  (id, customer) = (invoice_id(pasted.number), customer_id(pasted.customer))
  if @has_number(id) { fail Refusal.duplicate_invoice }

  @credit_notes[id] = CreditNote(pasted.number, customer, pasted.amount)
  enter_customer(edit @customers, customer, pasted.customer, pasted.email)
}

pub fn Ledger.apply_credit_note(edit self, id: CreditNoteId, share: Share) {
  claim keeps_other_credit_notes(old self, self, id)
  claim keeps_other_invoices(old self, self, share.invoice)
  claim succeeds
    == ((old @credit_notes).get(id) is some(from)
      and (old @invoices).get(share.invoice) is some(to)
      and from.customer == to.customer
      and share.amount <= from.left
      and share.amount.units <= to.cents_left())
  claim if succeeds {
    @credit_notes[id].left + share.amount == (old @credit_notes)[id].left
      and @invoices[share.invoice].credited
        == (old @invoices)[share.invoice].credited + share.amount
  }

  note = @credit_notes.get(id) else fail Refusal.gone
  invoice = @invoices.get(share.invoice) else fail Refusal.gone
  if invoice.customer != note.customer { fail Refusal.other_customer }
  if share.amount > note.left { fail Refusal.over_credit }
  if share.amount > invoice.balance() { fail Refusal.over_invoice }

  @credit_notes[id].apply(share)
  @invoices[share.invoice].credited += share.amount
}

// Marks all that's left of a credit note as refunded.
pub fn Ledger.refund_credit_note(edit self, id: CreditNoteId) {
  claim keeps_other_credit_notes(old self, self, id)
  claim if succeeds {
    @credit_notes.get(id) is some(it)
      and it.left == 0
      and it.shares == (old @credit_notes)[id].shares
  }

  edit note = @credit_notes.get(id) else fail Refusal.gone
  if note.left == 0 { fail Refusal.no_credit_left }
  note.refund()
}

// Takes a credit note back off its invoices, and cancels any refund.
pub fn Ledger.take_back_credit_note(edit self, id: CreditNoteId) {
  claim keeps_other_credit_notes(old self, self, id)
  claim succeeds == (old @credit_notes).has(id)
  claim if succeeds { @credit_notes.get(id) is some(it) and it.left == it.amount }

  note = copy (@credit_notes.get(id) else fail Refusal.gone)
  for invoice_key, edit invoice in @invoices {
    invoice.credited -= Money.units(note.shares.sum(share => share.cents_for(invoice_key)))
  }

  @credit_notes[id].take_back()
}

pub fn Ledger.remove_credit_note(edit self, id: CreditNoteId) {
  claim keeps_other_credit_notes(old self, self, id)
  claim succeeds == ((old @credit_notes).get(id) is some(it) and it.left == it.amount)
  claim if succeeds { not @credit_notes.has(id) }

  note = @credit_notes.get(id) else fail Refusal.gone
  if not note.shares.is_empty() or note.refunded > 0 { fail Refusal.note_in_use }
  _ = @credit_notes.swap_remove(id)
}

spec fn keeps_other_credit_notes(was: Ledger, now: Ledger, id: CreditNoteId) -> Bool {
  every other: CreditNoteId {
    other == id or now.credit_notes.get(other) == was.credit_notes.get(other)
  }
}
