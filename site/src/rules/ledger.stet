// The invoices, and the receipts, credit notes and write-offs that are set against them.
import json { Json }
import time { Date }
import ./credit_note { CreditNote, CreditNoteId }
import ./invoice { CustomerId, Invoice, InvoiceId, customer_id, invoice_id }
import ./amounts { Amount, Money }
import ./receipt { Closing, Payment, Receipt, ReceiptId, Share }
import ./refusal { Refusal }
import ./spacing { tidy }
import ./write_off { WriteOff, WriteOffId }

pub data Customer { name: Text, email: Text = "" }

// An invoice as it's pasted.
pub data PastedInvoice {
  number: Text,
  customer: Text,
  due: Date,
  amount: Amount,
  email: Text = "",
  dispute: Text? = none,
}

// A credit note as it's pasted, without its minus sign.
pub data PastedCreditNote { number: Text, customer: Text, amount: Amount, email: Text = "" }

pub fn PastedCreditNote.owner(self) -> CustomerId { customer_id(@customer) }

// A claim about every method says what a change leaves alone, and covers any method that's added
// later. Each exception has claims of its own.
pub type Ledger {
  pub readonly customers: Map<CustomerId, Customer> = Map(),
  pub readonly invoices: Map<InvoiceId, Invoice> = Map(),
  pub readonly receipts: Map<ReceiptId, Receipt> = Map(),
  pub readonly credit_notes: Map<CreditNoteId, CreditNote> = Map(),
  pub readonly write_offs: Map<WriteOffId, WriteOff> = Map(),
  next_receipt: ReceiptId = 1,
  next_write_off: WriteOffId = 1,
}
  // A refused change changes nothing.
  claim every method {
    if fails { identical(self, old self) }
  }

  // Customers

  // Whoever is invoiced keeps the name that a receipt is compared with.
  claim every method {
    every id, was in old @customers { @customers.get(id)?.name == was.name }
  }
  claim every method {
    every id, it in @invoices {
      (old @invoices).get(id)?.customer == it.customer or @customers.has(it.customer)
    }
  }

  // Invoices

  claim every id, invoice in @invoices { invoice.id == id }
  // Its dispute, its terms and its customer each change in only one way.
  claim every method except [set_dispute] {
    every id, was in old @invoices {
      if @invoices.get(id) is some(now) { now.dispute == was.dispute }
    }
  }
  claim every method except [amend_invoice, remove_invoice] {
    every id, was in old @invoices {
      @invoices.get(id) is some(now)
        and (now.number, now.due, now.amount) == (was.number, was.due, was.amount)
    }
  }
  claim every method except [reassign_invoice] {
    every id, was in old @invoices {
      if @invoices.get(id) is some(now) { now.customer == was.customer }
    }
  }

  // Receipts: where their money is

  // What an invoice shows as paid is just what the receipts have applied to it.
  claim every id, invoice in @invoices {
    invoice.paid.units
      == @receipts.values().sum(receipt => receipt.shares.sum(share => share.cents_for(id)))
  }
  // Money only goes to an invoice that exists, and the receipt remembers whose that is.
  claim every _, receipt in @receipts {
    every share in receipt.shares {
      @invoices.get(share.invoice) is some(invoice) and receipt.customers.has(invoice.customer)
    }
  }
  // Money on account only goes to its own customer's invoices.
  claim every _, receipt in @receipts {
    every at, share in receipt.shares {
      if receipt.on_account is some(kept) and at >= kept.earlier_shares {
        @invoices.get(share.invoice)?.customer == kept.customer
      }
    }
  }

  // Receipts: what a change leaves alone

  // Only these methods touch a receipt, so a credit note or a write-off is never a payment.
  claim every method except [
    reassign_invoice,
    add_receipt,
    apply,
    close_receipt,
    keep_on_account,
    unmatch,
    remove_receipt,
  ] { identical(@receipts, old @receipts) }
  // Nothing alters what the bank said: a receipt's amount, date, payer or reference.
  claim every method {
    every id, was in old @receipts {
      if @receipts.get(id) is some(now) { now.payment == was.payment }
    }
  }
  // No hold is lifted on the side, by closing a receipt or by forgetting whom it has paid for.
  claim every method except [reassign_invoice, close_receipt] {
    every id, now in @receipts { now.closing is none or (old @receipts).get(id) == now }
  }
  claim every method except [keep_on_account, unmatch] {
    every id, now in @receipts { now.on_account == (old @receipts).get(id)?.on_account }
  }
  claim every method {
    every id, was in old @receipts {
      if @receipts.get(id) is some(now) { was.customers.all(it => now.customers.has(it)) }
    }
  }
  // Nor does a receipt forget an invoice that it has paid.
  claim every method {
    every id, was in old @receipts {
      every invoice: InvoiceId {
        if was.has_paid(invoice) and @receipts.get(id) is some(now) { now.has_paid(invoice) }
      }
    }
  }
  // A chase remembers receipts by their ids, so none is used again.
  claim every method {
    @next_receipt >= old @next_receipt
      and every id, _ in @receipts { (old @receipts).has(id) or id >= old @next_receipt }
  }
  claim every id, _ in @receipts { id < @next_receipt }

  // Credit notes

  // What an invoice shows as credited is just what the credit notes have applied to it.
  claim every id, invoice in @invoices {
    invoice.credited.units
      == @credit_notes.values().sum(note => note.shares.sum(share => share.cents_for(id)))
  }
  // A credit note only goes to its own customer's invoices.
  claim every _, note in @credit_notes {
    every share in note.shares {
      @invoices.get(share.invoice) is some(invoice) and invoice.customer == note.customer
    }
  }
  // No number is both an invoice's and a credit note's.
  claim every id, _ in @credit_notes { not @invoices.has(id) }
  // Nothing alters what a credit note says, and only its own methods alter where it went.
  claim every method except [remove_credit_note] {
    every id, was in old @credit_notes {
      @credit_notes.get(id) is some(now)
        and (now.number, now.customer, now.amount) == (was.number, was.customer, was.amount)
    }
  }
  claim every method except [
    apply_credit_note,
    refund_credit_note,
    take_back_credit_note,
    remove_credit_note,
  ] {
    every id, was in old @credit_notes { @credit_notes.get(id) == was }
  }

  // Write-offs

  // What an invoice shows as written off is just the sum of its write-offs.
  claim every id, invoice in @invoices {
    invoice.written_off.units == @write_offs.values().sum(it => it.cents_for(id))
  }
  claim every id, it in @write_offs { id < @next_write_off and @invoices.has(it.invoice) }
  // Nothing alters a write-off but reversing it.
  claim every method except [write_off, reverse_write_off] {
    identical(@write_offs, old @write_offs)
  }

pub Ledger is Json

pub fn Ledger.new() -> Ledger { Ledger {} }

pub spec fn keeps_other_invoices(was: Ledger, now: Ledger, id: InvoiceId) -> Bool {
  every other: InvoiceId {
    other == id or now.invoices.get(other) == was.invoices.get(other)
  }
}

spec fn keeps_other_receipts(was: Ledger, now: Ledger, id: ReceiptId) -> Bool {
  every other: ReceiptId {
    other == id or now.receipts.get(other) == was.receipts.get(other)
  }
}

spec fn keeps_other_credit_notes(was: Ledger, now: Ledger, id: CreditNoteId) -> Bool {
  every other: CreditNoteId {
    other == id or now.credit_notes.get(other) == was.credit_notes.get(other)
  }
}

spec fn keeps_other_write_offs(was: Ledger, now: Ledger, id: WriteOffId) -> Bool {
  every other: WriteOffId {
    other == id or now.write_offs.get(other) == was.write_offs.get(other)
  }
}

pub fn Ledger.name_of(self, customer: CustomerId) -> Text {
  @customers.get(customer)?.name else Text(customer)
}

// A name and an address stay in the books when their last invoice is deleted.
pub spec fn Ledger.is_invoiced(self, customer: CustomerId) -> Bool {
  any _, it in @invoices { it.customer == customer }
}

pub fn Ledger.invoiced_customers(self) -> List<CustomerId> {
  claim every customer: CustomerId { result.has(customer) == @is_invoiced(customer) }

  Set.of(@invoices.map((_, it) => it.customer)).into_list()
}

// Those who have an invoice or a credit note.
pub fn Ledger.account_holders(self) -> List<CustomerId> {
  Set.of(@invoiced_customers() + @credit_notes.map((_, it) => it.customer)).into_list()
}

// A customer's unpaid invoices, disputed or not, with the oldest first.
pub fn Ledger.open_invoices(self, customer: CustomerId) -> List<Invoice> {
  var found = List<Invoice>()
  for _, invoice in @invoices {
    if invoice.customer == customer and invoice.is_open() { found.push(invoice) }
  }

  found.sort_by(invoice => invoice.due.day_number())
  found
}

// All that a customer has left to pay, whether or not it's due or disputed.
pub spec fn Ledger.unpaid_cents(self, customer: CustomerId) -> Int {
  @invoices.values().filter(it => it.customer == customer).sum(it => it.cents_left())
}

// All that a customer is really late in paying, for claims to compare a total with.
pub spec fn Ledger.overdue_cents(self, customer: CustomerId, today: Date) -> Int {
  @invoices.values()
    .filter(it => it.customer == customer and it.dispute is none and it.due < today)
    .sum(it => it.cents_left())
}

// What may be demanded of a customer, with the oldest first.
pub fn Ledger.overdue(self, customer: CustomerId, today: Date) -> List<Invoice> {
  claim every it in result {
    it.customer == customer and it.is_overdue(today) and @invoices.get(it.id) == it
  }

  claim every _, it in @invoices {
    if it.customer == customer and it.is_overdue(today) { result.has(it) }
  }

  claim result.is_empty()
    == (every _, it in @invoices { it.customer != customer or not it.is_overdue(today) })

  // Each is there once.
  claim result.all_distinct(it => it.id)
  claim is_permutation(
    result,
    @invoices.values().filter(it => it.customer == customer and it.is_overdue(today)),
  )

  var found = List<Invoice>()
  for _, invoice in @invoices {
    if invoice.customer == customer and invoice.is_overdue(today) { found.push(invoice) }
  }

  found.sort_by(invoice => invoice.due.day_number())
  found
}

// What's left of a customer's credit notes and money on account, for claims to compare a sum with.
pub spec fn Ledger.credit_cents(self, customer: CustomerId) -> Int {
  @credit_notes.values().sum(it => it.cents_left_for(customer))
    + @receipts.values().sum(it => it.cents_on_account_for(customer))
}

pub fn Ledger.has_credit(self, customer: CustomerId) -> Bool {
  claim result == (@credit_cents(customer) > 0)

  @credit_notes.any((_, it) => it.customer == customer and it.left > 0)
    or @receipts.any((_, it) => it.on_account?.customer == customer and it.is_credit())
}

// What's left of each customer's credit, for those who've had any.
pub fn Ledger.credit_by_customer(self) -> Map<CustomerId, Money> {
  claim every id: CustomerId { (result.get(id) else 0).units == @credit_cents(id) }

  var left = Map<CustomerId, Money>()
  (notes, receipts) = (@credit_notes.values(), @receipts.values())
  for at, note in notes {
    invariant every id: CustomerId {
      (left.get(id) else 0).units == notes[..at].sum(it => it.cents_left_for(id))
    }

    left.get_or_insert(note.customer, 0) += note.left
  }

  for at, receipt in receipts {
    invariant every id: CustomerId {
      (left.get(id) else 0).units
        == notes.sum(it => it.cents_left_for(id))
          + receipts[..at].sum(it => it.cents_on_account_for(id))
    }

    if receipt.on_account is some(kept) and receipt.closing is none {
      left.get_or_insert(kept.customer, 0) += receipt.unapplied
    }
  }

  left
}

pub spec fn Ledger.cents_paid_for(self, receipt: Receipt, customer: CustomerId) -> Int {
  receipt.shares
    .filter(it => @invoices.get(it.invoice)?.customer == customer)
    .sum(it => it.amount.units)
}

// How much of a receipt has gone to this customer's invoices.
pub fn Ledger.applied_for(self, receipt: Receipt, customer: CustomerId) -> Money {
  claim result.units == @cents_paid_for(receipt, customer)

  receipt.shares.filter(it => @invoices[it.invoice].customer == customer).sum(it => it.amount)
}

// The same, without what came over to them on an invoice that was another customer's.
pub spec fn Ledger.cents_matched_for(self, receipt: Receipt, customer: CustomerId) -> Int {
  claim 0 <= result <= @cents_paid_for(receipt, customer)

  receipt.shares
    .filter(it => it.carried_from is none and @invoices.get(it.invoice)?.customer == customer)
    .sum(it => it.amount.units)
}

pub fn Ledger.matched_for(self, receipt: Receipt, customer: CustomerId) -> Money {
  claim result.units == @cents_matched_for(receipt, customer)

  receipt.shares
    .filter(it => it.carried_from is none and @invoices[it.invoice].customer == customer)
    .sum(it => it.amount)
}

pub fn Ledger.receipts_from(self, customer: CustomerId) -> List<ReceiptId> {
  claim every id in result {
    @receipts.get(id) is some(it) and @cents_paid_for(it, customer) > 0
  }

  claim every id, it in @receipts { result.has(id) or @cents_paid_for(it, customer) == 0 }

  @receipts.keys().filter(id => @applied_for(@receipts[id], customer) > 0)
}

pub fn Ledger.set_email(edit self, customer: CustomerId, email: Str) {
  if edit @customers.get(customer) is some(found) { found.email = email }
}

pub fn Ledger.has_number(self, id: InvoiceId) -> Bool { @invoices.has(id) or @credit_notes.has(id) }

pub fn Ledger.add_invoice(edit self, pasted: PastedInvoice) {
  (id, customer) = (invoice_id(pasted.number), customer_id(pasted.customer))
  if @has_number(id) { fail Refusal.duplicate_invoice }

  @invoices[id] = Invoice {
    id,
    number: pasted.number,
    customer,
    due: pasted.due,
    amount: pasted.amount,
    dispute: pasted.dispute,
  }

  edit known = @customers.get_or_insert(customer, Customer { name: pasted.customer })
  if known.email.is_empty() { known.email = pasted.email }
}

// Corrects an invoice, as after a slip or an extension.
pub fn Ledger.amend_invoice(edit self, id: InvoiceId, due: Date, amount: Amount) {
  claim keeps_other_invoices(old self, self, id)
  claim if succeeds {
    @invoices.get(id) == Invoice { ..(old @invoices)[id], due, amount }
  }

  claim succeeds
    == ((old @invoices).get(id) is some(was)
      and amount.units >= was.amount.units - was.cents_left())

  edit invoice = @invoices.get(id) else fail Refusal.gone
  if amount < invoice.paid { fail Refusal.below_paid }
  if amount < invoice.amount - invoice.balance() { fail Refusal.below_settled }
  invoice.due = due
  invoice.amount = amount
}

// Whether any of its customer's credit notes or money on account has gone to this invoice.
spec fn Ledger.has_credit_on(self, id: InvoiceId) -> Bool {
  (any _, note in @credit_notes {
    any share in note.shares { share.invoice == id }
  })
    or any _, receipt in @receipts {
      any at, share in receipt.shares {
        share.invoice == id and receipt.on_account is some(kept) and at >= kept.earlier_shares
      }
    }
}

// Whether, without this invoice, the customer would have credit and no unpaid invoice.
fn Ledger.strands_credit(self, id: InvoiceId, customer: CustomerId) -> Bool {
  claim result
    == (@credit_cents(customer) > 0 and every other, it in @invoices {
      other == id or it.customer != customer or it.cents_left() == 0
    })

  @has_credit(customer)
    and not @invoices.any((other, it) => other != id and it.customer == customer and it.is_open())
}

// Gives an invoice, as it stands, to the customer with this name, who may be a new one.
internal fn Ledger.reassign_invoice(edit self, id: InvoiceId, name: Str) {
  spec to = customer_id(name)
  claim keeps_other_invoices(old self, self, id)
  claim if succeeds and (old @invoices).get(id) is some(was) and was.customer != to {
    @invoices.get(id) == Invoice { ..was, customer: to, former_customer: was.customer }
  }

  // Whoever it goes to, it has as much left to pay, and the same dispute.
  claim every number, was in old @invoices {
    @invoices.get(number) is some(now)
      and now.cents_left() == was.cents_left()
      and now.dispute == was.dispute
  }

  claim succeeds
    == ((old @invoices).get(id) is some(was)
      and not name.is_blank()
      and (was.customer == to
        or not (old @has_credit_on(id) or old @strands_credit(id, was.customer))))
  claim if (old @invoices).get(id)?.customer == to { identical(self, old self) }

  // Nobody's credit is left under a name that has nothing to pay, where it would hold no letter.
  claim if (old @invoices).get(id) is some(was) and @invoices[id].customer != was.customer {
    @credit_cents(was.customer) == 0
      or any _, it in @invoices { it.customer == was.customer and it.cents_left() > 0 }
  }

  // No address is changed, or handed on to a new customer.
  claim every customer, now in @customers {
    (old @customers).get(customer) == now
      or (customer == to and not (old @customers).has(to) and now.email == "")
  }

  // Each receipt stays matched as it was, and one that hasn't paid this invoice is untouched.
  claim @receipts.keys() == (old @receipts).keys()
  claim every number, was in old @receipts {
    @receipts.get(number) is some(now)
      and now.shares.map(it => (it.invoice, it.amount))
        == was.shares.map(it => (it.invoice, it.amount))
      and (now.unapplied, now.closing) == (was.unapplied, was.closing)
      and (now == was or any share in was.shares { share.invoice == id })
  }

  // What they've paid on it is marked, so that it keeps no promise.
  claim if succeeds and (old @invoices).get(id)?.customer is some(owner) and owner != to {
    every number, was in old @receipts { @receipts[number].has_followed(was, id, owner, to) }
  }

  from = copy (@invoices.get(id)?.customer else fail Refusal.gone)
  if name.is_blank() { fail Refusal.blank_customer }
  customer = customer_id(name)
  if customer == from { return }

  // Credit can't follow the invoice, and taking it off would alter what's left to pay.
  if @credit_notes.any((_, note) => note.shares.any(share => share.invoice == id)) {
    fail Refusal.note_cant_go
  }

  if @receipts.any((_, receipt) => receipt.pays_from_account(id)) { fail Refusal.account_cant_go }

  if @strands_credit(id, from) { fail Refusal.strands_credit }

  _ = @customers.get_or_insert(customer, Customer { name: tidy(name) })
  follow_invoice(edit @receipts, id, from, customer)
  @invoices[id] = Invoice { ..@invoices[id], customer, former_customer: from }
}

fn follow_invoice(
  edit receipts: Map<ReceiptId, Receipt>,
  id: InvoiceId,
  from: CustomerId,
  to: CustomerId,
) {
  claim receipts.keys() == (old receipts).keys()
  claim every number, was in old receipts {
    receipts.get(number) is some(now) and now.has_followed(was, id, from, to)
  }

  claim every customer: CustomerId {
    receipts.values().sum(it => it.cents_on_account_for(customer))
      == (old receipts).values().sum(it => it.cents_on_account_for(customer))
  }

  claim every other: InvoiceId {
    receipts.values().sum(receipt => receipt.shares.sum(share => share.cents_for(other)))
      == (old receipts).values().sum(receipt => receipt.shares.sum(share => share.cents_for(other)))
  }

  for _, edit receipt in receipts { receipt.follow(id, from, to) }
}

// A dispute of none says that it's been settled.
pub fn Ledger.set_dispute(edit self, id: InvoiceId, dispute: Text?) {
  claim keeps_other_invoices(old self, self, id)
  claim succeeds == (old @invoices).has(id)
  claim if succeeds {
    @invoices.get(id) is some(changed) and changed.dispute == dispute
  }

  edit invoice = @invoices.get(id) else fail Refusal.gone
  invoice.dispute = dispute
}

pub fn Ledger.remove_invoice(edit self, id: InvoiceId) {
  claim keeps_other_invoices(old self, self, id)
  claim if succeeds { not @invoices.has(id) }

  // Nothing had been received, credited or written off on it.
  claim if succeeds {
    (old @invoices).get(id) is some(was) and was.cents_left() == was.amount.units
  }

  if @receipts.any((_, receipt) => receipt.shares.any(share => share.invoice == id)) {
    fail Refusal.invoice_in_use
  }

  if @credit_notes.any((_, note) => note.shares.any(share => share.invoice == id)) {
    fail Refusal.has_credit_note
  }

  if @write_offs.any((_, it) => it.invoice == id) { fail Refusal.has_write_off }
  _ = @invoices.swap_remove(id) else fail Refusal.gone
}

pub fn Ledger.add_receipt(edit self, payment: Payment) -> ignorable ReceiptId {
  // It arrives unmatched, for the whole of its amount.
  claim not (old @receipts).has(result) and keeps_other_receipts(old self, self, result)
  claim @receipts.get(result) is some(added)
    and added.payment == payment
    and added.unapplied == payment.amount
    and added.closing is none
    and added.on_account is none

  id = @next_receipt
  @next_receipt += 1
  @receipts[id] = Receipt(payment)
  id
}

// Applies part of a receipt to an invoice.
pub fn Ledger.apply(edit self, id: ReceiptId, share: Share) {
  claim keeps_other_receipts(old self, self, id)
  claim keeps_other_invoices(old self, self, share.invoice)
  claim succeeds
    == ((old @receipts).get(id) is some(from)
      and (old @invoices).get(share.invoice) is some(to)
      and from.closing is none
      and (from.on_account is none or from.on_account?.customer == to.customer)
      and share.amount <= from.unapplied
      and share.amount.units <= to.cents_left())
  claim if succeeds {
    @receipts[id].unapplied + share.amount == (old @receipts)[id].unapplied
      and @invoices[share.invoice].paid == (old @invoices)[share.invoice].paid + share.amount
  }

  receipt = @receipts.get(id) else fail Refusal.gone
  invoice = @invoices.get(share.invoice) else fail Refusal.gone
  if receipt.closing is not none { fail Refusal.receipt_closed }
  if receipt.on_account is some(kept) and kept.customer != invoice.customer {
    fail Refusal.other_customer
  }

  if share.amount > receipt.unapplied { fail Refusal.over_receipt }
  if share.amount > invoice.balance() { fail Refusal.over_invoice }

  @receipts[id].apply(invoice.customer, share)
  @invoices[share.invoice].paid += share.amount
}

pub fn Ledger.close_receipt(edit self, id: ReceiptId, closing: Closing) {
  claim keeps_other_receipts(old self, self, id)
  claim if succeeds {
    @receipts.get(id) is some(it)
      and it.closing == closing
      and it.shares == (old @receipts)[id].shares
  }

  edit receipt = @receipts.get(id) else fail Refusal.gone
  is_open = receipt.is_unmatched() or (receipt.is_credit() and closing == :refunded)
  if not is_open { fail Refusal.receipt_closed }
  if closing == :unrelated and not receipt.shares.is_empty() { fail Refusal.receipt_in_use }
  receipt.close(closing)
}

// Makes a receipt's unapplied part one customer's credit.
pub fn Ledger.keep_on_account(edit self, id: ReceiptId, customer: CustomerId) {
  claim keeps_other_receipts(old self, self, id)
  claim identical(@invoices, old @invoices)
  claim if succeeds {
    (old @receipts).get(id) is some(was)
      and was.is_unmatched()
      and @receipts.get(id) is some(now)
      and now.on_account?.customer == customer
      and now.on_account?.earlier_shares == was.shares.size
      and (now.shares, now.unapplied, now.closing) == (was.shares, was.unapplied, was.closing)
  }

  if not @customers.has(customer) { fail Refusal.gone }
  edit receipt = @receipts.get(id) else fail Refusal.gone
  if not receipt.is_unmatched() { fail Refusal.receipt_closed }
  receipt.keep_for(customer)
}

// Takes a receipt's money back off its invoices and off any account, and reopens it.
pub fn Ledger.unmatch(edit self, id: ReceiptId) {
  claim keeps_other_receipts(old self, self, id)

  // It still knows whom it paid for, and so holds them again.
  claim if succeeds {
    @receipts.get(id) is some(it)
      and it.unapplied == it.payment.amount
      and it.closing is none
      and it.on_account is none
      and it.customers == (old @receipts)[id].customers
  }

  receipt = copy (@receipts.get(id) else fail Refusal.gone)
  for invoice_key, edit invoice in @invoices {
    invoice.paid -= Money.units(receipt.shares.sum(share => share.cents_for(invoice_key)))
  }

  @receipts[id].reopen()
}

pub fn Ledger.remove_receipt(edit self, id: ReceiptId) {
  claim keeps_other_receipts(old self, self, id)
  claim if succeeds { not @receipts.has(id) }

  receipt = @receipts.get(id) else fail Refusal.gone
  if not receipt.shares.is_empty() { fail Refusal.receipt_in_use }
  _ = @receipts.swap_remove(id)
}

pub fn Ledger.add_credit_note(edit self, pasted: PastedCreditNote) {
  // It arrives with the whole of its amount left.
  claim keeps_other_credit_notes(old self, self, invoice_id(pasted.number))
  claim if succeeds {
    @credit_notes.get(invoice_id(pasted.number)) is some(added)
      and added.customer == customer_id(pasted.customer)
      and added.amount == pasted.amount
      and added.left == pasted.amount
  }

  (id, customer) = (invoice_id(pasted.number), customer_id(pasted.customer))
  if @has_number(id) { fail Refusal.duplicate_invoice }

  @credit_notes[id] = CreditNote(pasted.number, customer, pasted.amount)
  edit known = @customers.get_or_insert(customer, Customer { name: pasted.customer })
  if known.email.is_empty() { known.email = pasted.email }
}

pub fn Ledger.apply_credit_note(edit self, id: CreditNoteId, share: Share) {
  claim keeps_other_credit_notes(old self, self, id)
  claim keeps_other_invoices(old self, self, share.invoice)
  claim succeeds
    == ((old @credit_notes).get(id) is some(from)
      and (old @invoices).get(share.invoice) is some(to)
      and from.customer == to.customer
      and share.amount <= from.left
      and share.amount.units <= to.cents_left())
  claim if succeeds {
    @credit_notes[id].left + share.amount == (old @credit_notes)[id].left
      and @invoices[share.invoice].credited
        == (old @invoices)[share.invoice].credited + share.amount
  }

  note = @credit_notes.get(id) else fail Refusal.gone
  invoice = @invoices.get(share.invoice) else fail Refusal.gone
  if invoice.customer != note.customer { fail Refusal.other_customer }
  if share.amount > note.left { fail Refusal.over_credit }
  if share.amount > invoice.balance() { fail Refusal.over_invoice }

  @credit_notes[id].apply(share)
  @invoices[share.invoice].credited += share.amount
}

// Marks all that's left of a credit note as refunded.
pub fn Ledger.refund_credit_note(edit self, id: CreditNoteId) {
  claim keeps_other_credit_notes(old self, self, id)
  claim if succeeds {
    @credit_notes.get(id) is some(it)
      and it.left == 0
      and it.shares == (old @credit_notes)[id].shares
  }

  edit note = @credit_notes.get(id) else fail Refusal.gone
  if note.left == 0 { fail Refusal.no_credit_left }
  note.refund()
}

// Takes a credit note back off its invoices, and cancels any refund.
pub fn Ledger.take_back_credit_note(edit self, id: CreditNoteId) {
  claim keeps_other_credit_notes(old self, self, id)
  claim succeeds == (old @credit_notes).has(id)
  claim if succeeds { @credit_notes.get(id) is some(it) and it.left == it.amount }

  note = copy (@credit_notes.get(id) else fail Refusal.gone)
  for invoice_key, edit invoice in @invoices {
    invoice.credited -= Money.units(note.shares.sum(share => share.cents_for(invoice_key)))
  }

  @credit_notes[id].take_back()
}

pub fn Ledger.remove_credit_note(edit self, id: CreditNoteId) {
  claim keeps_other_credit_notes(old self, self, id)
  claim succeeds == ((old @credit_notes).get(id) is some(it) and it.left == it.amount)
  claim if succeeds { not @credit_notes.has(id) }

  note = @credit_notes.get(id) else fail Refusal.gone
  if not note.shares.is_empty() or note.refunded > 0 { fail Refusal.note_in_use }
  _ = @credit_notes.swap_remove(id)
}

pub fn Ledger.write_off(edit self, made: WriteOff) -> ignorable WriteOffId {
  claim keeps_other_invoices(old self, self, made.invoice)
  claim succeeds
    == ((old @invoices).get(made.invoice) is some(it) and made.amount.units <= it.cents_left())
  claim if succeeds {
    not (old @write_offs).has(result)
      and @write_offs.get(result) == made
      and keeps_other_write_offs(old self, self, result)
  }

  invoice = @invoices.get(made.invoice) else fail Refusal.gone
  if made.amount > invoice.balance() { fail Refusal.over_invoice }

  id = @next_write_off
  @next_write_off += 1
  @write_offs[id] = made
  @invoices[made.invoice].written_off += made.amount
  id
}

pub fn Ledger.reverse_write_off(edit self, id: WriteOffId) {
  claim succeeds == (old @write_offs).has(id)
  claim not @write_offs.has(id) and keeps_other_write_offs(old self, self, id)

  made = copy (@write_offs.get(id) else fail Refusal.gone)
  _ = @write_offs.swap_remove(id)
  @invoices[made.invoice].written_off -= made.amount
}
