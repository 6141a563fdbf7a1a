// Works out whose each unmatched receipt may be. It errs toward naming too many customers, since
// a letter that waits a day does less harm than one to someone who has paid.
import ./invoice { CustomerId, Invoice, InvoiceId, customer_id }
import ./ledger { Ledger }
import ./numbers { Numbers, quotes }
import ./receipt { Receipt, ReceiptId }
import ./spelling { Name, tokens }

pub data Clues {
  // The invoices that the receipt quotes, paid or not, in the order that it quotes them.
  quoted: List<Invoice>,
  // Those whose invoices it has paid, and those who have those invoices now.
  paid_for: List<CustomerId>,
  // The customers who have the payer's name.
  same_name: List<CustomerId>,
  // Those whose name is like it, or whose invoices this payer has paid before.
  like_name: List<CustomerId>,
  // Those who owe just this sum, on one invoice or on a run of their oldest.
  same_amount: List<CustomerId>,
  // Whether one of those who have the payer's name has at least this sum left to pay.
  is_owed_by_payer: Bool,
}

pub data Unmatched { key id: ReceiptId, receipt: Receipt, clues: Clues }

// An amount or a likeness counts, unless all that's left could be for the payer's own invoices.
pub fn Unmatched.may_be_from(self, customer: CustomerId) -> Bool {
  @is_tied_to(customer)
    or (not @clues.is_owed_by_payer
      and (@clues.like_name.has(customer) or @clues.same_amount.has(customer)))
}

// The strong clues, which nothing silences.
pub fn Unmatched.is_tied_to(self, customer: CustomerId) -> Bool {
  @clues.paid_for.has(customer)
    or @clues.same_name.has(customer)
    or @clues.quoted.any(invoice => invoice.customer == customer)
}

// Whether the payer is this customer, as the books key a name or as a bank may spell it.
pub spec fn has_name_of(ledger: Ledger, receipt: Receipt, customer: CustomerId) -> Bool {
  payer = receipt.payment.payer
  ledger.is_invoiced(customer)
    and (customer_id(payer) == customer or Name(ledger.name_of(customer)).is_same(Name(payer)))
}

// Some banks put the reference in with the payer's name.
pub spec fn has_number_of(ledger: Ledger, receipt: Receipt, invoice: Invoice) -> Bool {
  payment = receipt.payment
  quotes(ledger, payment.reference, invoice) or quotes(ledger, payment.payer, invoice)
}

// Whether it has paid an invoice that was this customer's at the time, or is now.
pub spec fn has_paid_invoice_of(ledger: Ledger, receipt: Receipt, customer: CustomerId) -> Bool {
  receipt.customers.has(customer)
    or any id in receipt.former_invoices { ledger.invoices.get(id)?.customer == customer }
}

// The weaker clues: a similar name, an earlier payer, or the sum that's unapplied.
pub spec fn hints_at(ledger: Ledger, receipt: Receipt, customer: CustomerId) -> Bool {
  ledger.is_invoiced(customer)
    and (is_like(ledger, receipt, customer) or owes_just(ledger, receipt.unapplied.units, customer))
}

spec fn is_like(ledger: Ledger, receipt: Receipt, customer: CustomerId) -> Bool {
  (name, payment) = (Name(ledger.name_of(customer)), receipt.payment)
  name.shows_in(Name(payment.payer))
    or name.shows_in(Name(payment.reference))
    or is_earlier_payer_for(ledger, tokens(payment.payer), customer)
}

spec fn is_earlier_payer_for(ledger: Ledger, payer: [Text], customer: CustomerId) -> Bool {
  opaque
  payer.size > 0 and any _, it in ledger.receipts {
    tokens(it.payment.payer) == payer
      and any share in it.shares { ledger.invoices[share.invoice].customer == customer }
  }
}

// On one invoice or on a run of their oldest, with or without those that are disputed.
spec fn owes_just(ledger: Ledger, cents: Int, customer: CustomerId) -> Bool {
  opaque
  open = unpaid_oldest_first(ledger)
  comes_to(open, cents, customer)
    or comes_to(open.filter(it => not it.is_disputed()), cents, customer)
}

spec fn comes_to(oldest_first: [Invoice], cents: Int, customer: CustomerId) -> Bool {
  opaque
  any at, last in oldest_first {
    last.customer == customer
      and (last.balance().units == cents or balance_of(oldest_first[..at + 1], customer) == cents)
  }
}

spec fn balance_of(invoices: [Invoice], customer: CustomerId) -> Int {
  invoices.filter(it => it.customer == customer).sum(it => it.balance().units)
}

proof fn balance_grows(invoices: [Invoice], at: Int, customer: CustomerId) {
  require 0 <= at < invoices.size and invoices[at].customer == customer
  claim balance_of(invoices[..at + 1], customer)
    == balance_of(invoices[..at], customer) + invoices[at].balance().units
}

// Whether someone with the payer's very name has at least the unapplied sum left to pay.
pub spec fn payer_owes_it(ledger: Ledger, receipt: Receipt) -> Bool {
  any id: CustomerId {
    has_name_of(ledger, receipt, id) and ledger.unpaid_cents(id) >= receipt.unapplied.units
  }
}

// No weaker clue is missed, and they're silenced just when they should be.
spec fn Clues.has_hints_of(self, ledger: Ledger, receipt: Receipt) -> Bool {
  @is_owed_by_payer == payer_owes_it(ledger, receipt) and every id: CustomerId {
    if hints_at(ledger, receipt, id) { @like_name.has(id) or @same_amount.has(id) }
  }
}

pub fn unmatched_receipts(ledger: Ledger) -> List<Unmatched> {
  // None is left out.
  claim every id, receipt in ledger.receipts {
    if receipt.is_unmatched() {
      any found in result { found.id == id and found.receipt == receipt }
    }
  }

  claim every found in result {
    ledger.receipts.get(found.id) == found.receipt and found.receipt.is_unmatched()
  }

  // An exact name can silence the weaker clues, so one too many does as much harm as one too few.
  claim every found in result {
    every id: CustomerId {
      found.clues.same_name.has(id) == has_name_of(ledger, found.receipt, id)
    }
  }

  claim every found in result {
    every _, it in ledger.invoices {
      if has_number_of(ledger, found.receipt, it) { found.clues.quoted.has(it) }
    }
  }

  claim every found in result {
    every id: CustomerId {
      if has_paid_invoice_of(ledger, found.receipt, id) { found.clues.paid_for.has(id) }
    }
  }

  claim every found in result { found.clues.has_hints_of(ledger, found.receipt) }

  index = Index(ledger)
  var all = List<Unmatched>()
  for id, receipt in ledger.receipts {
    if receipt.is_unmatched() {
      all.push(Unmatched { id, receipt, clues: index.clues(ledger, receipt) })
    }
  }

  all
}

// What the ledger knows, arranged so that each receipt needn't search every invoice.
type Index {
  numbers: Numbers,
  by_cents: Map<Int, Set<CustomerId>> = Map(),
  by_earlier_payer: Map<List<Text>, Set<CustomerId>> = Map(),
  names: Map<CustomerId, Name> = Map(),
  unpaid_cents: Map<CustomerId, Int>,
}

spec fn Index.has_names_of(self, ledger: Ledger) -> Bool {
  every id: CustomerId {
    if ledger.is_invoiced(id) {
      @names.get(id) == Name(ledger.name_of(id))
    } else {
      not @names.has(id)
    }
  }
}

spec fn Index.has_balances_of(self, ledger: Ledger) -> Bool {
  every id: CustomerId {
    (@unpaid_cents.get(id) else 0) == ledger.unpaid_cents(id) and every cents: Int {
      if owes_just(ledger, cents, id) { @has_amount(cents, id) }
    }
  }
}

spec fn Index.has_payers_of(self, ledger: Ledger) -> Bool {
  every _, receipt in ledger.receipts { @has_payer_of(ledger, receipt) }
}

spec fn Index.has_amount(self, cents: Int, id: CustomerId) -> Bool {
  @by_cents.get(cents) is some(it) and it.has(id)
}

spec fn Index.has_payer_of(self, ledger: Ledger, receipt: Receipt) -> Bool {
  payer = tokens(receipt.payment.payer)
  payer.is_empty() or every share in receipt.shares {
    @by_earlier_payer.get(payer) is some(it) and it.has(ledger.invoices[share.invoice].customer)
  }
}

fn Index.new(ledger: Ledger) -> Index {
  claim result.numbers.is_of(ledger)
  claim result.has_names_of(ledger)
  claim result.has_balances_of(ledger)
  claim result.has_payers_of(ledger)

  var index = Index { numbers: Numbers(ledger), unpaid_cents: unpaid_by_customer(ledger) }
  invoiced = ledger.invoiced_customers()
  for at, id in invoiced {
    invariant every it: CustomerId { index.names.has(it) == invoiced[..at].has(it) }
    invariant every it, name in index.names { name == Name(ledger.name_of(it)) }

    index.names[id] = Name(ledger.name_of(id))
  }

  index.add_payers(ledger)

  open = unpaid_oldest_first(ledger)
  index.add_amounts(open)
  index.add_amounts(open.filter(it => not it.is_disputed()))

  prove every cents: Int, id: CustomerId {
    owes_just(ledger, cents, id)
      == (comes_to(open, cents, id) or comes_to(open.filter(it => not it.is_disputed()), cents, id))
  }

  index
}

fn unpaid_oldest_first(ledger: Ledger) -> List<Invoice> {
  claim is_permutation(result, ledger.invoices.values().filter(it => it.is_open()))
  claim every at in 1..result.size {
    result[at - 1].due.day_number() <= result[at].due.day_number()
  }

  ledger.invoices.values().filter(it => it.is_open()).sorted_by(it => it.due.day_number())
}

fn unpaid_by_customer(ledger: Ledger) -> Map<CustomerId, Int> {
  claim every id: CustomerId { (result.get(id) else 0) == ledger.unpaid_cents(id) }

  var unpaid = Map<CustomerId, Int>()
  invoices = ledger.invoices.values()
  for at, invoice in invoices {
    invariant every id: CustomerId {
      (unpaid.get(id) else 0)
        == invoices[..at].filter(it => it.customer == id).sum(it => it.cents_left())
    }

    unpaid.get_or_insert(invoice.customer, 0) += invoice.balance().units
  }

  unpaid
}

fn Index.add_payers(edit self, ledger: Ledger) {
  claim @has_payers_of(ledger)

  for _, receipt in ledger.receipts {
    invariant every id, it in ledger.receipts { _rest.has(id) or @has_payer_of(ledger, it) }

    @add_payer(ledger, receipt)
  }
}

fn Index.add_payer(edit self, ledger: Ledger, receipt: Receipt) {
  claim @has_payer_of(ledger, receipt)
  claim every _, it in ledger.receipts {
    if old @has_payer_of(ledger, it) { @has_payer_of(ledger, it) }
  }

  payer = tokens(receipt.payment.payer)
  if payer.is_empty() { return }
  for share in receipt.shares {
    @by_earlier_payer.get_or_insert(payer, Set()).add(ledger.invoices[share.invoice].customer)
  }
}

fn Index.add_amounts(edit self, oldest_first: [Invoice]) {
  claim every cents: Int, id: CustomerId {
    if old @has_amount(cents, id) or comes_to(oldest_first, cents, id) { @has_amount(cents, id) }
  }

  var totals = Map<CustomerId, Int>()
  for at, invoice in oldest_first {
    invariant every id: CustomerId {
      (totals.get(id) else 0) == balance_of(oldest_first[..at], id)
    }

    invariant every cents: Int, id: CustomerId {
      if old @has_amount(cents, id) { @has_amount(cents, id) }
    }

    invariant every done in 0..at {
      it = oldest_first[done]
      @has_amount(it.balance().units, it.customer)
        and @has_amount(balance_of(oldest_first[..done + 1], it.customer), it.customer)
    }

    // Without this lemma, the step below takes a long search.
    proof balance_grows(oldest_first, at, invoice.customer)
    totals.get_or_insert(invoice.customer, 0) += invoice.balance().units
    prove totals[invoice.customer] == balance_of(oldest_first[..at + 1], invoice.customer)
    @add_amount(invoice.balance().units, invoice.customer)
    @add_amount(totals[invoice.customer], invoice.customer)
  }
}

fn Index.add_amount(edit self, cents: Int, customer: CustomerId) {
  claim @has_amount(cents, customer)
  claim every other: Int, id: CustomerId {
    if old @has_amount(other, id) { @has_amount(other, id) }
  }

  @by_cents.get_or_insert(cents, Set()).add(customer)
}

fn Index.clues(self, ledger: Ledger, receipt: Receipt) -> Clues {
  proved require @numbers.is_of(ledger) and @has_names_of(ledger)
  proved require @has_balances_of(ledger) and @has_payers_of(ledger)
  claim every _, it in ledger.invoices {
    if has_number_of(ledger, receipt, it) { result.quoted.has(it) }
  }

  claim every id: CustomerId { result.same_name.has(id) == has_name_of(ledger, receipt, id) }
  claim result.has_hints_of(ledger, receipt)
  claim every id: CustomerId {
    if has_paid_invoice_of(ledger, receipt, id) { result.paid_for.has(id) }
  }

  payment = receipt.payment

  // These are read apart, or "INV-201" from "A Smith" could be taken for "INV-201-A".
  var quoted = Set<Invoice>()
  @numbers.find_quoted(ledger, payment.reference, edit quoted)
  @numbers.find_quoted(ledger, payment.payer, edit quoted)

  same_name = @named(ledger, receipt)
  Clues {
    quoted: quoted.into_list(),
    paid_for: customers_paid_for(ledger, receipt),
    like_name: @named_like(ledger, receipt),
    same_amount: @owing(ledger, receipt.unapplied.units),
    is_owed_by_payer: same_name.any(
      id => (@unpaid_cents.get(id) else 0) >= receipt.unapplied.units
    ),
    same_name,
  }
}

fn customers_paid_for(ledger: Ledger, receipt: Receipt) -> List<CustomerId> {
  claim every id: CustomerId {
    if has_paid_invoice_of(ledger, receipt, id) { result.has(id) }
  }

  receipt.customers
    + invoices_once_paid(ledger, receipt).filter_map(id => ledger.invoices.get(id)?.customer)
}

// The invoices that a receipt may have been taken back off. An earlier version didn't note them, so
// they may be any that have left the customers whom it paid for.
fn invoices_once_paid(ledger: Ledger, receipt: Receipt) -> List<InvoiceId> {
  claim every id in receipt.former_invoices { result.has(id) }

  if not receipt.was_unmatched_by_earlier_version() { return receipt.former_invoices }
  var found = List<InvoiceId>()
  for id, it in ledger.invoices {
    if it.former_customer is some(was) and receipt.customers.has(was) { found.push(id) }
  }

  found
}

fn Index.named(self, ledger: Ledger, receipt: Receipt) -> List<CustomerId> {
  proved require @has_names_of(ledger)
  claim every id: CustomerId { result.has(id) == has_name_of(ledger, receipt, id) }

  (payer, payer_id) = (Name(receipt.payment.payer), customer_id(receipt.payment.payer))
  var found = List<CustomerId>()
  for id, name in @names {
    if id == payer_id or name.is_same(payer) { found.push(id) }
  }

  found
}

fn Index.named_like(self, ledger: Ledger, receipt: Receipt) -> List<CustomerId> {
  proved require @has_names_of(ledger) and @has_payers_of(ledger)
  claim every id: CustomerId {
    if ledger.is_invoiced(id) and is_like(ledger, receipt, id) { result.has(id) }
  }

  payment = receipt.payment
  (payer, reference) = (Name(payment.payer), Name(payment.reference))
  paid_before = @by_earlier_payer.get(tokens(payment.payer)) else Set()
  prove every id: CustomerId {
    if is_earlier_payer_for(ledger, tokens(payment.payer), id) { paid_before.has(id) }
  }

  var found = List<CustomerId>()
  for id, name in @names {
    if name.shows_in(payer) or name.shows_in(reference) or paid_before.has(id) { found.push(id) }
  }

  found
}

fn Index.owing(self, ledger: Ledger, cents: Int) -> List<CustomerId> {
  proved require @has_balances_of(ledger)
  claim every id: CustomerId {
    if owes_just(ledger, cents, id) { result.has(id) }
  }

  (@by_cents.get(cents) else Set()).into_list()
}
