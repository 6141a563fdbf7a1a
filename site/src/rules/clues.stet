// Works out whose each unmatched receipt may be. It errs toward naming too many customers, since
// a letter that waits a day does less harm than one to someone who has paid.
import ./invoice { CustomerId, Invoice, customer_id }
import ./ledger { Ledger }
import ./numbers { Numbers, quotes }
import ./receipt { Receipt, ReceiptId }
import ./spelling { Name, tokens }

pub data Clues {
  // The invoices that the receipt quotes, paid or not, in the order that it quotes them.
  quoted: List<Invoice>,
  // The customers who have the payer's name.
  same_name: List<CustomerId>,
  // Those whose name is like it, or whose invoices this payer has paid before.
  like_name: List<CustomerId>,
  // Those who owe just this sum, on one invoice or on a run of their oldest.
  same_amount: List<CustomerId>,
}

pub data Unmatched { key id: ReceiptId, receipt: Receipt, clues: Clues }

// An amount or a likeness only counts while nothing better says whose the receipt is.
pub fn Unmatched.may_be_from(self, customer: CustomerId) -> Bool {
  is_unnamed = @clues.same_name.is_empty() and @receipt.shares.is_empty()
  @receipt.customers.has(customer)
    or @clues.same_name.has(customer)
    or @clues.quoted.any(invoice => invoice.customer == customer)
    or (is_unnamed and (@clues.like_name.has(customer) or @clues.same_amount.has(customer)))
}

// Whether the payer is this customer, as the books key a name or as a bank may spell it.
pub spec fn has_name_of(ledger: Ledger, receipt: Receipt, customer: CustomerId) -> Bool {
  payer = receipt.payment.payer
  ledger.is_invoiced(customer)
    and (customer_id(payer) == customer or Name(ledger.name_of(customer)).is_same(Name(payer)))
}

// Some banks put the reference in with the payer's name.
pub spec fn has_number_of(ledger: Ledger, receipt: Receipt, invoice: Invoice) -> Bool {
  payment = receipt.payment
  quotes(ledger, payment.reference, invoice) or quotes(ledger, payment.payer, invoice)
}

// The weaker clues: a similar name, an earlier payer, or the sum that's unapplied.
pub spec fn hints_at(ledger: Ledger, receipt: Receipt, customer: CustomerId) -> Bool {
  (name, payment) = (Name(ledger.name_of(customer)), receipt.payment)
  ledger.is_invoiced(customer)
    and (name.shows_in(Name(payment.payer))
      or name.shows_in(Name(payment.reference))
      or has_paid_for(ledger, tokens(payment.payer), customer)
      or owes_just(ledger, receipt.unapplied.units, customer))
}

spec fn has_paid_for(ledger: Ledger, payer: [Text], customer: CustomerId) -> Bool {
  payer.size > 0 and any _, it in ledger.receipts {
    tokens(it.payment.payer) == payer
      and any share in it.shares { ledger.invoices[share.invoice].customer == customer }
  }
}

// A run of their oldest invoices is a clue too, which the claims leave out.
spec fn owes_just(ledger: Ledger, cents: Int, customer: CustomerId) -> Bool {
  cents > 0 and any _, it in ledger.invoices {
    it.customer == customer and it.amount.units - it.paid.units == cents
  }
}

// Whether someone with the payer's very name has at least the unapplied sum left to pay.
pub spec fn is_owed_by_payer(ledger: Ledger, receipt: Receipt) -> Bool {
  any id: CustomerId {
    has_name_of(ledger, receipt, id) and ledger.unpaid_cents(id) >= receipt.unapplied.units
  }
}

pub fn unmatched_receipts(ledger: Ledger) -> List<Unmatched> {
  // None is left out.
  claim every id, receipt in ledger.receipts {
    if receipt.is_unmatched() {
      any found in result { found.id == id and found.receipt == receipt }
    }
  }

  claim every found in result {
    ledger.receipts.get(found.id) == found.receipt and found.receipt.is_unmatched()
  }

  // An exact name silences the weaker clues, so one too many does as much harm as one too few.
  claim every found in result {
    every id: CustomerId {
      found.clues.same_name.has(id) == has_name_of(ledger, found.receipt, id)
    }
  }

  claim every found in result {
    every _, it in ledger.invoices {
      if has_number_of(ledger, found.receipt, it) { found.clues.quoted.has(it) }
    }
  }

  index = Index(ledger)
  var all = List<Unmatched>()
  for id, receipt in ledger.receipts {
    if receipt.is_unmatched() {
      all.push(Unmatched { id, receipt, clues: index.clues(ledger, receipt) })
    }
  }

  all
}

// What the ledger knows, arranged so that each receipt needn't search every invoice.
type Index {
  numbers: Numbers,
  by_cents: Map<Int, Set<CustomerId>> = Map(),
  by_earlier_payer: Map<List<Text>, Set<CustomerId>> = Map(),
  names: Map<CustomerId, Name> = Map(),
}

spec fn Index.has_names_of(self, ledger: Ledger) -> Bool {
  every id: CustomerId {
    if ledger.is_invoiced(id) {
      @names.get(id) == Name(ledger.name_of(id))
    } else {
      not @names.has(id)
    }
  }
}

fn Index.new(ledger: Ledger) -> Index {
  claim result.numbers.is_of(ledger)
  claim result.has_names_of(ledger)

  var index = Index { numbers: Numbers(ledger) }
  invoiced = ledger.invoiced_customers()
  for at, id in invoiced {
    invariant every it: CustomerId { index.names.has(it) == invoiced[..at].has(it) }
    invariant every it, name in index.names { name == Name(ledger.name_of(it)) }

    index.names[id] = Name(ledger.name_of(id))
  }

  for _, receipt in ledger.receipts { index.add_payer(ledger, receipt) }

  open = ledger.invoices.values().filter(it => it.is_open()).sorted_by(it => it.due.day_number())
  index.add_amounts(open)
  index.add_amounts(open.filter(it => not it.is_disputed()))
  index
}

fn Index.add_payer(edit self, ledger: Ledger, receipt: Receipt) {
  payer = tokens(receipt.payment.payer)
  if payer.is_empty() { return }
  for share in receipt.shares {
    @by_earlier_payer.get_or_insert(payer, Set()).add(ledger.invoices[share.invoice].customer)
  }
}

fn Index.add_amounts(edit self, oldest_first: [Invoice]) {
  var totals = Map<CustomerId, Int>()
  for invoice in oldest_first {
    totals.get_or_insert(invoice.customer, 0) += invoice.balance().units
    for cents in [invoice.balance().units, totals[invoice.customer]] {
      @by_cents.get_or_insert(cents, Set()).add(invoice.customer)
    }
  }
}

fn Index.clues(self, ledger: Ledger, receipt: Receipt) -> Clues {
  proved require @numbers.is_of(ledger) and @has_names_of(ledger)
  claim every _, it in ledger.invoices {
    if has_number_of(ledger, receipt, it) { result.quoted.has(it) }
  }

  claim every id: CustomerId { result.same_name.has(id) == has_name_of(ledger, receipt, id) }

  payment = receipt.payment
  (payer, reference) = (Name(payment.payer), Name(payment.reference))

  // These are read apart, or "INV-201" from "A Smith" could be taken for "INV-201-A".
  var quoted = Set<Invoice>()
  @numbers.find_quoted(ledger, payment.reference, edit quoted)
  @numbers.find_quoted(ledger, payment.payer, edit quoted)
  var clues = Clues { quoted: quoted.into_list(), same_name: [], like_name: [], same_amount: [] }

  payer_id = customer_id(payment.payer)
  paid_before = @by_earlier_payer.get(tokens(payment.payer)) else Set()
  owing = @by_cents.get(receipt.unapplied.units) else Set()
  for id, name in @names {
    if id == payer_id or name.is_same(payer) { clues.same_name.push(id) }
    if name.shows_in(payer) or name.shows_in(reference) or paid_before.has(id) {
      clues.like_name.push(id)
    }

    if owing.has(id) { clues.same_amount.push(id) }
  }

  clues
}
