// Proposes what each receipt pays. It only proposes: the bookkeeper accepts, and the ledger checks.
import ./clues { Unmatched, unmatched_receipts }
import ./invoice { CustomerId, Invoice, InvoiceId }
import ./ledger { Ledger }
import ./amounts { Amount, Money }
import ./receipt { ReceiptId, Share }
import ./refusal { Refusal }
import ./spread { exact_sets, spread }
import ./write_off { WriteOff }

pub table Confidence | label: Str {
  sure               | "Sure"
  likely             | "Likely"
  guess              | "A guess"
}

pub table Basis        | confidence: Confidence | reason: Str {
  reference_and_amount | :sure                  | "The reference and the amount both agree."
  reference            | :likely                | "The reference agrees, but the amount differs."
  amount               | :likely                | "No open invoice of theirs is quoted, but the amount fits."
  one_of_several       | :guess                 | "The amount fits, but it fits other invoices too."
  oldest_first         | :guess                 | "Nothing fits exactly, so this pays the oldest first."
}

pub table Doubt  | warning: Str {
  unknown_payer  | "Only the amount points to this customer."
  other_customer | "It could also be another customer's."
  already_paid   | "It quotes an invoice that's already paid, so it may be a second payment."
  settled        | "It quotes an invoice that was settled by a credit note or a write-off."
  disputed       | "It pays an invoice that's in dispute."
  rival          | "Another receipt fits the same invoice."
}

pub data Proposal { customer: CustomerId, shares: List<Share>, basis: Basis, doubts: List<Doubt> }

pub fn Proposal.confidence(self) -> Confidence {
  if @doubts.is_empty() { @basis.confidence } else { :guess }
}

// What the proposal leaves unpaid on an invoice, if that may be written off as it's accepted. Only
// its last share can fall short.
pub fn Proposal.shortfall(self, ledger: Ledger) -> Share? {
  // Nothing is offered up that the customer's own credit could cover.
  claim if ledger.credit_cents(@customer) > 0 { result is none }

  last = try @shares.last()
  rest = try Amount.of((try ledger.invoices.get(last.invoice)).balance() - last.amount)
  if ledger.has_credit(@customer) { none } else { Share { ..last, amount: rest } }
}

// Applies a receipt as proposed, and writes off the shortfall that the bookkeeper was shown.
pub fn accept_short(edit ledger: Ledger, id: ReceiptId, proposal: Proposal, rest: WriteOff) {
  claim if old ledger.credit_cents(proposal.customer) > 0 { fails }

  shown = Share { invoice: rest.invoice, amount: rest.amount }
  if proposal.shortfall(ledger) != shown { fail Refusal.changed }
  for share in proposal.shares { ledger.apply(id, share) }
  ledger.write_off(rest)
}

pub data Waiting { unmatched: Unmatched, proposal: Proposal? }

pub fn Waiting.is_sure(self) -> Bool { @proposal?.confidence() == :sure }

// Every unmatched receipt, with the oldest first.
pub fn waiting_receipts(ledger: Ledger) -> List<Waiting> {
  var all =
    unmatched_receipts(ledger).map(it => Waiting { unmatched: it, proposal: propose(ledger, it) })
  all.sort_by(it => (it.unmatched.receipt.payment.date, it.unmatched.id))
  flag_rivals(ledger, edit all)
  all
}

fn propose(ledger: Ledger, unmatched: Unmatched) -> Proposal? {
  customer = try likeliest_customer(unmatched)
  open = ledger.open_invoices(customer)
  quoted = unmatched.clues.quoted.filter(it => it.customer == customer and it.is_open())
  (invoices, basis) = choose_invoices(unmatched.receipt.unapplied, quoted, open)
  shares = spread(unmatched.receipt.unapplied, invoices)
  if shares.is_empty() { return none }

  var doubts = doubts_about(unmatched, customer)
  if shares.any(it => ledger.invoices[it.invoice].is_disputed()) { doubts.push(:disputed) }
  Proposal { customer, shares, basis, doubts }
}

// The best kind of clue that points to just one customer decides. An amount or a likeness is enough
// for a hold, but only picks a customer while no name or share says whose the receipt is.
pub fn likeliest_customer(unmatched: Unmatched) -> CustomerId? {
  clues = unmatched.clues
  is_unnamed = clues.same_name.is_empty() and unmatched.receipt.shares.is_empty()
  quoted = clues.quoted.map(it => it.customer)
  for named in [clues.same_name, quoted, clues.paid_for, clues.like_name, clues.same_amount] {
    first = named.first() else continue
    if named.all(it => it == first) and (is_unnamed or unmatched.is_tied_to(first)) { return first }
  }

  none
}

fn choose_invoices(sum: Money, quoted: [Invoice], open: [Invoice]) -> (List<Invoice>, Basis) {
  if not quoted.is_empty() {
    is_exact = quoted.sum(it => it.balance()) == sum
    return (quoted, if is_exact { :reference_and_amount } else { :reference })
  }

  match exact_sets(sum, open) {
    [] => (open.filter(it => not it.is_disputed()), :oldest_first)
    [only] => (only, :amount)
    [first, ..] => (first, :one_of_several)
  }
}

fn doubts_about(unmatched: Unmatched, customer: CustomerId) -> List<Doubt> {
  clues = unmatched.clues
  by_name = if clues.same_name.is_empty() { clues.like_name } else { clues.same_name }
  known = by_name + clues.paid_for
  var doubts = List<Doubt>()
  if known.is_empty() and clues.quoted.is_empty() { doubts.push(:unknown_payer) }
  if clues.quoted.any(it => it.customer != customer)
      or not (known.is_empty() or known.has(customer)) {
    doubts.push(:other_customer)
  }

  paid_by_this = unmatched.receipt.shares.map(it => it.invoice)
  closed = clues.quoted.filter(it => not it.is_open() and not paid_by_this.has(it.id))
  if closed.any(it => it.is_paid()) { doubts.push(:already_paid) }
  if closed.any(it => not it.is_paid()) { doubts.push(:settled) }

  doubts
}

// Marks the proposals that can't all be accepted, since together they'd overpay an invoice. Paying
// the oldest first is no claim on any one invoice, so it casts no doubt on a better match.
fn flag_rivals(ledger: Ledger, edit all: List<Waiting>) {
  var wanted = Map<InvoiceId, Money>()
  for waiting in all {
    proposal = waiting.proposal else continue
    if proposal.basis == :oldest_first { continue }
    for share in proposal.shares { wanted.get_or_insert(share.invoice, 0) += share.amount }
  }

  wanted.retain((id, sum) => sum > ledger.invoices[id].balance())
  for edit waiting in all {
    if edit waiting.proposal is some(proposal)
        and proposal.shares.any(it => wanted.has(it.invoice)) {
      proposal.doubts.push(:rival)
    }
  }
}
