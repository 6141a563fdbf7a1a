// Treats credit notes and money on account alike, and proposes where each should go.
import time { Date }
import ./credit_note { CreditNote, CreditNoteId }
import ./invoice { CustomerId }
import ./ledger { Ledger }
import ./amounts { Money }
import ./receipt { Payment, Receipt, ReceiptId, Share }
import ./spread { spread }

pub type CreditId = note(CreditNoteId) | receipt(ReceiptId)
pub type Source = note(number: Text) | receipt(Payment)

pub data Credit {
  key id: CreditId,
  source: Source,
  customer: CustomerId,
  shares: List<Share>,
  refunded: Money,
  left: Money,
}

pub fn Credit.used(self) -> Money { @shares.sum(it => it.amount) }
pub fn Credit.amount(self) -> Money { @used() + @refunded + @left }

// Every credit, including those that are used up.
pub fn credits_in(ledger: Ledger) -> List<Credit> {
  // The list shows each customer just the credit that holds them.
  claim every id: CustomerId {
    result.filter(it => it.customer == id).sum(it => it.left.units) == ledger.credit_cents(id)
  }

  var all = List<Credit>()
  for id, note in ledger.credit_notes { all.push(from_note(id, note)) }
  for id, receipt in ledger.receipts {
    if from_receipt(id, receipt) is some(credit) { all.push(credit) }
  }

  all
}

fn from_note(id: CreditNoteId, note: CreditNote) -> Credit {
  Credit {
    id: :note(id),
    source: :note(note.number),
    customer: note.customer,
    shares: note.shares,
    refunded: note.refunded,
    left: note.left,
  }
}

fn from_receipt(id: ReceiptId, receipt: Receipt) -> Credit? {
  kept = try receipt.on_account
  left: Money = if receipt.closing is none { receipt.unapplied } else { 0 }
  Credit {
    id: :receipt(id),
    source: :receipt(receipt.payment),
    customer: kept.customer,
    shares: receipt.shares[kept.earlier_shares..],
    refunded: receipt.unapplied - left,
    left,
  }
}

// The credit that's left to customers who have something overdue.
pub fn credits_waiting(ledger: Ledger, today: Date) -> List<Credit> {
  var late = Set<CustomerId>()
  for _, invoice in ledger.invoices {
    if invoice.is_overdue(today) { late.add(invoice.customer) }
  }

  credits_in(ledger).filter(it => it.left > 0 and late.has(it.customer))
}

// Their undisputed unpaid invoices, with the earliest due first.
pub fn Credit.proposal(self, ledger: Ledger) -> List<Share> {
  spread(@left, ledger.open_invoices(@customer).filter(it => not it.is_disputed()))
}

pub fn apply_credit(edit ledger: Ledger, id: CreditId, shares: [Share]) {
  for share in shares {
    match id {
      :note(note) => ledger.apply_credit_note(note, share)
      :receipt(receipt) => ledger.apply(receipt, share)
    }
  }
}

pub fn refund_credit(edit ledger: Ledger, id: CreditId) {
  match id {
    :note(note) => ledger.refund_credit_note(note)
    :receipt(receipt) => ledger.close_receipt(receipt, :refunded)
  }
}
