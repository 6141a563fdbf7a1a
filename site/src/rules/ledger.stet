// The invoices, and the receipts, credit notes and write-offs that are set against them.
// The rules that always hold are here, and the queries and changes are in a part for each job.
import json { Json }
import time { Date }
import ./credit_note { CreditNote, CreditNoteId }
import ./invoice { CustomerId, Invoice, InvoiceId, customer_id, invoice_id }
import ./amounts { Amount, Money }
import ./receipt { Closing, Payment, Receipt, ReceiptId, Share }
import ./refusal { Refusal }
import ./spacing { tidy }
import ./write_off { WriteOff, WriteOffId }

part ledger/customers, ledger/invoices, ledger/reassigning
part ledger/receipts, ledger/credit_notes, ledger/write_offs

// A claim about every method says what a change leaves alone, and covers any method that's added
// later. Each exception has claims of its own.
pub type Ledger {
  pub readonly customers: Map<CustomerId, Customer> = Map(),
  pub readonly invoices: Map<InvoiceId, Invoice> = Map(),
  pub readonly receipts: Map<ReceiptId, Receipt> = Map(),
  pub readonly credit_notes: Map<CreditNoteId, CreditNote> = Map(),
  pub readonly write_offs: Map<WriteOffId, WriteOff> = Map(),
  next_receipt: ReceiptId = 1,
  next_write_off: WriteOffId = 1,
}
  // A refused change changes nothing.
  claim every method {
    if fails { identical(self, old self) }
  }

  // Customers

  // Whoever is invoiced keeps the name that a receipt is compared with.
  claim every method {
    every id, was in old @customers { @customers.get(id)?.name == was.name }
  }
  claim every method {
    every id, it in @invoices {
      (old @invoices).get(id)?.customer == it.customer or @customers.has(it.customer)
    }
  }

  // Invoices

  claim every id, invoice in @invoices { invoice.id == id }
  // Its dispute, its terms and its customer each change in only one way.
  claim every method except [set_dispute] {
    every id, was in old @invoices {
      if @invoices.get(id) is some(now) { now.dispute == was.dispute }
    }
  }
  claim every method except [amend_invoice, remove_invoice] {
    every id, was in old @invoices {
      @invoices.get(id) is some(now)
        and (now.number, now.due, now.amount) == (was.number, was.due, was.amount)
    }
  }
  claim every method except [reassign_invoice] {
    every id, was in old @invoices {
      if @invoices.get(id) is some(now) { now.customer == was.customer }
    }
  }

  // Receipts: where their money is

  // What an invoice shows as paid is just what the receipts have applied to it.
  claim every id, invoice in @invoices {
    invoice.paid.units
      == @receipts.values().sum(receipt => receipt.shares.sum(share => share.cents_for(id)))
  }
  // Money only goes to an invoice that exists, and the receipt remembers whose that is.
  claim every _, receipt in @receipts {
    every share in receipt.shares {
      @invoices.get(share.invoice) is some(invoice) and receipt.customers.has(invoice.customer)
    }
  }
  // Money on account only goes to its own customer's invoices.
  claim every _, receipt in @receipts {
    every at, share in receipt.shares {
      if receipt.on_account is some(kept) and at >= kept.earlier_shares {
        @invoices.get(share.invoice)?.customer == kept.customer
      }
    }
  }

  // Receipts: what a change leaves alone

  // Only these methods touch a receipt, so a credit note or a write-off is never a payment.
  claim every method except [
    reassign_invoice,
    add_receipt,
    apply,
    close_receipt,
    keep_on_account,
    unmatch,
    remove_receipt,
  ] { identical(@receipts, old @receipts) }
  // Nothing alters what the bank said: a receipt's amount, date, payer or reference.
  claim every method {
    every id, was in old @receipts {
      if @receipts.get(id) is some(now) { now.payment == was.payment }
    }
  }
  // No hold is lifted on the side, by closing a receipt or by forgetting whom it has paid for.
  claim every method except [reassign_invoice, close_receipt] {
    every id, now in @receipts { now.closing is none or (old @receipts).get(id) == now }
  }
  claim every method except [keep_on_account, unmatch] {
    every id, now in @receipts { now.on_account == (old @receipts).get(id)?.on_account }
  }
  claim every method {
    every id, was in old @receipts {
      if @receipts.get(id) is some(now) { was.customers.all(it => now.customers.has(it)) }
    }
  }
  // Nor does a receipt forget an invoice that it has paid.
  claim every method {
    every id, was in old @receipts {
      every invoice: InvoiceId {
        if was.has_paid(invoice) and @receipts.get(id) is some(now) { now.has_paid(invoice) }
      }
    }
  }
  // A chase remembers receipts by their ids, so none is used again.
  claim every method {
    @next_receipt >= old @next_receipt
      and every id, _ in @receipts { (old @receipts).has(id) or id >= old @next_receipt }
  }
  claim every id, _ in @receipts { id < @next_receipt }

  // Credit notes

  // What an invoice shows as credited is just what the credit notes have applied to it.
  claim every id, invoice in @invoices {
    invoice.credited.units
      == @credit_notes.values().sum(note => note.shares.sum(share => share.cents_for(id)))
  }
  // A credit note only goes to its own customer's invoices.
  claim every _, note in @credit_notes {
    every share in note.shares {
      @invoices.get(share.invoice) is some(invoice) and invoice.customer == note.customer
    }
  }
  // No number is both an invoice's and a credit note's.
  claim every id, _ in @credit_notes { not @invoices.has(id) }
  // Nothing alters what a credit note says, and only its own methods alter where it went.
  claim every method except [remove_credit_note] {
    every id, was in old @credit_notes {
      @credit_notes.get(id) is some(now)
        and (now.number, now.customer, now.amount) == (was.number, was.customer, was.amount)
    }
  }
  claim every method except [
    apply_credit_note,
    refund_credit_note,
    take_back_credit_note,
    remove_credit_note,
  ] {
    every id, was in old @credit_notes { @credit_notes.get(id) == was }
  }

  // Write-offs

  // What an invoice shows as written off is just the sum of its write-offs.
  claim every id, invoice in @invoices {
    invoice.written_off.units == @write_offs.values().sum(it => it.cents_for(id))
  }
  claim every id, it in @write_offs { id < @next_write_off and @invoices.has(it.invoice) }
  // Nothing alters a write-off but reversing it.
  claim every method except [write_off, reverse_write_off] {
    identical(@write_offs, old @write_offs)
  }

pub Ledger is Json

pub fn Ledger.new() -> Ledger { Ledger {} }
