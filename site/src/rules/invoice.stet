import json { Json }
import time { Date }
import unicode
import ./amounts { Amount, Money }

// Both ids come from what was pasted, so "ACME" and "Acme" are one customer, and an invoice that's
// pasted twice is one invoice.
pub type CustomerId = distinct Text
pub type InvoiceId = distinct Text

// Other folders ask twins.stet whom a name stands for.
internal fn customer_id(name: Str) -> CustomerId { CustomerId(key_of(name)) }

pub fn invoice_id(number: Str) -> InvoiceId { InvoiceId(key_of(number)) }

// Saved ids were made this way, so it leaves unusual spaces in.
internal fn key_of(text: Str) -> Text { unicode.name_key(text.words().list().join(" ")) }

pub data Invoice {
  key id: InvoiceId,
  number: Text,
  customer: CustomerId,
  due: Date,
  amount: Amount,
  paid: Money = 0,
  // This is from credit notes alone.
  credited: Money = 0,
  written_off: Money = 0,
  // The customer's objection, for as long as the invoice is disputed.
  dispute: Text? = none,
  // Whose it was until its customer was last corrected, if that has happened.
  former_customer: CustomerId? = none,
}
  where 0 <= paid <= amount
    and 0 <= credited <= amount - paid
    and 0 <= written_off <= amount - paid - credited

pub Invoice is Json

// What's left to pay, for claims to compare a sum with.
pub spec fn Invoice.cents_left(self) -> Int {
  @amount.units - @paid.units - @credited.units - @written_off.units
}

pub fn Invoice.balance(self) -> Money {
  // An invoice's parts equal its amount, to the cent, and none is negative.
  claim @paid + @credited + @written_off + result == @amount
  claim @paid >= 0 and @credited >= 0 and @written_off >= 0 and result >= 0

  @amount - @paid - @credited - @written_off
}

pub fn Invoice.is_open(self) -> Bool { @balance() > 0 }

// Whether money alone has covered it. Any other that has nothing left is only settled.
pub fn Invoice.is_paid(self) -> Bool { @paid == @amount }

pub fn Invoice.is_disputed(self) -> Bool { @dispute is not none }
pub fn Invoice.days_late(self, today: Date) -> Int { time.days_between(@due, today) }

// Whether the invoice is really overdue, so that a letter may ask for it.
pub fn Invoice.is_overdue(self, today: Date) -> Bool {
  @is_open() and not @is_disputed() and @due < today
}
