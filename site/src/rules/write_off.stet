import time { Date }
import ./invoice { InvoiceId }
import ./amounts { Amount }

pub type WriteOffId = Int

pub table Reason | label: Str {
  bank_charge    | "bank charge"
  discount       | "discount"
  bad_debt       | "bad debt"
}

// Part of an invoice that will never be paid. The invoice itself has only the sum, so a letter
// can't give the reason.
pub data WriteOff { invoice: InvoiceId, amount: Amount, reason: Reason, date: Date }

pub fn WriteOff.cents_for(self, invoice: InvoiceId) -> Int {
  if @invoice == invoice { @amount.units } else { 0 }
}
