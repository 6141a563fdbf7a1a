// Why a change to the books wasn't made, in words for the bookkeeper.
pub table Refusal   | message: Str {
  gone              | "That's no longer in the books."
  changed           | "Another tab has changed that. Cancel, and open it again."
  duplicate_invoice | "There's already an invoice or a credit note with that number."
  over_receipt      | "That's more than is left of the receipt."
  over_invoice      | "That's more than is left to pay on the invoice."
  over_credit       | "That's more than is left of the credit."
  other_customer    | "Credit can only go to its own customer's invoices."
  no_credit_left    | "Nothing is left of that credit."
  note_in_use       | "That credit note has been applied or refunded. Take it back first."
  receipt_closed    | "That receipt has already been dealt with."
  receipt_in_use    | "Part of that receipt is applied to invoices. Unmatch it first."
  invoice_in_use    | "A receipt is applied to that invoice. Unmatch it first."
  has_credit_note   | "A credit note is applied to that invoice. Take it back first."
  has_write_off     | "That invoice has a write-off. Reverse it first, in the customer's account."
  blank_customer    | "The customer can't be blank."
  note_cant_go      | "A credit note is applied to it, and can't go to another customer. Take that back first."
  account_cant_go   | "Money on account is applied to it, and can't go to another customer. Unmatch that receipt first."
  strands_credit    | "That would leave its customer with credit and no unpaid invoice."
  below_paid        | "The amount can't be less than what has been paid."
  below_settled     | "The amount can't be less than what has been received, credited and written off."
  nothing_overdue   | "This customer has nothing overdue to chase."
  held              | "This customer may already have paid. Match their receipt first."
  has_credit        | "This customer has credit left. Apply or refund it first."
  promise_in_past   | "The promised date can't be in the past."
  promise_too_large | "That's more than is overdue."
  no_letter         | "The books have changed, and that letter should no longer be sent."
}
