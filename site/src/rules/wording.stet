// Puts a letter into words. It's given only the Letter, and so can't name any other invoice.
import locale
import ./invoice { Invoice }
import ./letter { Letter }
import ./letterhead { Currency, Letterhead }

pub fn opening(letter: Letter, currency: Currency) -> Text {
  match letter.occasion {
    :statement => "Here is what our records show as overdue on your account."
    :reminder => "This is a friendly reminder that the following is now overdue. It may simply "
      + "have been overlooked."
    :call(on_day) => "We called on {locale.date(on_day, :long)} about your account. The following "
      + "is still overdue."
    :promise(still_to_pay, pay_by) => "Thank you for your promise to pay. We look forward to "
      + "receiving {currency.show(still_to_pay)} by {locale.date(pay_by, :long)}, toward the following."
    :broken_promise(pay_by) => "The payment that you promised by {locale.date(pay_by, :long)} "
      + "hasn't reached us in full. The following is still overdue."
    :final_notice => "This is our final notice that the following is overdue."
  }
}

// The paragraphs that follow the list of invoices.
pub fn closing(letter: Letter, from: Letterhead) -> List<Text> {
  request: Text = match letter.occasion {
    :statement => "Please tell us if this doesn't agree with your own records."
    :reminder | :call(_) => "Please arrange payment, or tell us when we can expect it."
    :promise(_, _) => "If anything changes before then, please let us know."
    :broken_promise(_) => "Please pay now, or call us today to agree a new date."
    :final_notice => "Unless we receive payment in full within seven days of this letter, we may "
      + "take further steps to recover it."
  }

  apology: Text =
    "If you've paid in the last few days, thank you, and please disregard this letter."
  [request, from.how_to_pay, apology].filter(it => not it.is_blank())
}

pub fn signature(from: Letterhead) -> List<Text> {
  lines = [from.sender, from.business].filter(it => not it.is_blank())
  if lines.is_empty() { ["Accounts receivable"] } else { lines }
}

// Why an invoice is listed for less than its amount, if it is.
pub fn deductions(invoice: Invoice, currency: Currency) -> Text? {
  credited = invoice.credited + invoice.written_off
  var parts = List<Text>()
  if invoice.paid > 0 { parts.push("{currency.show(invoice.paid)} received") }
  if credited > 0 { parts.push("{currency.show(credited)} credited") }
  if parts.is_empty() { none } else { "after {parts.join(" and ")}" }
}

// The letter as plain text, for an email.
pub fn plain_text(letter: Letter, from: Letterhead) -> Text {
  currency = from.currency
  lines = letter.invoices.map(it => {
    why = if deductions(it, currency) is some(words) { " ({words})" } else { "" }
    "- {it.number}, due {locale.date(it.due)}: {currency.show(it.balance())}{why}"
  })

  var paragraphs: List<Text> = ["Dear {letter.to},", opening(letter, currency), lines.join("\n")]
  paragraphs.push("Total overdue: {currency.show(letter.total)}")
  paragraphs.append(closing(letter, from))
  paragraphs.push("Sincerely,\n" + signature(from).join("\n"))
  paragraphs.join("\n\n")
}
