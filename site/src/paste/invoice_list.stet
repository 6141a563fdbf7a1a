// Judges a list of invoices and credit notes. Each line is read by itself, then compared with the
// books and the lines above it, and last with what the whole list adds. Its first fault decides.
import ../rules/invoice { InvoiceId, invoice_id }
import ../rules/ledger { Ledger, PastedCreditNote, PastedInvoice }
import ../rules/letterhead { Currency }
import ../rules/twins { Twins, is_name_of }
import ./cells { may_be_in, read_email }
import ./outcome { Outcome, already_in_books, is_allowed, may_add, not_in }
import ./reading { Reading, Unreadable, as_amount, require_one_line }
import ./sheet { Row }
import ./status { is_status_word, read_status }

// What a line says by itself.
type Line = unreadable(why: Text) | settled(InvoiceId) | open(InvoiceId, Item)
type Item = invoice(PastedInvoice) | credit_note(PastedCreditNote)

pub fn judge_invoice_list(reading: Reading, ledger: Ledger, currency: Currency) -> List<Outcome> {
  claim result.size == reading.sheet.rows.size
  claim every at, row in reading.sheet.rows {
    is_allowed(reading, row, :invoices, result[at]) and may_add(reading, row, currency, result[at])
  }

  (numbers, names) = (Twins.of_numbers(ledger), Twins.of_names(ledger))
  var taken = Set<InvoiceId>(), all = List<Outcome>()
  for at, row in reading.sheet.rows {
    line = read_line(reading, row, numbers, names) catch e { Line.unreadable(e.why) }
    outcome: Outcome = match line {
      :unreadable(why) => :problem(why)
      :settled(id) => compare_settled(ledger, id)

      // The currency only matters for a sum that isn't in the books yet.
      :open(id, _)
        if not ledger.has_number(id) and not may_be_in(currency, reading.cell(row, :owed)) =>
          not_in(currency)
      :open(id, item) => compare_open(ledger, id, item, edit taken)
    }

    prove is_allowed(reading, row, :invoices, outcome) and may_add(reading, row, currency, outcome)
    all.push(outcome)
  }

  flag_contradictions(all, reading.sheet.rows.map(row => invoice_id(reading.cell(row, :number))))
}

fn read_line(reading: Reading, row: Row, numbers: Twins, names: Twins) -> Line {
  require_one_line(row)
  number = numbers.find(reading.required(row, :number))
  customer = names.find(reading.required(row, :customer))
  owed = reading.money(row, :owed)
  (written, address) = (reading.cell(row, :status), reading.cell(row, :email))

  // With no header, a fifth column is taken for the email, but may be the status.
  if is_status_word(address) and reading.columns.get(:email) != reading.columns.get(:status) {
    fail Unreadable { why: "“{address}” isn't an email address. Choose its column for Status" }
  }

  (id, status) = (invoice_id(number), read_status(written))
  if owed == 0 or status == :nothing_to_pay { return :settled(id) }
  if status is none {
    fail Unreadable { why: "The status “{written}” isn't known" }
  }

  email = read_email(address)
  if owed < 0 {
    if status == :disputed {
      fail Unreadable { why: "A credit note can't be added while it's disputed" }
    }

    amount = as_amount(owed.abs())
    return :open(id, :credit_note(PastedCreditNote { number, customer, amount, email }))
  }

  (due, amount) = (reading.date(row, :due), as_amount(owed))
  dispute: Text? = if status == :disputed { "Marked as disputed in your list" } else { none }
  :open(id, :invoice(PastedInvoice { number, customer, due, amount, email, dispute }))
}

fn compare_settled(ledger: Ledger, id: InvoiceId) -> Outcome {
  if ledger.invoices.get(id) is some(known) and known.is_open() {
    :problem("Settled here, but open in the books. Match its receipt, or delete it")
  } else if ledger.credit_notes.get(id) is some(known) and known.left > 0 {
    :problem("Settled here, but has credit left in the books. Apply it, or delete it")
  } else {
    :skipped("Nothing to pay")
  }
}

// `taken` has the numbers of the lines above that came this far.
fn compare_open(ledger: Ledger, id: InvoiceId, item: Item, edit taken: Set<InvoiceId>) -> Outcome {
  is_first = taken.add(id)

  // This comes before any other difference, since it's what keeps the invoice out of a letter.
  is_undisputed_debt = ledger.invoices.get(id) is some(it) and it.is_open() and not it.is_disputed()
  if item is :invoice(pasted) and pasted.dispute is not none and is_undisputed_debt {
    return :problem("Disputed here, but not in the books. Dispute it from Invoices")
  }

  if not is_first { return :problem("An earlier line has the same number") }
  match item {
    :invoice(pasted) => compare_invoice(ledger, id, pasted)
    :credit_note(pasted) => compare_credit_note(ledger, id, pasted)
  }
}

fn compare_invoice(ledger: Ledger, id: InvoiceId, pasted: PastedInvoice) -> Outcome {
  if ledger.credit_notes.has(id) {
    return :problem("A credit note in the books has that number")
  }

  known = ledger.invoices.get(id) else return :invoice(pasted)
  agrees = is_name_of(ledger, known.customer, pasted.customer)
    and known.due == pasted.due
    and (known.amount == pasted.amount or known.balance() == pasted.amount)
  repeated(agrees)
}

fn compare_credit_note(ledger: Ledger, id: InvoiceId, pasted: PastedCreditNote) -> Outcome {
  if ledger.invoices.has(id) { return :problem("An invoice in the books has that number") }
  known = ledger.credit_notes.get(id) else return :credit_note(pasted)
  agrees = is_name_of(ledger, known.customer, pasted.customer)
    and (known.amount == pasted.amount or known.left == pasted.amount)
  repeated(agrees)
}

fn repeated(agrees: Bool) -> Outcome {
  if agrees { already_in_books() } else { :problem("In the books with other details") }
}

// Flags the skipped lines whose number another line adds. `ids` has each line's number.
fn flag_contradictions(outcomes: [Outcome], ids: [InvoiceId]) -> List<Outcome> {
  require ids.size == outcomes.size
  claim result.size == outcomes.size
  claim every at, it in result {
    it == outcomes[at] or (outcomes[at] is :skipped(_) and it is :problem(_))
  }

  claim every at, it in result {
    every other in outcomes {
      if other.number() == ids[at] { it is not :skipped(_) }
    }
  }

  var added = Set<InvoiceId>()
  for outcome in outcomes {
    if outcome.number() is some(id) { added.add(id) }
  }

  List.filled_by(outcomes.size, at => match outcomes[at] {
    :skipped(_) if added.has(ids[at]) => :problem("Settled here, but another line would add it")
    else => outcomes[at]
  })
}
