// Decides what becomes of each pasted line. No line is dropped without a reason.
import time { Date }
import ../rules/invoice { InvoiceId, invoice_id }
import ../rules/ledger { Ledger, PastedCreditNote, PastedInvoice }
import ../rules/letterhead { Currency }
import ../rules/amounts { Amount, Money }
import ../rules/receipt { Payment }
import ../rules/spacing { tidy }
import ../rules/twins { Twins, is_name_of }
import ./cells { DateOrder, guess_order, may_be_in, read_date, read_email, read_money }
import ./repeats { BankLine, Likeness, find_repeats }
import ./sheet { Columns, Field, Kind, Row, Sheet }
import ./status { Status, is_status_word, read_status }

// A line that's skipped needs no attention, and one that's a problem does.
pub type Outcome =
  | invoice(PastedInvoice)
  | credit_note(PastedCreditNote)
  | receipt(Payment)
  | skipped(Text)
  | problem(Text)

pub data Reading { sheet: Sheet, columns: Columns, order: DateOrder }

// The guesses that the bookkeeper has overruled.
pub data Picks { columns: Map<Field, Int?> = Map(), order: DateOrder? = none }

// Guesses the columns and the order of dates, except for those that have been picked. `usual` is
// the order in which the bookkeeper writes dates.
pub fn Reading.new(sheet: Sheet, kind: Kind, picks: Picks, usual: DateOrder) -> Reading {
  var columns = sheet.guess_columns(kind)
  for field, index in picks.columns {
    if index is some(chosen) { columns[field] = chosen } else { _ = columns.swap_remove(field) }
  }

  var reading = Reading { sheet, columns, order: usual }
  dates = sheet.rows.map(row => reading.cell(row, if columns.has(:due) { :due } else { :date }))
  reading.order = picks.order else guess_order(dates, usual)
  reading
}

type Unreadable { why: Text }

pub fn Outcome.is_new(self) -> Bool { self is :invoice(_) | :credit_note(_) | :receipt(_) }

// The number that a line would take in the books.
fn Outcome.number(self) -> InvoiceId? {
  match self {
    :invoice(invoice) => invoice_id(invoice.number)
    :credit_note(note) => invoice_id(note.number)
    :receipt(_) | :skipped(_) | :problem(_) => none
  }
}

fn Outcome.payment(self) -> Payment? {
  if self is :receipt(payment) { payment } else { none }
}

// What may become of one line.
spec fn Reading.allows(self, row: Row, kind: Kind, outcome: Outcome) -> Bool {
  opaque

  // A status is never passed over for being in the Email column.
  has_stray_status = kind == :invoices
    and is_status_word(@cell(row, :email))
    and @columns.get(:email) != @columns.get(:status)

  // A line only becomes a debt if its status says that it's to be paid, or else as a disputed one.
  // Only a negative sum makes a credit note, and only a positive one makes a debt.
  match outcome {
    :invoice(invoice) => not has_stray_status
      and read_status(@cell(row, :status))
        == (if invoice.dispute is none { Status.to_be_paid } else { Status.disputed })
      and read_money(@cell(row, :owed))?.units == invoice.amount.units
    :credit_note(note) => not has_stray_status
      and read_status(@cell(row, :status)) == :to_be_paid
      and read_money(@cell(row, :owed))?.units == -note.amount.units
    :receipt(_) | :skipped(_) => not has_stray_status
    :problem(_) => true
  }
}

// No sum is added if it's marked as another currency, or as money going out.
spec fn Reading.may_add(self, row: Row, currency: Currency, outcome: Outcome) -> Bool {
  opaque
  match outcome {
    :invoice(_) | :credit_note(_) => may_be_in(currency, @cell(row, :owed))
    :receipt(_) => may_be_in(currency, @cell(row, :received)) and @sheet.debit_mark(row) is none
    :skipped(_) | :problem(_) => true
  }
}

// Gives an outcome for each of the sheet's rows.
pub fn Reading.outcomes(self, kind: Kind, ledger: Ledger, currency: Currency) -> List<Outcome> {
  claim result.size == @sheet.rows.size
  claim every at, row in @sheet.rows { @allows(row, kind, result[at]) }
  claim every at, row in @sheet.rows { @may_add(row, currency, result[at]) }

  // When a line adds an invoice or a credit note, no other with its number is passed over in
  // silence.
  claim every at, row in @sheet.rows {
    every other in result {
      if other.number() == invoice_id(@cell(row, :number)) { result[at] is not :skipped(_) }
    }
  }

  (numbers, names) = (Twins.of_numbers(ledger), Twins.of_names(ledger))
  alone = @sheet.rows.map(row => @read_alone(row, kind, ledger, numbers, names))
  lines = List.filled_by(alone.size, at => alone[at].payment()
    .map(it => BankLine { payment: it, debit_mark: @sheet.debit_mark(@sheet.rows[at]) }))
  repeats = find_repeats(lines, ledger)
  var seen = Seen {}, all = List<Outcome>()
  for at, row in @sheet.rows {
    all.push(@outcome(row, kind, alone[at], repeats[at], ledger, currency, edit seen))
  }

  flag_contradictions(all, @sheet.rows.map(row => invoice_id(@cell(row, :number))))
}

// What a line says, before it's compared with the others or checked for being a repeat.
fn Reading.read_alone(
  self,
  row: Row,
  kind: Kind,
  ledger: Ledger,
  numbers: Twins,
  names: Twins,
) -> Outcome {
  claim @allows(row, kind, result)

  @read_row(row, kind, ledger, numbers, names) catch e { Outcome.problem(e.why) }
}

fn Reading.outcome(
  self,
  row: Row,
  kind: Kind,
  alone: Outcome,
  repeat: Likeness?,
  ledger: Ledger,
  currency: Currency,
  edit seen: Seen,
) -> Outcome {
  proved require @allows(row, kind, alone)
  claim @allows(row, kind, result) and @may_add(row, currency, result)

  // The currency only matters for a sum that isn't in the books yet.
  match alone {
    :invoice(invoice) => if ledger.has_number(invoice_id(invoice.number))
        or may_be_in(currency, @cell(row, :owed)) {
      seen.check_invoice(ledger, invoice)
    } else {
      not_in(currency)
    }
    :credit_note(note) => if ledger.has_number(invoice_id(note.number))
        or may_be_in(currency, @cell(row, :owed)) {
      seen.check_credit_note(ledger, note)
    } else {
      not_in(currency)
    }
    :receipt(_) => match repeat {
      some(:same_line) | some(:same_details) => :skipped("Already in the books")
      some(:read_otherwise) => :problem("In the books with another date or amount")
      some(:doubtful) => :problem(
        "May be a receipt that's in the books. If it isn't, delete that one and paste both"
      )
      none => if @sheet.debit_mark(row) is some(mark) {
        :problem("“{mark}” marks this as money going out")
      } else if may_be_in(currency, @cell(row, :received)) {
        alone
      } else {
        not_in(currency)
      }
    }
    :skipped(_) | :problem(_) => alone
  }
}

fn not_in(currency: Currency) -> Outcome {
  :problem("The amount isn't in {currency.code}. Check the currency in Settings")
}

// Flags the skipped lines whose number another line adds. `ids` has each line's number.
fn flag_contradictions(outcomes: [Outcome], ids: [InvoiceId]) -> List<Outcome> {
  require ids.size == outcomes.size
  claim result.size == outcomes.size
  claim every at, it in result {
    it == outcomes[at] or (outcomes[at] is :skipped(_) and it is :problem(_))
  }

  claim every at, it in result {
    every other in outcomes {
      if other.number() == ids[at] { it is not :skipped(_) }
    }
  }

  var added = Set<InvoiceId>()
  for outcome in outcomes {
    if outcome.number() is some(id) { added.add(id) }
  }

  List.filled_by(outcomes.size, at => match outcomes[at] {
    :skipped(_) if added.has(ids[at]) => :problem("Settled here, but another line would add it")
    else => outcomes[at]
  })
}

pub fn add_all(edit ledger: Ledger, outcomes: [Outcome]) {
  // A paste changes nothing that's in the books, so it can't resolve a dispute.
  claim every id, known in old ledger.invoices { ledger.invoices.get(id) == known }
  claim every id, known in old ledger.receipts { ledger.receipts.get(id) == known }
  claim every id, known in old ledger.credit_notes { ledger.credit_notes.get(id) == known }

  // Any other invoice comes from a line that was accepted, and is disputed if that line is.
  claim every id, added in ledger.invoices {
    (old ledger.invoices).has(id) or any outcome in outcomes {
      outcome is :invoice(invoice)
        and invoice_id(invoice.number) == id
        and invoice.dispute == added.dispute
    }
  }

  // None of those lines is left out.
  claim if succeeds {
    every outcome in outcomes {
      if outcome is :invoice(invoice) {
        ledger.invoices.get(invoice_id(invoice.number)) is some(it)
          and it.dispute == invoice.dispute
      }
    }
  }

  // Nor is a receipt, which arrives unmatched.
  claim if succeeds {
    every outcome in outcomes {
      if outcome is :receipt(payment) {
        any id, it in ledger.receipts {
          not (old ledger.receipts).has(id) and it.payment == payment and it.is_unmatched()
        }
      }
    }
  }

  // Nor is a credit note, which arrives with all of it left.
  claim if succeeds {
    every outcome in outcomes {
      if outcome is :credit_note(note) {
        ledger.credit_notes.get(invoice_id(note.number)) is some(it)
          and it.customer == note.owner()
          and it.left == note.amount
      }
    }
  }

  for outcome in outcomes {
    match outcome {
      :invoice(invoice) => ledger.add_invoice(invoice)
      :credit_note(note) => ledger.add_credit_note(note)
      :receipt(payment) => ledger.add_receipt(payment)
      :skipped(_) | :problem(_) => {}
    }
  }
}

pub fn Reading.cell(self, row: Row, field: Field) -> Text {
  index = @columns.get(field) else return ""
  tidy(row.cells.get(index) else return "")
}

fn Reading.read_row(
  self,
  row: Row,
  kind: Kind,
  ledger: Ledger,
  numbers: Twins,
  names: Twins,
) -> Outcome {
  // A spreadsheet doesn't escape quotation marks, so two stray ones swallow the lines between them.
  if row.cells.any(it => it.has('\t') and it.has('\n')) {
    fail Unreadable { why: "A quotation mark has joined this line to the next. Remove it" }
  }

  match kind {
    :invoices => @read_invoice(row, ledger, numbers, names)
    :receipts => @read_receipt(row)
  }
}

fn Reading.read_invoice(self, row: Row, ledger: Ledger, numbers: Twins, names: Twins) -> Outcome {
  number = numbers.find(@required(row, :number))
  customer = names.find(@required(row, :customer))
  owed = @money(row, :owed)
  (written, address) = (@cell(row, :status), @cell(row, :email))

  // With no header, a fifth column is taken for the email, but may be the status.
  if is_status_word(address) and @columns.get(:email) != @columns.get(:status) {
    fail Unreadable { why: "“{address}” isn't an email address. Choose its column for Status" }
  }

  status = read_status(written)
  if owed == 0 or status == :nothing_to_pay {
    if ledger.invoices.get(invoice_id(number)) is some(known) and known.is_open() {
      return :problem("Settled here, but open in the books. Match its receipt, or delete it")
    }

    if ledger.credit_notes.get(invoice_id(number)) is some(known) and known.left > 0 {
      return :problem("Settled here, but has credit left in the books. Apply it, or delete it")
    }

    return :skipped("Nothing to pay")
  }

  if status is none {
    fail Unreadable { why: "The status “{written}” isn't known" }
  }

  email = read_email(address)
  if owed < 0 {
    if status == :disputed {
      return :problem("A credit note can't be added while it's disputed")
    }

    return :credit_note(PastedCreditNote { number, customer, amount: as_amount(owed.abs()), email })
  }

  dispute: Text? = if status == :disputed { "Marked as disputed in your list" } else { none }
  :invoice(PastedInvoice {
    number,
    customer,
    due: @date(row, :due),
    amount: as_amount(owed),
    email,
    dispute,
  })
}

fn Reading.read_receipt(self, row: Row) -> Outcome {
  date = @date(row, :date)
  if @is_blank_in_full_row(row, :received) or @money(row, :received) <= 0 {
    return :skipped("No money came in")
  }

  :receipt(Payment {
    date,
    payer: @cell(row, :payer),
    reference: @cell(row, :reference),
    amount: as_amount(@money(row, :received)),
    cells: row.plain_cells(),
  })
}

// A bank leaves its "Paid in" cell empty on a line for money that went out.
fn Reading.is_blank_in_full_row(self, row: Row, field: Field) -> Bool {
  @sheet.header?.size == row.cells.size and @columns.has(field) and @cell(row, field).is_empty()
}

fn Reading.required(self, row: Row, field: Field) -> Text {
  text = @cell(row, field)
  if text.is_empty() {
    fail Unreadable { why: "The {field.label.lower_ascii()} is missing" }
  }

  text
}

fn Reading.date(self, row: Row, field: Field) -> Date {
  read_date(@required(row, field), @order) else fail Unreadable { why: "The date can't be read" }
}

fn Reading.money(self, row: Row, field: Field) -> Money {
  text = @required(row, field)
  if @has_split_cell(row, @columns[field]) {
    fail Unreadable { why: "A cell seems to be split in two. Put it in quotes" }
  }

  read_money(text) else fail Unreadable { why: "The amount can't be read" }
}

// Between commas, 1,250.00 would otherwise be read as 1.
fn Reading.has_split_cell(self, row: Row, amount_at: Int) -> Bool {
  spare = row.cells[min(@sheet.header?.size else row.cells.size, row.cells.size)..]
  if spare.any(it => not it.is_blank()) { return true }
  if not @sheet.is_split_at_commas { return false }

  (amount, next) = (row.cells[amount_at], (row.cells.get(amount_at + 1) else "").trim())
  is_number_next = next.get(0)?.is_digit() == true or read_money(next) is not none
  may_go_on = is_number_next and not amount.has('.')
  if @sheet.header is none { return may_go_on }

  // The split may have pushed an empty cell past the end of the header.
  if not spare.is_empty() {
    return may_go_on or (amount_at > 0 and is_one_amount(row.cells[amount_at - 1], amount))
  }

  // In a line that fits, the next cell may be a sum of its own, unless it's read as something else.
  @columns.values().has(amount_at + 1) and next.has('.') and is_one_amount(amount, next)
}

fn is_one_amount(left: Str, right: Str) -> Bool { read_money("{left},{right}") is not none }

fn as_amount(money: Money) -> Amount {
  Amount.of(money) else fail Unreadable { why: "The amount is too large" }
}

// Catches what's already in the books, so that pasting an export twice does no harm.
type Seen { numbers: Set<InvoiceId> = Set() }

fn Seen.check_invoice(edit self, ledger: Ledger, invoice: PastedInvoice) -> Outcome {
  id = invoice_id(invoice.number)
  is_first = @numbers.add(id)
  is_undisputed_debt = ledger.invoices.get(id) is some(it) and it.is_open() and not it.is_disputed()

  // This comes before any other difference, since it's what keeps the invoice out of a letter.
  if invoice.dispute is not none and is_undisputed_debt {
    return :problem("Disputed here, but not in the books. Dispute it from Invoices")
  }

  if not is_first { return :problem("An earlier line has the same number") }
  if ledger.credit_notes.has(id) {
    return :problem("A credit note in the books has that number")
  }

  known = ledger.invoices.get(id) else return :invoice(invoice)
  agrees = is_name_of(ledger, known.customer, invoice.customer)
    and known.due == invoice.due
    and (known.amount == invoice.amount or known.balance() == invoice.amount)
  repeated(agrees)
}

fn Seen.check_credit_note(edit self, ledger: Ledger, note: PastedCreditNote) -> Outcome {
  id = invoice_id(note.number)
  if not @numbers.add(id) { return :problem("An earlier line has the same number") }
  if ledger.invoices.has(id) { return :problem("An invoice in the books has that number") }
  known = ledger.credit_notes.get(id) else return :credit_note(note)
  agrees = is_name_of(ledger, known.customer, note.customer)
    and (known.amount == note.amount or known.left == note.amount)
  repeated(agrees)
}

fn repeated(agrees: Bool) -> Outcome {
  if agrees {
    :skipped("Already in the books")
  } else {
    :problem("In the books with other details")
  }
}
