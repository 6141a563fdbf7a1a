// Splits pasted text into cells, and guesses what each column holds.
import csv
import ../rules/spacing { tidy }
import ../rules/spelling { tokens }
import ./cells { DateOrder, read_date, read_money }

// A plain "Date" isn't among these, since it's usually the day that the invoice was issued.
const due_headings = """
  duedate datedue dueon due dueby paymentduedate invoiceduedate paymentdue payby
  """

// What's left to pay comes before a total, so that an export's paid invoices aren't chased.
const owed_headings = """
  amountdue invoiceamountdue balancedue openbalance balance outstanding
  amountoutstanding outstandingamount outstandingbalance balanceoutstanding
  remaining amountremaining remainingamount remainingbalance balanceremaining
  amountowed amountowing dueamount totaldue amount total
  """

const payer_headings = """
  payer from name customer counterparty payee description transactiondescription
  """

// The headings that each field goes by, with the best first.
pub table Field | label: Str  | headings: Str {
  number        | "Invoice"   | "invoicenumber invoiceno invoice number num no reference ref"
  customer      | "Customer"  | "customer customername client contactname contact company name"
  due           | "Due date"  | due_headings
  owed          | "Amount"    | owed_headings
  email         | "Email"     | "email emailaddress"
  status        | "Status"    | "status paymentstatus invoicestatus"
  date          | "Date"      | "date transactiondate paymentdate postingdate valuedate received"
  payer         | "Payer"     | payer_headings
  reference     | "Reference" | "reference ref memo details narrative description transactiondescription"
  received      | "Amount"    | "paidin moneyin credit creditamount deposit amount"
}

const known_headings: List<Text> =
  Field.all.flat_map(field => field.headings.words().list().map(it => Text(it)))

pub type Kind = invoices | receipts

// With no header, the columns are taken to be in this order.
pub fn Kind.fields(self) -> List<Field> {
  match self {
    :invoices => [:number, :customer, :due, :owed, :email, :status]
    :receipts => [:date, :payer, :reference, :received]
  }
}

pub data Row { line: Int, cells: List<Text> }
pub data Sheet { header: List<Text>?, rows: List<Row>, is_split_at_commas: Bool }

// Where each field is, for those that the sheet has.
pub type Columns = Map<Field, Int>

pub fn read_sheet(text: Str) -> Sheet {
  separator = if text.trim().has('\t') { '\t' } else { csv.guess_separator(text) }
  leniency = csv.Leniency { quotes: :allow_stray, trim_around_quotes: true }
  repaired = csv.repair(text, separator, leniency)
  var reader = csv.reader(repaired, separator), rows = List<Row>()
  while reader.next() {
    if reader.row.any(it => not it.is_blank()) {
      rows.push(Row { line: reader.line, cells: reader.row })
    }
  }

  header: List<Text>? = if find_header(rows) is some(at) { rows.remove(at).cells } else { none }
  Sheet { header, rows, is_split_at_commas: separator == ',' }
}

// A report may have titles above its header, and a heading such as "30". If its headings aren't
// known, the header is the fullest line of words above the first entry.
fn find_header(rows: [Row]) -> Int? {
  known = rows.find_where(it => it.cells.count(is_known_heading) >= 3 and not it.is_entry())
  if known is not none { return known }

  top = rows[..rows.find_where(it => it.is_entry()) else rows.size]
  fullest = try top
    .filter(row => row.cells.size > 1 and not row.cells.any(it => is_number(it) or is_date(it)))
    .min_by(row => (-row.cells.count(it => not it.is_blank()), row.line))
  top.find(fullest)
}

// The cells, without the spacing and the empty ones at the end, which vary with how it was copied.
pub fn Row.plain_cells(self) -> List<Text> {
  var cells = @cells.map(it => tidy(it))
  while cells.last() == "" { _ = cells.pop() }

  cells
}

fn Row.is_entry(self) -> Bool { @cells.any(is_number) and @cells.any(is_date) }
fn is_number(cell: Str) -> Bool { read_money(cell) is not none }

fn is_date(cell: Str) -> Bool {
  DateOrder.all.any(order => read_date(cell, order) is not none)
}

fn is_known_heading(cell: Str) -> Bool { known_headings.has(plain_heading(cell)) }
fn plain_heading(cell: Str) -> Text { tokens(cell.cut('(').0).join("") }

pub fn Sheet.column_names(self) -> List<Text> {
  width = @header?.size else @rows.map(it => it.cells.size).max() else 0
  List.filled_by(width, index => {
    if @header is some(header) and not header[index].is_blank() { return header[index].trim() }
    "Column {index + 1}"
  })
}

pub fn Sheet.guess_columns(self, kind: Kind) -> Columns {
  var columns = Columns()
  header = @header else {
    width = @column_names().size
    for index, field in kind.fields() {
      if index < width { columns[field] = index }
    }

    return columns
  }

  names = header.map(plain_heading)
  for field in kind.fields() {
    found =
      field.headings.words().list().filter_map(heading => names.find_where(it => it == heading))
    taken = columns.values()
    if found.first_where(it => not taken.has(it)) is some(index) { columns[field] = index }
  }

  columns
}

// The cell that marks a line as money going out, for a bank that gives no minus signs.
pub fn Sheet.debit_mark(self, row: Row) -> Text? {
  for at, heading in try @header {
    mark = tidy(try row.cells.get(at))
    if mark.lower_ascii() is "debit" | "dr"
        and plain_heading(heading) is "type" | "transactiontype" {
      return mark
    }
  }

  none
}

fn speaks_of_status(heading: Str) -> Bool {
  lower = heading.lower_ascii()
  lower.contains("status") or lower.contains("paid") or lower.contains("disput")
}

// The headings to warn of, since their columns may say that an invoice is paid or disputed.
pub fn Sheet.unread_statuses(self, kind: Kind, columns: Columns) -> List<Text> {
  // In a list of invoices, a column with such a heading is either read or named.
  claim if kind == :invoices and @header is some(headings) {
    every at, heading in headings {
      if speaks_of_status(heading) {
        result.has(heading) or any field in kind.fields() { columns.get(field) == at }
      }
    }
  }

  // Nothing else is named.
  claim every named in result {
    kind == :invoices and @header is some(headings) and any at, heading in headings {
      heading == named
        and speaks_of_status(heading)
        and every field in kind.fields() { columns.get(field) != at }
    }
  }

  if kind != :invoices { return [] }
  header = @header else return []
  var unread = List<Text>()
  for index, heading in header {
    is_read = kind.fields().any(field => columns.get(field) == index)
    if speaks_of_status(heading) and not is_read { unread.push(heading) }
  }

  unread
}
