table Title | cells: Str {
  plain     | "Open invoices"
  padded    | "Open invoices||||"
  two_cells | "Fern|Invoice list"
  dated     | "Date|2027-03-01"
  balance   | "Balance|2/27/2027|9000.00"
}

table Extra | heading: Str {
  blank     | ""
  notes     | "Notes"
  days      | "30"
  as_of     | "1 Mar 2027"
}

type Titles = List<Title> where it.size <= 4

test "a header is found whatever is above it or beside it, and no other line is lost" (
  titles: Titles,
  extra: Extra,
) {
  header: List<Text> = ["Invoice", "Customer", "Due date", "Amount", "Status", extra.heading]
  lines = titles.map(it => Text(it.cells)) + [header.join("|"), "B-1|Ash|2027-01-20|10|Paid|"]
  pasted = read_sheet(lines.join("\n").replace("|", each(",", ";", "\t")))
  expect pasted.header == header and pasted.rows.size == lines.size - 1
}

test "a status among unknown headings is warned of, under a title too" {
  title = each("", "Debtors", "Debtors,,,,", "Fern,Debtors")
  pasted = read_sheet("{title}\nDoc,Debtor,Payable,Gross,Doc status\nB-1,Ash,2027-01-20,10,Paid")
  expect pasted.unread_statuses(:invoices, pasted.guess_columns(:invoices)) == ["Doc status"]
}

test "a heading about payment or dispute is warned of, in any capitals, until it's read" {
  heading =
    each("Paid", "AMOUNT PAID", "Unpaid", "Sum (paid)", "Disputed?", "In disPUTE", "Disputing")
  pasted = read_sheet("Invoice,Customer,Due date,Amount,{heading},Payment terms")
  var columns = pasted.guess_columns(:invoices)
  expect pasted.unread_statuses(:invoices, columns) == [heading]
  columns[:owed] = 4
  expect pasted.unread_statuses(:invoices, columns) == []
}

test "with no header, no line is taken for one" {
  odd = each("2027-02-02,Customer,Invoice,100,Credit", "Pending,Oak,see note,n/a")
  expect read_sheet("2027-02-01,Oak,A1,10\n{odd}").header is none
}

test "a Transaction Description is read as a Description is" {
  others = each("Date,Amount", "Date,Amount,Payer", "Date,Amount,Memo", "Date,Amount,Name,Ref")
  [long, short] = ["TRANSACTION DESCRIPTION", "Description"].map(it => {
    read_sheet("{others},{it}").guess_columns(:receipts)
  }) else panic("there are two")

  expect long == short and long.has(:payer)
}

const other_dates: List<Text> = ["Date", "Invoice date", "Issued", "Date paid"]

const due_dates: List<Text> = [
  "Due", "Due date", "Date due", "Due on", "Due by", "Payment due", "Payment due date",
  "Invoice due date", "Pay by",
]

const totals: List<Text> = ["Amount", "Total"]

const balances: List<Text> = [
  "Amount due", "Balance", "Balance due", "Open balance", "Outstanding", "Amount outstanding",
  "Outstanding amount", "Outstanding balance", "Balance outstanding", "Remaining",
  "Amount remaining", "Remaining amount", "Remaining balance", "Balance remaining", "Amount owed",
  "Amount owing", "Due amount", "Total due",
]

// Which of two headings is read for a field, with each of them first in turn.
fn guessed(field: Field, one: Text, other: Text) -> Text? {
  pair = each([one, other], [other, one])
  pasted = read_sheet("Invoice,Customer,{pair.join(",")}")
  pasted.column_names()[try pasted.guess_columns(:invoices).get(field)]
}

test "the due date comes from a column that says so, or from none" {
  other = other_dates[each(0..other_dates.size)]
  due = due_dates.get(each(0..=due_dates.size))
  expect guessed(:due, other, due else "Deadline") == due
}

test "a balance is taken before a total" {
  balance = balances[each(0..balances.size)]
  expect guessed(:owed, totals[each(0..totals.size)], balance) == balance
}
