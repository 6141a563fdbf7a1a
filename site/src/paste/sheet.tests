table Title | cells: Str {
  plain     | "Open invoices"
  padded    | "Open invoices||||"
  two_cells | "Fern|Invoice list"
  dated     | "Date|2027-03-01"
  balance   | "Balance|2/27/2027|9000.00"
}

table Extra | heading: Str {
  blank     | ""
  notes     | "Notes"
  days      | "30"
  as_of     | "1 Mar 2027"
}

type Titles = List<Title> where it.size <= 4

test "a header is found whatever is above it or beside it, and no other line is lost" (
  titles: Titles,
  extra: Extra,
) {
  header: List<Text> = ["Invoice", "Customer", "Due date", "Amount", "Status", extra.heading]
  lines = titles.map(it => Text(it.cells)) + [header.join("|"), "B-1|Ash|2027-01-20|10|Paid|"]
  pasted = read_sheet(lines.join("\n").replace("|", each(",", ";", "\t")))
  expect pasted.header == header and pasted.rows.size == lines.size - 1
}

test "a status among unknown headings is warned of, under a title too" {
  title = each("", "Debtors", "Debtors,,,,", "Fern,Debtors")
  pasted = read_sheet("{title}\nDoc,Debtor,Payable,Gross,Doc status\nB-1,Ash,2027-01-20,10,Paid")
  expect pasted.unread_statuses(:invoices, pasted.guess_columns(:invoices)) == ["Doc status"]
}

test "with no header, no line is taken for one" {
  odd = each("2027-02-02,Customer,Invoice,100,Credit", "Pending,Oak,see note,n/a")
  expect read_sheet("2027-02-01,Oak,A1,10\n{odd}").header is none
}
