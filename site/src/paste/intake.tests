import ../rules/book { Book }
import ../rules/helpers { day, payment, share, small_ledger }
import ../rules/letter { draft }
import ../rules/twins { customer_named }
import ./sheet { read_sheet }
import ./steps { paste }

test "columns are found by their headings, and the balance is preferred to the total" {
  var books = Ledger()
  expect paste(edit books, :invoices, [
    "Client\tDate\tDue Date\tInvoice #\tTotal\tAmount due (USD)\tE-mail\tStatus",
    "Oak, Ash & Co\t1/1/27\t1/2/27\tA1\t2,000.00\t1,250.00\tap@oak.example\tOpen",
    "Elm\t1/1/27\t1/2/27\tA2\t50.00\t0.00\t\t",
    "Elm\t1/1/27\t1/2/27\tA3\t50.00\t50.00\t\tVoid",
  ])
    == [
      "A1|Oak, Ash & Co|2027-02-01|1250.00|ap@oak.example",
      "skipped: Nothing to pay",
      "skipped: Nothing to pay",
    ]
}

test "each line that can't be used says why" {
  var books = small_ledger()
  expect paste(edit books, :invoices, [
    `A1, "Oak, Ash", 1/2/27, 10`,
    "a1, Oak, 1/2/27, 10",
    "A2, Oak, 31/2/27, 10",
    "A3, Oak, 1/2/27, ten",
    "A4, , 1/2/27, 10",
    "A5, Oak, 1/2/27, 1,250.00",
    "A6, Oak, 1/2/27, -10",
    "A7, Oak, 1/2/27, 999999999999",
    "INV-201, BIRCH CAFÉ, 24/2/27, 60",
    "INV-101, Acme Tools Ltd, 20/1/27, 90",
    "INV-102, Acme Tools Ltd, 9/2/27, 0",
  ])
    == [
      "A1|Oak, Ash|2027-02-01|10.00|",
      "problem: An earlier line has the same number",
      "problem: The date can't be read",
      "problem: The amount can't be read",
      "problem: The customer is missing",
      "problem: A cell seems to be split in two. Put it in quotes",
      "credit: A6|Oak|10.00",
      "problem: The amount is too large",
      "skipped: Already in the books",
      "problem: In the books with other details",
      "problem: Settled here, but open in the books. Match its receipt, or delete it",
    ]
  expect books.invoices.size == 6
}

test "only the money that came in is taken from a bank statement" {
  var books = Ledger()
  expect paste(edit books, :receipts, [
    "Date;Description;Paid out;Paid in;Balance",
    "1.2.2027;OAK A1;;1.250,00;9.000,00",
    "2.2.2027;RENT;800,00;;8.200,00",
  ]) == ["2027-02-01|OAK A1||1250.00", "skipped: No money came in"]
}

test "a statement that overlaps the last one adds only what's new" {
  var books = Ledger()
  (line, added, skipped) =
    ("1/2/27,Oak,A1,10", "2027-02-01|Oak|A1|10.00", "skipped: Already in the books")
  expect paste(edit books, :receipts, [line, line]) == [added, added]
  expect paste(edit books, :receipts, [line, line, line]) == [skipped, skipped, added]
  expect books.receipts.size == 3
}

const with_status = "Invoice,Customer,Due date,Amount,Status"

type Meaning = no_debt | set_aside | debt | unknown

// The owner's lists, kept apart from those in status.stet so that a slip in one shows.
fn examples(meaning: Meaning) -> List<Text> {
  match meaning {
    :no_debt => [
      "paid", "paid in full", "fully paid", "settled", "closed", "void", "voided", "cancelled",
      "canceled", "written off", "draft",
    ]
    :set_aside => ["disputed", "in dispute"]
    :debt => [
      "", "open", "unpaid", "not paid", "outstanding", "due", "not due", "overdue", "past due",
      "late", "sent", "viewed", "approved", "authorised", "authorized", "awaiting payment",
      "partial", "part paid", "partially paid",
    ]
    :unknown => [
      "Paid 3 Feb", "Paid?", "Open?", "?", "✓", "0", "Not disputed", "Open/Disputed", "Archived",
    ]
  }
}

type Spelling = plain | capitals | hyphens | dashes | joined | no_break_spaces | padded

fn spelled(words: Str, spelling: Spelling) -> Text {
  match spelling {
    :plain => words
    :capitals => words.upper_ascii()
    :hyphens => words.replace(" ", "-").replace("un", "Un-")
    :dashes => words.replace(" ", " – ")
    :joined => words.replace(" ", "")
    :no_break_spaces => "{words} ".replace(" ", "\u{a0}")
    :padded => " {words} ".replace(" ", "  ")
  }
}

test "a letter only asks for the lines that are to be paid" (drawn: [(Meaning, u8, Spelling)]) {
  var lines: List<Text> = [with_status], debts = List<Text>(), disputes = List<Text>()
  for at, (meaning, pick, spelling) in drawn {
    words = examples(meaning)[Int(pick) % examples(meaning).size]
    lines.push("A{at},Ash,2027-01-20,10,{spelled(words, spelling)}")
    if meaning == :debt { debts.push("A{at}") }
    if meaning == :set_aside { disputes.push("A{at}") }
  }

  // Pasting the list a second time mustn't change the answer.
  var books = Book()
  for _ in 0..2 {
    var changed = books.ledger
    _ = paste(edit changed, :invoices, lines)
    books.set_ledger(changed, day(0))
    demanded = draft(books, customer_named(books.ledger, "Ash"), day(0))?.invoices else []
    expect demanded.map(it => it.number) == debts
    kept = books.ledger.invoices.values()
    expect kept.filter(it => it.is_disputed()).map(it => it.number) == disputes
  }
}

const settled_here = "problem: Settled here, but open in the books. Match its receipt, or delete it"
const disputed_here = "problem: Disputed here, but not in the books. Dispute it from Invoices"

test "no status changes an invoice that's in the books" (meaning: Meaning, spelling: Spelling) {
  for words in examples(meaning) {
    var books = small_ledger()
    written = spelled(words, spelling)
    quoted = written.replace("\u{a0}", " ").replace("  ", " ")
    expected = match meaning {
      :no_debt => settled_here
      :set_aside => disputed_here
      :debt => "skipped: Already in the books"
      :unknown => "problem: The status “{quoted.trim()}” isn't known"
    }

    line = "INV-201,Birch Café,24/2/27,60,{written}"
    expect paste(edit books, :invoices, [with_status, line]) == [expected]
    expect books == small_ledger()
  }
}

test "a disputed line asks for a dispute just where the books would chase its invoice" {
  var books = small_ledger()
  books.set_dispute(invoice_id("INV-101"), "Never delivered")
  books.apply(books.add_receipt(payment("Birch", "", 60)), share("INV-201", 60))
  expect paste(edit books, :invoices, [
    with_status,
    "INV-101,Acme Tools Ltd,20/1/27,100,Disputed",
    "INV-201,Birch Café,24/2/27,60,Disputed",
    "INV-102,Acme Tools Ltd,9/2/27,1,Disputed",
    "INV-102,Acme Tools Ltd,9/2/27,250.50,Open",
  ])
    == [
      "skipped: Already in the books",
      "skipped: Already in the books",
      disputed_here,
      "problem: An earlier line has the same number",
    ]

  expect paste(edit books, :invoices, [with_status, "INV-101,Acme Tools Ltd,20/1/27,100,Open"])
    == ["skipped: Already in the books"]
  expect books.invoices[invoice_id("INV-101")].dispute == "Never delivered"
}

test "of two lines with one number, the first is taken and the second is flagged" {
  var books = Ledger()
  lines: List<Text> = [
    with_status,
    "A1,Ash,1/2/27,10,Disputed",
    "A1,Ash,1/2/27,10,Open",
    "A2,Ash,1/2/27,20,Open",
    "A2,Ash,1/2/27,20,Disputed",
  ]
  twice = "problem: An earlier line has the same number"
  expect paste(edit books, :invoices, lines)
    == ["A1|Ash|2027-02-01|10.00|", twice, "A2|Ash|2027-02-01|20.00|", twice]
  expect books.invoices.values().map(it => it.is_disputed()) == [true, false]

  // The form stays open, and then shows this.
  expect paste(edit books, :invoices, lines)[3] == disputed_here
}

test "zero is nothing to pay, and less is a credit note" (meaning: Meaning) {
  for words in examples(meaning) {
    var books = small_ledger()
    credit = match meaning {
      :no_debt => "skipped: Nothing to pay"
      :set_aside => "problem: A credit note can't be added while it's disputed"
      :debt => "credit: A2|Ash|10.00"
      :unknown => "problem: The status “{words}” isn't known"
    }

    expect paste(edit books, :invoices, [
      with_status,
      "A1,Ash,1/2/27,0,{words}",
      "INV-201,Birch Café,24/2/27,0,{words}",
      "A2,Ash,1/2/27,-10,{words}",
    ]) == ["skipped: Nothing to pay", settled_here, credit]
    if meaning == :debt {
      expect books.invoices == small_ledger().invoices and books.credit_notes.size == 1
    } else {
      expect books == small_ledger()
    }
  }
}

test "an Email cell refuses its line just when it's a status" (
  meaning: Meaning,
  spelling: Spelling,
) {
  for words in examples(meaning) {
    var books = Ledger()
    written = spelled(words, spelling)
    told = paste(edit books, :invoices, [
      "A1\tAsh\t1/2/27\t10\t{written}",
      "A2\tAsh\t1/2/27\t0\t{written}",
    ])
    if meaning == :unknown or words == "" {
      expect told == ["A1|Ash|2027-02-01|10.00|", "skipped: Nothing to pay"]
    } else {
      expect told.all(
        it => it.starts_with("problem") and it.ends_with("Choose its column for Status")
      )
    }
  }
}

test "a dash, or an address that starts with a status, isn't taken for one" {
  var books = Ledger()
  _ = paste(edit books, :invoices, ["A1,Ash,1/2/27,10,{each("-", "–", "paid@ash.example")}"])
  expect books.invoices.size == 1
}

// The owner's headings, with the best first.
table Heading | words: Str {
  status      | "Status"
  payment     | "Payment status"
  invoice     | "Invoice status"
}

// Puts the status columns among the others, after the first `place` of those.
fn line_with(others: [Text], place: Int, statuses: [Text]) -> Text {
  (others[..place] + statuses + others[place..]).join(",")
}

test "the best status heading gives the same books as Status, and the rest are named" (
  drawn: [(Heading, Spelling)],
  meanings: [Meaning],
  pick: u8,
) {
  best = drawn.find_where(it => drawn.all(other => Int(it.0) <= Int(other.0))) else return
  headings = drawn.map(((heading, spelling)) => spelled(heading.words, spelling))
  place = Int(pick) % 5
  var usual: List<Text> = [with_status]
  var varied: List<Text> = [
    line_with(["Invoice", "Customer", "Due date", "Amount"], place, headings),
  ]
  for at, meaning in meanings {
    words = examples(meaning)[Int(pick) % examples(meaning).size]
    usual.push("A{at},Ash,2027-01-20,10,{words}")
    var statuses = List<Text>.filled(headings.size, "Sent")
    statuses[best] = words
    varied.push(line_with(["A{at}", "Ash", "2027-01-20", "10"], place, statuses))
  }

  var expected = Ledger(), books = Ledger()
  expect paste(edit books, :invoices, varied) == paste(edit expected, :invoices, usual)
  expect books == expected

  pasted = read_sheet(varied.join("\n"))
  expect pasted.unread_statuses(:invoices, pasted.guess_columns(:invoices))
    == headings[..best] + headings[best + 1..]
}

test "a first line with a date isn't taken for the header, whichever way round the date is" {
  expect read_sheet("{each("27/2/2027", "2/27/2027")},ACME,INV-1,100.00 CR").header is none
}

test "an invoice's own date isn't taken for its due date, or its total for its balance" {
  var books = Ledger()
  expect paste(edit books, :invoices, [
    "Invoice,Customer,Date,Payment due,Amount,Amount outstanding",
    "A1,Ash,2027-02-20,2027-03-22,100,40",
    "A2,Ash,2026-12-20,2027-01-20,100,0",
  ]) == ["A1|Ash|2027-03-22|40.00|", "skipped: Nothing to pay"]
}

test "a bank statement that's pasted as invoices doesn't turn payments into debts" {
  var books = Ledger()
  expect paste(edit books, :invoices, ["Date,Name,Reference,Amount", "2027-02-01,Oak,Thanks,100"])
    == ["problem: The due date is missing"]
}

const split_cell = "problem: A cell seems to be split in two. Put it in quotes"

test "an amount that a comma has split is refused, even if the line's last cell is empty" {
  var books = Ledger()
  text = each(
    "Date,Payer,Amount,Reference\n2027-02-01,Oak,1,250.00,",
    "Date,Payer,Amount,Reference\n2027-02-01,Oak,1,250.00",
    "Date,Payer,Amount,Reference\n2027-02-01,Oak,12,50,",
    "Date,Description,Paid out,Paid in\n2027-02-01,RENT,1,250.00,",
    "2027-02-01, Oak, INV 101, 102, $350.00",
  )
  expect paste(edit books, :receipts, [text]) == [split_cell]
}

test "lines that stray quotation marks have run together are refused" {
  var books = Ledger()
  lines: List<Text> = ["1/2/27\tOak\t\"rush\t10", "2/2/27\tElm\tA2\t20", "3/2/27\tAsh\t12\"\t30"]
  expect paste(edit books, :receipts, lines)
    == ["problem: A quotation mark has joined this line to the next. Remove it"]
}

type Cents = Int where 1 <= it <= 999_999_999
type Ending = filled | empty | left_off | extra_comma

test "a sum between commas is read right or refused, and only refused if a comma splits it" (
  cents: Cents,
  ending: Ending,
  is_grouped: Bool,
  is_quoted: Bool,
  is_spaced: Bool,
) {
  whole = if is_grouped { (cents / 100).with_commas() } else { "{cents / 100}" }
  sum = "{whole}.{(cents % 100).zero_pad(2)}"
  var cells: List<Text> = ["A1", "Ash", "2027-01-20", if is_quoted { "\"{sum}\"" } else { sum }]
  match ending {
    :filled => cells.push("ap@ash.example")
    :empty => cells.push("")
    :left_off => {}
    :extra_comma => cells.append(["", ""])
  }

  var books = Ledger()
  header = each("Invoice,Customer,Due date,Amount,Email", "")
  told = paste(edit books, :invoices, [header, cells.join(if is_spaced { ", " } else { "," })])
  if sum.has(',') and not is_quoted {
    expect told == [split_cell]
  } else {
    expect books.invoices.map((_, it) => it.amount.units) == [cents]
  }
}

table Remark | cell: Str {
  plain      | "thanks"
  opening    | "\"rush"
  inches     | "12\""
  ditto      | "\""
  two_lines  | "\"A1\nA2\""
}

test "no line from a spreadsheet is lost, unless something is refused" (remarks: [Remark]) {
  var lines = List<Text>(), books = Ledger()
  for at, remark in remarks { lines.push("1/2/27\tOak\t{remark.cell}\t{at + 1}") }

  is_refused = paste(edit books, :receipts, lines).any(it => it.starts_with("problem")) catch _ {
    true
  }

  if is_refused {
    expect remarks.any(it => it is :opening | :ditto)
  } else {
    expect books.receipts.size == remarks.size
  }
}

// What each sign says, kept apart from the list in cells.stet so that a slip in one shows.
table Sign    | written: Str | codes: Str {
  bare        | ""           | "USD EUR GBP CAD AUD NZD CHF INR ZAR"
  dollar      | "$"          | "USD CAD AUD NZD"
  american    | "US$"        | "USD"
  canadian    | "CA$"        | "CAD"
  australian  | "A$"         | "AUD"
  new_zealand | "NZ$"        | "NZD"
  euro        | "€"          | "EUR"
  pound       | "£"          | "GBP"
  rupee       | "₹"          | "INR"
}

test "a sum is added just when its sign and its code both fit the books" (
  currency: Currency,
  kind: Kind,
  code: Currency?,
) {
  for sign in Sign.all {
    fits = sign.codes.contains(currency.code) and (code else currency) == currency
    letters = code?.code else ""
    sums: List<Text> = [
      "{sign.written}10 {letters}",
      "{letters.lower_ascii()} 10.00{sign.written}",
      "{letters}{sign.written}10",
    ]
    for sum in sums {
      var books = Ledger()
      line: Text = if kind == :invoices {
        "A1\tAsh\t1/2/27\t{sum}"
      } else {
        "1/2/27\tAsh\tA1\t{sum}"
      }

      told = paste(edit books, kind, [line], currency)
      expect books.invoices.size + books.receipts.size == if fits { 1 } else { 0 }
      expect fits or told[0].ends_with("Settings")
    }
  }
}

test "a line that wouldn't be added isn't refused for its currency" {
  var books = small_ledger()
  books.add_receipt(payment("Oak", "A1", 10))
  expect paste(edit books, :invoices, [
    with_status,
    "A1,Ash,1/2/27,€10,Paid",
    "A2,Ash,1/2/27,€0,Open",
    "INV-201,Birch Café,24/2/27,€60,Open",
  ]) == ["skipped: Nothing to pay", "skipped: Nothing to pay", "skipped: Already in the books"]
  expect paste(edit books, :receipts, ["1/3/27,Oak,A1,€10", "1/3/27,Rent,,-€10"])
    == ["skipped: Already in the books", "skipped: No money came in"]
}

test "a line that's refused for its currency doesn't keep out another with its number" {
  var books = Ledger()
  expect paste(edit books, :invoices, ["A1,Ash,1/2/27,€10", "A1,Ash,1/2/27,$11"]) == [
    "problem: The amount isn't in USD. Check the currency in Settings",
    "A1|Ash|2027-02-01|11.00|",
  ]
}

test "a credit note that's pasted again is skipped, or flagged if it has changed" {
  var books = small_ledger()
  _ = paste(edit books, :invoices, ["CN-1,Birch Café,,-50"])
  books.apply_credit_note(invoice_id("CN-1"), share("INV-201", 20))
  before = copy books
  for (line, told) in [
    ("cn-1,BIRCH CAFÉ,no date,(50.00),", "skipped: Already in the books"),
    ("CN-1,Birch Café,,-30,", "skipped: Already in the books"),
    ("CN-1,Birch Café,,-€50,", "skipped: Already in the books"),
    ("CN-1,Birch Café,,-51,", "problem: In the books with other details"),
    ("CN-1,Oak,,-50,", "problem: In the books with other details"),
    ("CN-1,Birch Café,1/2/27,50,", "problem: A credit note in the books has that number"),
    (
      "CN-1,Birch Café,,-50,Void",
      "problem: Settled here, but has credit left in the books. Apply it, or delete it",
    ),
  ] {
    expect paste(edit books, :invoices, [with_status, line]) == [told] and books == before
  }

  books.refund_credit_note(invoice_id("CN-1"))
  expect paste(edit books, :invoices, [with_status, "CN-1,Birch Café,,-50,Closed"])
    == ["skipped: Nothing to pay"]
}

test "of an invoice and a credit note with one number, the later line is flagged" {
  var books = Ledger()
  twice = "problem: An earlier line has the same number"
  expect paste(edit books, :invoices, [
    with_status,
    "A1,Ash,1/2/27,10,",
    "A1,Ash,,-10,",
    "A2,Ash,,-20,",
    "A2,Ash,1/2/27,20,",
    "A2,Ash,,-20,",
    "A2,Ash,,-20,Void",
  ])
    == [
      "A1|Ash|2027-02-01|10.00|",
      twice,
      "credit: A2|Ash|20.00",
      twice,
      twice,
      "problem: Settled here, but another line would add it",
    ]
}

test "a credit note's amount is refused if a comma splits it, or it's too large" {
  var books = Ledger()
  expect paste(edit books, :invoices, [
    "CN-1,Ash,,-1,250.00",
    "CN-2,Ash,,-999999999999",
    `CN-3,Ash,,"-1,250.00"`,
  ]) == [split_cell, "problem: The amount is too large", "credit: CN-3|Ash|1250.00"]
}

table TypeHeading | words: Str           | is_read: Bool {
  short           | "Type"               | true
  long            | " TRANSACTION TYPE " | true
  other           | "Account type"       | false
}

table Mark | words: Str       | is_debit: Bool {
  dr       | "DR"             | true
  padded   | "\u{a0}dR "      | true
  debit    | "Debit"          | true
  capitals | "DEBIT"          | true
  credit   | "CR"             | false
  direct   | "Direct debit"   | false
  reversed | "Debit reversal" | false
  blank    | ""               | false
}

test "a line that would add a receipt is refused just when a Type cell says Debit or DR" (
  columns: [(TypeHeading, Mark)],
  pick: u8,
  is_money_in: Bool,
) {
  place = Int(pick) % 4
  sum = if is_money_in { "900.00" } else { "-900.00" }
  lines: List<Text> = [
    line_with(["Date", "Payer", "Amount"], place, columns.map(it => Text(it.0.words))),
    line_with(["2027-02-20", "DR", sum], place, columns.map(it => Text(it.1.words))),
  ]
  expected: Text = if not is_money_in {
    "skipped: No money came in"
  } else if columns.first_where(it => it.0.is_read and it.1.is_debit) is some((_, mark)) {
    "problem: “{mark.words.replace("\u{a0}", "").trim()}” marks this as money going out"
  } else {
    "2027-02-20|DR||900.00"
  }

  var books = Ledger()
  expect paste(edit books, :receipts, lines) == [expected]
}

test "a Type of DR doesn't refuse an invoice, or a line that's already in the books" {
  var books = Ledger()
  books.add_receipt(payment("Rent", "", 900))
  expect paste(edit books, :receipts, ["Date,Payer,Type,Amount", "1/3/27,Rent,DR,900"])
    == ["skipped: Already in the books"]
  expect paste(edit books, :invoices, ["Invoice,Customer,Due,Type,Amount", "A1,Ash,1/2/27,DR,10"])
    == ["A1|Ash|2027-02-01|10.00|"]
}

test "money that went out again doesn't take the receipt of the line that brought it in" {
  var books = Ledger()
  books.add_receipt(payment("Elm", "", 100))
  expect paste(edit books, :receipts, [
    "Date,Payer,Type,Amount",
    "1/3/27,Elm,DR,100",
    "1/3/27,Elm,CR,100",
  ]) == ["problem: “DR” marks this as money going out", "skipped: Already in the books"]
}
