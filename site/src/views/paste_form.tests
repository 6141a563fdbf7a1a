import test_tabs { BrowserTab, css, open_tab }
import ./steps {
  card_of, demand, move_card, names_in, open_account, open_empty_books, paste, results, show,
  warnings,
}

with test_tabs

test "from pasted invoices and a lump payment to a letter for the rest" {
  set_time_limit(120s)
  tab = open_tab("/")
  paste(tab, :invoices, [
    "Customer\tInvoice\tDue\tAmount",
    "Oak Joinery\tA-101\t13/1/2027\t1,200.00",
    "OAK JOINERY\tA-102\t1/2/2027\t300.10",
    "Elm Farm\tA-103\t1/3/2027\t80",
  ])
  expect tab.texts(css(".paste-summary")) == ["3 new, totaling $1,580.10."]
  tab.click("Add 3 invoices")
  expect tab.texts(css(".lane h3")) == ["Oak Joinery"]

  paste(tab, :receipts, ["2027-02-27, OAK JOINERY LTD, A101 A102, 1400"])
  tab.click("Add 1 receipt")
  expect tab.texts(css(".proposal li"))
    == ["A-101 in full $1,200.00", "A-102 leaving $100.10 $200.00"]
  tab.click("Accept")
  expect tab.texts(css(".stamp")) == ["All matched"]

  tab.reload()
  open_account(tab, "Oak Joinery")
  expect demand(tab) == ["A-102 after $200.00 received", "Feb 1, 2027", "$100.10", "$100.10"]
  expect not tab.has_text(css(".paper"), "0000-1234")
}

test "a bad line keeps the form open, and mending it adds nothing twice" {
  tab = open_tab("/")
  paste(tab, :invoices, ["1, Oak, 2027-01-01, 10", "2, Oak, someday, 20"])
  expect tab.is_visible("The date can't be read")
  tab.click("Add 1 invoice")
  expect tab.texts(css(".paste-summary")) == ["0 new, totaling $0.00. 1 skipped. 1 can't be added."]
  expect tab.is_disabled("Add 0 invoices")
  tab.type("Rows", "1, Oak, 2027-01-01, 10\n2, Oak, 2027-01-02, 20")
  tab.click("Add 1 invoice")
  expect card_of(tab, "Oak") == ["$30.00", "59 days late · 2 invoices"]
}

test "the guesses about a file's columns and dates can be overruled" {
  tab = open_tab("/")
  tab.click("Paste")
  tab.add_file("export.csv", "text/csv", "No,Client,Due,Total,Gross\n7,Oak,1/2/27,10,12".bytes)
  tab.type(css("dialog input[type=file]"), "export.csv")
  expect tab.is_visible("7 · Oak · due Jan 2, 2027")
  tab.type("Amount column", "Gross")
  tab.type("Dates are", "Day first")
  tab.click("Add 1 invoice")
  expect card_of(tab, "Oak") == ["$12.00", "28 days late · 1 invoice"]
}

test "text that can't be split says so" {
  tab = open_tab("/")
  paste(tab, :invoices, [`1,"Oak,2027-01-01,10`])
  expect tab.has_text(css("dialog .alert"), "quotation mark") and tab.is_disabled("Add 0 invoices")
}

test "an odd email cell doesn't break the letter, or its link" {
  set_time_limit(120s)
  tab = open_tab("/")
  cell =
    each("ap@oak.example; sam@oak.example", "Sam <ap@oak.example>", "ap@oak.example, b@oak.example")
  paste(tab, :invoices, ["1\tOak\t2027-01-01\t10\t{cell}"])
  tab.click("Add 1 invoice")
  open_account(tab, "Oak")
  link = (tab.attribute(css(".letter-tools a"), "href") else "").percent_decode() else ""
  expect link.starts_with("mailto:ap@oak.example?subject=")
}

const ash_list: List<Text> = [
  "B-1,Ash,2027-01-20,10,Disputed",
  "B-2,Ash,2027-01-20,20,Paid in full",
  "B-3,Ash,2027-01-20,30,Cancelled",
  "B-4,Ash,2027-01-20,40,Paid",
  "B-5,Ash,2027-01-20,50,Open",
  "B-6,Ash,2027-01-20,60,Closed",
  "B-7,Ash,2027-01-20,70,Written off",
  "B-8,Ash,2027-01-20,80,Partially paid",
]

fn paste_with_status(tab: BrowserTab, lines: [Text]) {
  paste(tab, :invoices, ["Invoice,Customer,Due date,Amount,Status", lines.join("\n")])
}

test "a final notice leaves out what the list marks as disputed or paid" {
  set_time_limit(120s)
  tab = open_empty_books()
  paste_with_status(tab, ash_list)
  expect tab.texts(css(".paste-summary")) == ["3 new, totaling $140.00. 5 skipped."]
  expect tab.texts(css("dialog td .success")) == ["New, set aside as disputed", "New", "New"]
  tab.click("Add 3 invoices")
  expect tab.texts(css(".set-aside li p")) == ["B-1 · $10.00", "Marked as disputed in your list"]
  expect tab.texts(css(".totals .figure")) == ["$130.00", "$0.00", "$0.00", "$0.00", "$10.00"]
  expect card_of(tab, "Ash") == ["$130.00", "40 days late · 2 invoices"]

  move_card(tab, "Ash", :final_notice)
  open_account(tab, "Ash")
  expect tab.has_text(css(".paper"), "Final notice")
  expect demand(tab)
    == ["B-5", "Jan 20, 2027", "$50.00", "B-8", "Jan 20, 2027", "$80.00", "$130.00"]
  tab.click("Close")

  paste_with_status(tab, ash_list)
  expect tab.texts(css(".paste-summary")) == ["0 new, totaling $0.00. 8 skipped."]
}

test "a dispute that's been resolved is flagged when it's pasted again, and stays resolved" {
  set_time_limit(120s)
  tab = open_empty_books()
  paste_with_status(tab, ash_list)
  tab.click("Add 3 invoices")
  tab.click("Resolve B-1")
  open_account(tab, "Ash")
  expect demand(tab).last() == "$140.00"
  tab.click("Close")

  paste_with_status(tab, ash_list)
  expect tab.texts(css(".paste-summary")) == ["0 new, totaling $0.00. 7 skipped. 1 can't be added."]
  expect tab.texts(css("dialog tbody tr > *"))[..4] == [
    "2",
    "B-1 · Ash · 2027-01-20 · 10 · Disputed",
    "",
    "Disputed here, but not in the books. Dispute it from Invoices",
  ]
  expect tab.is_disabled("Add 0 invoices")
  tab.click("Cancel")
  expect card_of(tab, "Ash") == ["$140.00", "40 days late · 3 invoices"]
}

test "a status counts by its whole text, whatever its capitals and hyphens" {
  tab = open_empty_books()
  paste_with_status(tab, [
    "C-1,Elm,2027-01-20,10,WRITTEN-OFF",
    "C-2,Elm,2027-01-20,20,Unpaid",
    "C-3,Elm,2027-01-20,40,Not Paid",
    "C-4,Elm,2027-01-20,80,",
  ])
  expect tab.texts(css(".paste-summary")) == ["3 new, totaling $140.00. 1 skipped."]
  tab.click("Add 3 invoices")
  expect card_of(tab, "Elm") == ["$140.00", "40 days late · 3 invoices"]
}

test "a status that isn't known is refused, and keeps the form open" {
  tab = open_empty_books()
  paste_with_status(tab, ["D-1,Oak,2027-01-20,10,Paid 3 Feb", "D-2,Oak,2027-01-20,20,Overdue"])
  expect tab.texts(css("dialog td .danger")) == ["The status “Paid 3 Feb” isn't known"]
  tab.click("Add 1 invoice")
  expect tab.texts(css(".paste-summary")) == ["0 new, totaling $0.00. 1 skipped. 1 can't be added."]
  tab.click("Cancel")
  expect card_of(tab, "Oak") == ["$20.00", "40 days late · 1 invoice"]
}

test "a line with several faults is given just the first" {
  tab = open_empty_books()
  paste_with_status(tab, [
    "A-1,,soon,lots,Open",
    "A-2,Elm,soon,lots,Maybe",
    "A-3,Elm,soon,100,Maybe",
    "A-4,Elm,soon,€100,Open",
    "A-5,Elm,soon,€100,Paid",
  ])
  expect results(tab) == [
    "The customer is missing",
    "The amount can't be read",
    "The status “Maybe” isn't known",
    "The date can't be read",
    "Nothing to pay",
  ]
  expect tab.texts(css(".paste-summary")) == ["0 new, totaling $0.00. 1 skipped. 4 can't be added."]
}

test "an invoice that arrives disputed is undone in one step, and survives a reload" {
  tab = open_empty_books()
  paste_with_status(tab, ["E-1,Yew,2027-01-20,500,in dispute", "E-2,Yew,2027-01-20,0,Archived"])
  expect tab.texts(css("dialog td .muted")) == ["Nothing to pay"]
  tab.click("Add 1 invoice")
  expect tab.count(css(".customer-card")) == 0
  tab.click("Undo")
  expect tab.is_visible("Paste your invoices")
  tab.click("Redo")

  tab.reload()
  expect tab.is_visible("E-1 · $500.00") and tab.count(css(".customer-card")) == 0
  tab.click("Yew")
  expect tab.texts(css(".stamp")) == ["Nothing to chase"] and demand(tab) == []
}

test "with no header the sixth column is the status, unless that's overruled" {
  tab = open_empty_books()
  paste(tab, :invoices, ["1,Oak,2027-01-20,10,,Net 30"])
  expect tab.is_visible("The status “Net 30” isn't known") and tab.is_disabled("Add 0 invoices")
  tab.type("Status column", "None")
  tab.click("Add 1 invoice")
  expect card_of(tab, "Oak") == ["$10.00", "40 days late · 1 invoice"]
}

fn paste_under(tab: BrowserTab, heading: Str) {
  paste(tab, :invoices, [
    "Invoice,Customer,Due date,Amount,{heading}",
    "B-1,Ash,2027-01-20,10,Disputed",
    "B-2,Ash,2027-01-20,20,Paid",
    "B-3,Ash,2027-01-20,40,Unpaid",
  ])
}

const risk = "Paid or disputed invoices may be chased. Choose a column for Status if it has words "
  + "such as Paid or Open. Otherwise, leave out what's been paid, and dispute invoices once "
  + "they're added."

fn expect_only_b3_is_chased(tab: BrowserTab) {
  expect tab.texts(css(".paste-summary")) == ["2 new, totaling $50.00. 1 skipped."]
  tab.click("Add 2 invoices")
  expect tab.texts(css(".set-aside li p")) == ["B-1 · $10.00", "Marked as disputed in your list"]
  move_card(tab, "Ash", :final_notice)
  open_account(tab, "Ash")
  expect tab.has_text(css(".paper"), "Final notice")
  expect demand(tab) == ["B-3", "Jan 20, 2027", "$40.00", "$40.00"]
}

test "a payment status or an invoice status is read, with no warning" {
  set_time_limit(120s)
  tab = open_empty_books()
  paste_under(tab, each("Payment status", "INVOICE_STATUS", "PaymentStatus"))
  expect warnings(tab) == []
  expect_only_b3_is_chased(tab)
}

test "an invoice status is told apart from an invoice's number and date" {
  tab = open_empty_books()
  paste(tab, :invoices, [
    "Invoice Date,Invoice Number,Invoice Status,Customer Name,Due Date,Total,Balance",
    "2026-12-20,C-1,Void,Elm,2027-01-20,10,10",
    "2026-12-20,C-2,Overdue,Elm,2027-01-20,50,20",
    "2026-12-20,C-3,Authorized,Elm,2027-01-20,40,40",
  ])
  expect tab.texts(css(".paste-summary")) == ["2 new, totaling $60.00. 1 skipped."]
  tab.click("Add 2 invoices")
  expect card_of(tab, "Elm") == ["$60.00", "40 days late · 2 invoices"]
}

test "of two status columns, the payment's is read and the other is warned of" {
  tab = open_empty_books()
  paste(tab, :invoices, [
    "Invoice,Customer,Due date,Amount,Invoice status,Payment status",
    "D-1,Oak,2027-01-20,10,Sent,Paid",
    "D-2,Oak,2027-01-20,20,Sent,Unpaid",
  ])
  expect warnings(tab) == ["“Invoice status” isn't being read. {risk}"]
  tab.click("Add 1 invoice")
  expect card_of(tab, "Oak") == ["$20.00", "40 days late · 1 invoice"]
}

test "any other status heading is warned of until its column is chosen" {
  set_time_limit(120s)
  tab = open_empty_books()
  paste_under(tab, "Current status")
  expect tab.value("Status column") == ""
  expect tab.texts(css(".paste-summary")) == ["3 new, totaling $70.00."]
  expect warnings(tab) == ["“Current status” isn't being read. {risk}"]
  tab.type("Status column", "Current status")
  expect warnings(tab) == []
  expect_only_b3_is_chased(tab)
}

test "setting the status to None brings a warning, and the lines can still be added" {
  tab = open_empty_books()
  paste_under(tab, "Payment status")
  tab.type("Status column", "None")
  expect warnings(tab) == ["“Payment status” isn't being read. {risk}"]
  tab.click("Add 3 invoices")
  expect card_of(tab, "Ash") == ["$70.00", "40 days late · 3 invoices"]
}

test "the warning quotes each status heading that isn't being read as anything" {
  tab = open_empty_books()
  paste(tab, :invoices, [
    "Invoice, Customer, Due date, Amount, Status, SUBSTATUS, Notes (status)",
    "1, Oak, 2027-01-20, 10, Open, Paid, Called",
  ])
  expect warnings(tab) == ["“SUBSTATUS” and “Notes (status)” aren't being read. {risk}"]
  tab.type("Status column", "SUBSTATUS")
  expect warnings(tab) == ["“Status” and “Notes (status)” aren't being read. {risk}"]
  tab.type("Email column", "Notes (status)")
  expect warnings(tab) == ["“Status” isn't being read. {risk}"]
}

test "a paste with no header gets no warning" {
  tab = open_empty_books()
  paste(tab, :invoices, ["1,Oak,2027-01-20,10,,Open,Ask about status"])
  expect tab.texts(css(".paste-summary")) == ["1 new, totaling $10.00."]
  expect warnings(tab) == []
}

test "a receipt's status gets no warning" {
  tab = open_empty_books()
  paste(tab, :receipts, ["Date,Payer,Amount,Status", "2027-02-01,Ash,40,Cleared"])
  expect tab.texts(css(".paste-summary")) == ["1 new, totaling $40.00."]
  expect warnings(tab) == []
}

test "a warning that quotes a long heading fits a phone" {
  tab = open_empty_books()
  tab.resize(390, 800)
  paste_under(tab, "customer_account_delivery_and_approval_status_code")
  expect warnings(tab).size == 1 and not tab.overflows_horizontally(css("dialog"))
}

test "the status is read under a title, or beside a heading that's a number" {
  set_time_limit(120s)
  tab = open_empty_books()
  top = each(
    "Open invoices\nInvoice,Customer,Due date,Amount,Status",
    "Invoice,Customer,Due date,Amount,Status,30",
  )
  paste(tab, :invoices, [
    top,
    "B-1,Ash,2027-01-20,10,Disputed",
    "B-2,Ash,2027-01-20,20,Paid",
    "B-3,Ash,2027-01-20,40,Unpaid",
  ])
  tab.click(css("dialog .primary"))
  expect card_of(tab, "Ash") == ["$40.00", "40 days late · 1 invoice"]
}

test "an invoice that's both open and paid in one list is flagged, and keeps the form open" {
  tab = open_empty_books()
  (first, second) = each(("Open", "Paid"), ("Paid", "Open"))
  paste_with_status(tab, ["A1,Ash,2027-01-20,10,{first}", "A1,Ash,2027-01-20,10,{second}"])
  expect tab.texts(css("dialog td .danger")) == ["Settled here, but another line would add it"]
  tab.click("Add 1 invoice")
  expect tab.is_visible("Settled here, but open in the books. Match its receipt, or delete it")
}

test "putting a cell in quotes doesn't undo the choice of Status column" {
  tab = open_empty_books()
  start = "Invoice,Customer,Due date,Amount,State\n1,Oak,2027-01-20,20,Paid\n2,Oak,2027-01-20,"
  paste(tab, :invoices, [start + "1,250.00,Open"])
  tab.type("Status column", "State")
  tab.type("Rows", start + `"1,250.00,Open`)
  tab.type("Rows", start + `"1,250.00",Open`)
  expect tab.texts(css(".paste-summary")) == ["1 new, totaling $1,250.00. 1 skipped."]
}

test "no edit of a line changes what's been chosen, but another header has its own choices" {
  set_time_limit(120s)
  tab = open_empty_books()
  top = "{each("Invoice,Customer,Due,Amount,Gross", "")}\n1,Oak,1/2/27,10.00,12.00"
  paste(tab, :invoices, [top])
  tab.type("Amount column", "4")
  tab.type("Dates are", "Day first")
  for line in [`2,"Oak`, `2,"Oak",1/2/27,1,2,3,4,5`, "2", ""] {
    tab.type("Rows", "{top}\n{line}")
    tab.type("Rows", top)
    expect (tab.value("Amount column"), tab.value("Dates are")) == ("4", "day_first")
  }

  tab.type("Rows", "Amount,Invoice,Customer,Due\n10,1,Oak,1/2/27")
  expect (tab.value("Amount column"), tab.value("Dates are")) == ("0", "month_first")
}

test "my own customer's letter has none of the sample's details, though its cards stay" {
  set_time_limit(120s)
  business = each("", "Elm Books")
  tab = open_tab("/")
  if business != "" {
    tab.click("Settings")
    tab.type("Your business", business)
    tab.click("Save")
  }

  paste(tab, :invoices, ["C-1,Elm,2027-01-20,10"])
  tab.click("Clear the sample first")  // This unticks it.
  tab.click("Add 1 invoice")
  show(tab, :board)
  expect tab.count(css(".customer-card")) == 11
  move_card(tab, "Elm", :final_notice)
  open_account(tab, "Elm")
  expect tab.texts(css(".paper h3")) == ["Final notice"]
  for made_up in ["Alder Street Press", "Nora Quinn", "0000-1234"] {
    expect not tab.has_text(css(".paper"), made_up)
  }

  expect tab.has_text(css(".paper"), "Elm Books") == (business != "")
}

test "columns for what's paid or disputed are warned of, and the lines can still be added" {
  tab = open_empty_books()
  paste(tab, :invoices, [
    "Invoice,Customer,Due date,Amount,Amount paid,Disputed",
    "C-1,Elm,2027-01-20,100,100,",
    "C-2,Elm,2027-01-20,50,0,Yes",
  ])
  expect tab.texts(css(".paste-summary")) == ["2 new, totaling $150.00."]
  expect warnings(tab) == ["“Amount paid” and “Disputed” aren't being read. {risk}"]
  tab.click("Add 2 invoices")

  paste(tab, :receipts, ["Date,Payer,Paid out,Paid in", "2027-02-01,Elm,,40"])
  expect tab.texts(css(".paste-summary")) == ["1 new, totaling $40.00."]
  expect warnings(tab) == []
}

test "a status in the Email column is refused until that column is chosen for Status" {
  tab = open_empty_books()
  paste(tab, :invoices, [
    "C-1,Elm,2027-01-20,100,Paid",
    "C-2,Elm,2027-01-20,50,Disputed",
    "C-3,Elm,2027-01-20,40,Open",
  ])
  expect tab.texts(css(".paste-summary")) == ["0 new, totaling $0.00. 3 can't be added."]
  expect tab.texts(css("dialog td .danger"))[0]
    == "“Paid” isn't an email address. Choose its column for Status"
  tab.type("Status column", "Column 5")
  expect tab.texts(css(".paste-summary")) == ["2 new, totaling $90.00. 1 skipped."]
  tab.click("Add 2 invoices")
  expect tab.texts(css(".set-aside li p"))[0] == "C-2 · $50.00"
  expect card_of(tab, "Elm") == ["$40.00", "40 days late · 1 invoice"]
}

test "an amount in another currency is refused" {
  tab = open_empty_books()
  amounts = ["€10", "£10", "CAD 10", "$10", "USD 10", "10"]
  paste(tab, :invoices, List.filled_by(6, at => "C-{at},Elm,2027-01-20,{amounts[at]}"))
  refused: Text = "The amount isn't in USD. Check the currency in Settings"
  expect results(tab) == [refused, refused, refused, "New", "New", "New"]
  expect tab.texts(css("dialog tbody tr > :first-child")) == ["1", "2", "3", "4", "5", "6"]

  tab.click("These are receipts")
  tab.type("Rows", "2027-02-01,Elm,C-1,€10")
  expect results(tab) == [refused] and tab.is_disabled("Add 0 receipts")
}

test "amounts go by the currency in Settings, even as the sample is cleared" {
  set_time_limit(120s)
  tab = if each(true, false) { open_empty_books() } else { open_tab("/") }
  tab.click("Settings")
  tab.type("Show amounts as", "EUR")
  tab.click("Save")
  paste(tab, :invoices, [
    "C-1,Elm,2027-01-20,€10", "C-2,Elm,2027-01-20,10", "C-3,Oak,2027-01-20,$10",
  ])
  expect results(tab) == ["The amount isn't in EUR. Check the currency in Settings", "New", "New"]
  tab.click("Add 2 invoices")
  tab.click("Cancel")
  expect card_of(tab, "Elm")[0] == "€20.00" and names_in(tab, :attention) == ["Elm"]
}
