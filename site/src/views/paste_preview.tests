import test_tabs { css, wait }
import ./steps {
  add_lines, card_of, demand, hold_on, open_account, open_empty_books, paste, results, show,
}

with test_tabs

test "a credit note is counted apart, holds its customer, and then shows as credited" {
  set_time_limit(120s)
  tab = open_empty_books()
  lines: List<Text> = ["A-101,Elm,2027-01-20,800", "CN-7,Elm,,-200"]
  paste(tab, :invoices, lines)
  expect tab.texts(css(".paste-summary"))
    == ["1 new invoice, totaling $800.00. 1 credit note, totaling $200.00."]
  tab.click("Add 1 invoice and 1 credit note")
  expect tab.texts(css(".proposal li")) == ["A-101 leaving $600.00 $200.00"]

  show(tab, :board)
  held: List<Text> = ["$800.00", "40 days late · 1 invoice", "On hold: has $200.00 of credit"]
  expect card_of(tab, "Elm") == held
  expect tab.texts(css(".totals dd"))[2..6]
    == ["$0.00", "0 customers on hold", "$200.00", "1 customer"]
  open_account(tab, "Elm")
  expect tab.texts(css(".stamp")) == ["On hold"] and demand(tab) == []
  tab.click("Accept")
  tab.click(css(".stages button", text: "Final notice"))
  expect tab.texts(css(".paper h3")) == ["Final notice"]
  expect demand(tab) == ["A-101 after $200.00 credited", "Jan 20, 2027", "$600.00", "$600.00"]
  tab.click("Close")

  paste(tab, :invoices, lines)
  expect tab.texts(css(".paste-summary")) == ["0 new, totaling $0.00. 2 skipped."]
  tab.click("Cancel")
  show(tab, :credits)
  tab.click("More for Credit note CN-7")
  tab.click("Take it back")
  show(tab, :board)
  expect card_of(tab, "Elm") == held
}

test "a credit note's status, currency and number decide whether it's added" {
  set_time_limit(120s)
  tab = open_empty_books()
  add_lines(tab, :invoices, ["A-101,Elm,2027-01-20,800"])
  paste(tab, :invoices, [
    "Invoice,Customer,Due date,Amount,Status",
    "CN-1,Elm,,-10,Open",
    "CN-2,Elm,,(20.00),",
    "CN-3,Elm,,-30,Closed",
    "CN-4,Elm,,-40,Disputed",
    "CN-5,Elm,,-€50,Open",
    "A-101,Elm,,-60,Open",
  ])
  expect results(tab) == [
    "A credit note can't be added while it's disputed",
    "The amount isn't in USD. Check the currency in Settings",
    "An invoice in the books has that number",
    "New credit note",
    "New credit note",
    "Nothing to pay",
  ]
  wait(4s)  // The earlier toasts cover the button until they go.
  tab.click("Add 2 credit notes")
  tab.click("Cancel")
  show(tab, :board)
  expect hold_on(tab, "Elm") == "has $30.00 of credit"
}

test "books with only a credit note show its total, and don't offer the sample in their place" {
  tab = open_empty_books()
  expect tab.is_visible("Try the sample")
  paste(tab, :invoices, ["CN-7,Elm,,-200"])
  tab.click("Add 1 credit note")
  expect tab.texts(css(".totals .figure"))[2] == "$200.00" and not tab.is_visible("Try the sample")
}
