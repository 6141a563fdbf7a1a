import test_tabs { BrowserTab, css, open_tab }
import ./steps {
  add_credit_note, add_lines, card_of, demand, find_row, open_account, open_empty_books, show,
  write_off,
}

with test_tabs

test "an invoice is written off in parts, and each part can be reversed" {
  set_time_limit(120s)
  tab = open_empty_books()
  add_lines(tab, :invoices, ["E-101,Ash,2027-01-20,300", "B-201,Oak,2027-01-20,50"])
  open_account(tab, "Ash")
  write_off(tab, "E-101", "20", :discount)
  expect demand(tab) == ["E-101 after $20.00 credited", "Jan 20, 2027", "$280.00", "$280.00"]
  tab.click("Write off E-101")
  expect tab.value("Amount") == "280.00"
  tab.click("Write it off")
  expect tab.texts(css(".stamp")) == ["Nothing to chase"]
  expect tab.texts(css(".write-offs small"))
    == ["As a discount, on Mar 1, 2027", "As a bank charge, on Mar 1, 2027"]
  tab.click("Close")
  open_account(tab, "Oak")
  expect tab.count(css(".write-offs")) == 0
  tab.click("Close")

  show(tab, :invoices)
  expect find_row(tab, "E-101")[3..8] == ["Settled", "$300.00", "$0.00", "$300.00", "$0.00"]
  tab.click("Ash")
  tab.click("Reverse $20.00 of E-101")
  expect tab.texts(css(".history p")) == [
    "Reversed the write-off of $20.00 on E-101 (discount)",
    "Wrote off $280.00 of E-101 as a bank charge",
    "Wrote off $20.00 of E-101 as a discount",
  ]
  tab.click("Close")
  show(tab, :board)
  expect card_of(tab, "Ash") == ["$20.00", "40 days late · 1 invoice"]
}

test "two tabs can't both make the same write-off" {
  set_time_limit(120s)
  (first, second) = (open_tab("/"), open_tab("/"))
  for tab in [first, second] {
    open_account(tab, "Northgate Cycles")
    tab.click("Write off INV-2050")
    tab.type("Amount", "15")
  }

  second.click("Write it off")
  first.click("Write it off")
  expect first.is_visible("Another tab has changed that. Cancel, and open it again.")
  expect demand(second).last() == "$1,019.60"
}

const one_step = "Accept and write off $15.00"

fn pay_short() -> BrowserTab {
  tab = open_empty_books()
  add_lines(tab, :invoices, ["E-101,Ash,2027-01-20,1000"])
  add_lines(tab, :receipts, ["2027-03-01,Ash,E-101,985"])
  tab
}

test "a plain Accept writes nothing off" {
  set_time_limit(120s)
  tab = pay_short()
  tab.click("Accept")
  show(tab, :board)
  expect card_of(tab, "Ash") == ["$15.00", "40 days late · 1 invoice"]
}

test "a wire fee is written off as its receipt is accepted, and outlasts unmatching but not Undo" {
  set_time_limit(120s)
  tab = pay_short()
  tab.click(one_step)
  tab.click("As a bank charge")
  show(tab, :board)
  expect tab.count(css(".customer-card")) == 0
  show(tab, :invoices)
  expect find_row(tab, "E-101")[3..8] == ["Settled", "$1,000.00", "$0.00", "$15.00", "$0.00"]
  show(tab, :receipts)
  expect find_row(tab, "Ash")[3..7] == ["Matched", "E-101", "$985.00", "$0.00"]

  undoes = each(true, false)
  if undoes {
    tab.click("Undo")
  } else {
    tab.click("More for the receipt from Ash")
    tab.click("Unmatch")
  }

  show(tab, :board)
  owed = if undoes { "$1,000.00" } else { "$985.00" }
  expect card_of(tab, "Ash") == [owed, "40 days late · 1 invoice", "On hold: may have paid $985.00"]
}

test "the one step isn't offered while the customer has credit left, or nothing is short" {
  set_time_limit(120s)
  tab = pay_short()
  expect tab.is_visible(one_step)
  add_credit_note(tab, "CN-1,Ash,,-15")
  expect tab.count(css(".match")) == 2 and tab.count(css(".short-menu")) == 0
  tab.click(css(".match[aria-label^=Credit] button", text: "Accept"))
  expect tab.texts(css(".proposal li")) == ["E-101 in full $985.00"]
  expect tab.count(css(".short-menu")) == 0
}
