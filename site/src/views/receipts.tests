import test_tabs { open_tab }
import ./steps { card_of, find_row, show }

with test_tabs

test "unmatching a receipt reopens its invoice, and holds the customer" {
  tab = open_tab("/")
  show(tab, :receipts)
  expect find_row(tab, "harbor")[3..8] == ["Matched", "INV-2019", "$1,000.00", "$0.00", "$1,000.00"]
  tab.click("More for the receipt from HARBOR LIGHT HOTEL")
  tab.click("Unmatch")
  expect find_row(tab, "harbor")[3..8] == ["Unmatched", "", "$0.00", "$1,000.00", "$1,000.00"]
  show(tab, :board)
  lines = card_of(tab, "Harbor Light Hotel")
  expect lines[0] == "$4,155.75" and lines[3] == "On hold: may have paid $1,000.00"
}

test "bank interest can be put aside, or deleted" {
  tab = open_tab("/")
  show(tab, :receipts)
  tab.click("More for the receipt from FIRST COUNTY BANK")
  tab.click("It isn't for an invoice")
  expect find_row(tab, "interest")[3] == "Not for an invoice"
  tab.click("More for the receipt from FIRST COUNTY BANK")
  tab.click("Delete")
  expect not find_row(tab, "").has("FIRST COUNTY BANK")
}
