import test_tabs { css, open_tab }
import ./steps { card_of, demand, names_in, on_receipt, open_account, show }

with test_tabs

test "each receipt is shown with what it would pay, and whom it holds" {
  tab = open_tab("/")
  show(tab, :to_match)
  expect tab.texts(css(".slip .figure")) == ["$2,184.40", "$548.00", "$725.00", "$4.12"]
  expect tab.texts(css(".proposal .badge")) == ["Sure", "Likely", "A guess"]
  expect tab.texts(css(".proposal li")) == [
    "INV-2030 in full $1,320.00", "INV-2040 in full $864.40", "INV-2041 in full $392.00",
    "INV-2051 in full $156.00", "INV-2049 in full $725.00",
  ]
  expect tab.texts(css(".holds"))
    == ["Holding Bluebird Brewing", "Holding Marlowe Books", "Holding Fieldstone Nursery"]
}

test "accepting the sure matches leaves the others, and one who has paid leaves the board" {
  tab = open_tab("/")
  show(tab, :to_match)
  tab.click("Accept 1 sure match")
  expect tab.texts(css(".slip .figure")) == ["$548.00", "$725.00", "$4.12"]
  tab.click(on_receipt("D WHITCOMBE", "Accept"))
  expect tab.texts(css("[role=tab] .badge")) == ["2"]
  show(tab, :board)
  expect card_of(tab, "Bluebird Brewing")
    == ["$530.00", "18 days late · 1 invoice", "Letter sent Feb 17"]
  expect names_in(tab, :attention)
    == ["Harbor Light Hotel", "Copperline Coffee", "Northgate Cycles"]
}

test "a hold can be lifted from the account, and the letter then asks only for the rest" {
  tab = open_tab("/")
  open_account(tab, "Marlowe Books")
  tab.click("Accept")
  expect demand(tab) == ["INV-2048", "Feb 18, 2027", "$278.35", "$278.35"]
  expect tab.count(css(".stages button:disabled")) == 0
}

test "a letter warns of a receipt that points to nobody" {
  tab = open_tab("/")
  open_account(tab, "Juniper Dental")
  expect tab.texts(css(".stray"))
    == ["$4.12 has come in from someone unknown. Check that it isn't theirs."]
}

test "a double click doesn't accept the receipt that slides under the pointer" {
  tab = open_tab("/")
  show(tab, :to_match)
  expect not tab.overflows_horizontally(css("html"))
  tab.double_click(on_receipt("BLUEBIRD BREWING LLC", "Accept"))
  expect tab.count(css(".match")) == 3
}

test "an overpayment's remainder is shown, and then proposed for the next invoice" {
  tab = open_tab("/")
  open_account(tab, "Bluebird Brewing")
  tab.click("Edit INV-2040")
  tab.type("Full amount", "800")
  tab.click("Save")
  expect tab.texts(css(".proposal li"))[1..]
    == ["INV-2040 in full $800.00", "Stays unapplied $64.40"]
  tab.click("Accept")
  expect tab.texts(css(".slip p"))[..2] == ["$64.40", "left of $2,184.40"]
  expect tab.texts(css(".proposal li")) == ["INV-2044 leaving $465.60 $64.40"] and demand(tab) == []
}

test "a letter warns of a receipt whose only customer has no invoices left" {
  tab = open_tab("/")
  open_account(tab, "Fieldstone Nursery")
  tab.click("Accept")
  tab.click("Close")
  show(tab, :receipts)
  tab.click("More for the receipt from D WHITCOMBE")
  tab.click("Unmatch")

  show(tab, :board)
  open_account(tab, "Fieldstone Nursery")
  tab.click("Edit INV-2049")
  tab.click("Delete this invoice")
  tab.click("Close")
  open_account(tab, "Juniper Dental")
  expect tab.texts(css(".stray"))
    == ["$729.12 has come in from someone unknown. Check that it isn't theirs."]
}
