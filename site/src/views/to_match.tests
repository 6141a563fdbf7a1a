import test_tabs { BrowserTab, css, open_tab, role, wait }
import ./steps {
  add_lines, card_of, demand, hold_on, names_in, on_receipt, open_account, open_empty_books, paste,
  show,
}

with test_tabs

test "each receipt is shown with what it would pay, and whom it holds" {
  tab = open_tab("/")
  show(tab, :to_match)
  expect tab.texts(css(".slip .figure")) == ["$2,184.40", "$548.00", "$725.00", "$4.12"]
  expect tab.texts(css(".proposal .badge")) == ["Sure", "Likely", "A guess"]
  expect tab.texts(css(".proposal li")) == [
    "INV-2030 in full $1,320.00", "INV-2040 in full $864.40", "INV-2041 in full $392.00",
    "INV-2051 in full $156.00", "INV-2049 in full $725.00",
  ]
  expect tab.texts(css(".holds"))
    == ["Holding Bluebird Brewing", "Holding Marlowe Books", "Holding Fieldstone Nursery"]
}

test "accepting the sure matches leaves the others, and one who has paid leaves the board" {
  tab = open_tab("/")
  show(tab, :to_match)
  tab.click("Accept 1 sure match")
  expect tab.texts(css(".slip .figure")) == ["$548.00", "$725.00", "$4.12"]
  tab.click(on_receipt("D WHITCOMBE", "Accept"))
  expect tab.texts(css("[role=tab] .badge")) == ["2"]
  show(tab, :board)
  expect card_of(tab, "Bluebird Brewing")
    == ["$530.00", "18 days late · 1 invoice", "Letter sent Feb 17"]
  expect names_in(tab, :attention)
    == ["Harbor Light Hotel", "Copperline Coffee", "Northgate Cycles"]
}

test "a hold can be lifted from the account, and the letter then asks only for the rest" {
  tab = open_tab("/")
  open_account(tab, "Marlowe Books")
  tab.click("Accept")
  expect demand(tab) == ["INV-2048", "Feb 18, 2027", "$278.35", "$278.35"]
  expect tab.count(css(".stages button:disabled")) == 0
}

test "a letter warns of a receipt that points to nobody" {
  tab = open_tab("/")
  open_account(tab, "Juniper Dental")
  expect tab.texts(css(".stray"))
    == ["$4.12 has come in from someone unknown. Check that it isn't theirs."]
}

test "a double click doesn't accept the receipt that slides under the pointer" {
  tab = open_tab("/")
  show(tab, :to_match)
  expect not tab.overflows_horizontally(css("html"))
  tab.double_click(on_receipt("BLUEBIRD BREWING LLC", "Accept"))
  expect tab.count(css(".match")) == 3
}

test "an overpayment's remainder is shown, and then proposed for the next invoice" {
  tab = open_tab("/")
  open_account(tab, "Bluebird Brewing")
  tab.click("Edit INV-2040")
  tab.type("Full amount", "800")
  tab.click("Save")
  expect tab.texts(css(".proposal li"))[1..]
    == ["INV-2040 in full $800.00", "Stays unapplied $64.40"]
  tab.click("Accept")
  expect tab.texts(css(".slip p"))[..2] == ["$64.40", "left of $2,184.40"]
  expect tab.texts(css(".proposal li")) == ["INV-2044 leaving $465.60 $64.40"] and demand(tab) == []
}

test "a letter warns of a receipt whose only customer has no invoices left" {
  tab = open_tab("/")
  open_account(tab, "Fieldstone Nursery")
  tab.click("Accept")
  tab.click("Close")
  show(tab, :receipts)
  tab.click("More for the receipt from D WHITCOMBE")
  tab.click("Unmatch")

  show(tab, :board)
  open_account(tab, "Fieldstone Nursery")
  tab.click("Edit INV-2049")
  tab.click("Delete this invoice")
  tab.click("Close")
  open_account(tab, "Juniper Dental")
  expect tab.texts(css(".stray"))
    == ["$729.12 has come in from someone unknown. Check that it isn't theirs."]
}

fn pay_in_full(tab: BrowserTab, payer: Str, customer: Str, number: Str) {
  show(tab, :to_match)
  tab.click(on_receipt(payer, "Match by hand"))
  tab.type("Customer", customer.lower_ascii())
  tab.click(role(:option, customer))
  tab.click("Fill {number}")
  tab.click("Apply")
}

fn expect_held(tab: BrowserTab, name: Str, unmatched: Str) {
  show(tab, :board)
  expect hold_on(tab, name) == "may have paid {unmatched}"
  open_account(tab, name)
  expect tab.texts(css(".stamp")) == ["On hold"] and demand(tab) == []
  expect tab.texts(css(".stages button:enabled")) == ["Needs attention"]
  tab.click("Close")
}

test "the rest of a lump payment goes on holding the other customer whom it names" {
  set_time_limit(120s)
  payer = each("Parent Holdings", "Acme")
  tab = open_empty_books()
  add_lines(tab, :invoices, ["A-101,Acme,2027-01-20,100", "B-201,Birch,2027-01-20,60"])
  add_lines(tab, :receipts, ["2027-03-01,{payer},A-101 and Birch,160"])
  expect_held(tab, "Birch", "$160.00")
  pay_in_full(tab, payer, "Acme", "A-101")
  expect_held(tab, "Birch", "$60.00")
  pay_in_full(tab, payer, "Birch", "B-201")
  expect tab.texts(css(".stamp")) == ["All matched"]
  show(tab, :board)
  expect tab.count(css(".customer-card")) == 0
}

test "a paid-up customer's name doesn't hide another's payment" {
  set_time_limit(120s)
  tab = open_empty_books()
  add_lines(tab, :invoices, ["B-201,Birch,2027-01-20,10", "B-202,Birch Café,2027-01-20,60"])
  add_lines(tab, :receipts, ["2027-03-01,BIRCH,,10"])
  expect tab.texts(css(".holds")) == ["Holding Birch"]
  tab.click("Accept")

  add_lines(tab, :receipts, ["2027-03-01,BIRCH,,60"])
  expect tab.texts(css(".holds")) == ["Holding Birch Café"]
  expect_held(tab, "Birch Café", "$60.00")
  open_account(tab, "Birch Café")
  tab.click("More for the receipt from BIRCH")
  tab.click("We refunded $60.00")
  expect demand(tab) == ["B-202", "Jan 20, 2027", "$60.00", "$60.00"]
}

test "a long statement is shown a batch at a time, and accepted all at once" {
  set_time_limit(120s)
  tab = open_tab("/")
  paste(tab, :invoices, List.filled_by(40, n => "{100 + n},Oak,2027-01-01,10"))
  tab.click("Add 40 invoices")
  paste(tab, :receipts, List.filled_by(39, n => "2027-02-01,Oak,{100 + n},10"))
  tab.click("Add 39 receipts")
  expect tab.count(css(".match")) == 30
  tab.click("Show more of the other 9")
  expect tab.count(css(".match")) == 39
  tab.click("Accept 39 sure matches")
  show(tab, :board)
  expect card_of(tab, "Oak") == ["$10.00", "59 days late · 1 invoice"]
}

test "credit comes after the receipts, and counts toward the same batch" {
  set_time_limit(120s)
  tab = open_empty_books()
  paste(tab, :invoices, ["A-101,Elm,2027-01-20,100", "CN-1,Elm,,-10", "CN-2,Elm,,-20"])
  tab.click("Add 1 invoice and 2 credit notes")
  wait(4s)  // The toast would cover the next form's button.
  add_lines(tab, :receipts, List.filled_by(29, n => "2027-02-20,Stranger,,{n + 1}"))
  strangers = List<Text>.filled(29, "Stranger")
  expect tab.texts(css(".slip b")) == strangers + ["Credit note CN-1"]
  tab.click("Show more of the other 1")
  expect tab.texts(css(".slip b")) == strangers + ["Credit note CN-1", "Credit note CN-2"]
  expect not tab.has_text(css(".to-match"), "Show more")
}
