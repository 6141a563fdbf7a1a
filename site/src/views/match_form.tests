import test_tabs { css, open_tab, role }
import ./steps {
  add_credit_note, add_lines, card_of, demand, on_receipt, open_account, open_empty_books, show,
}

with test_tabs

test "a receipt can go to another customer, who's held until the rest is accounted for" {
  tab = open_tab("/")
  show(tab, :to_match)
  tab.click(on_receipt("D WHITCOMBE", "Match by hand"))
  expect tab.value("Apply to INV-2049") == "725.00"
  tab.type("Customer", "juni")
  tab.click(role(:option, "Juniper Dental"))
  expect tab.is_disabled("Apply")
  tab.click("Fill INV-2036")
  tab.click("Fill INV-2045")
  expect tab.texts(css(".tally")) == ["$701.20 applied + $23.80 unapplied = $725.00"]
  tab.type("Apply to INV-2045", "200")
  tab.click("Apply")

  show(tab, :board)
  expect card_of(tab, "Juniper Dental")
    == ["$15.00", "16 days late · 1 invoice", "On hold: may have paid $38.80"]
  expect card_of(tab, "Fieldstone Nursery") == ["$725.00", "9 days late · 1 invoice"]
  tab.click("On hold: may have paid $38.80")
  tab.click("More for the receipt from D WHITCOMBE")
  tab.click("We refunded $38.80")
  expect tab.texts(css(".paper tfoot td")) == ["$15.00"]
}

test "sums that can't be right aren't applied" {
  tab = open_tab("/")
  show(tab, :to_match)
  tab.click(on_receipt("MARLOWE BKS", "Match by hand"))
  tab.type("Apply to INV-2048", "0.01")
  expect tab.is_visible("That's $0.01 more than came in.") and tab.is_disabled("Apply")
  tab.type("Apply to INV-2041", "")
  for wrong in ["278.36", "-5", "lots"] {
    tab.type("Apply to INV-2048", wrong)
    expect tab.is_visible("Enter an amount up to $278.35.") and tab.is_disabled("Apply")
  }

  tab.type("Apply to INV-2048", "278.35")
  tab.click("Fill INV-2041")
  expect tab.value("Apply to INV-2041") == "113.65"
  tab.press("escape")
  expect tab.is_disabled("Undo") and tab.count(css(".match")) == 4
}

test "a receipt that another tab has spent meanwhile isn't applied, even in part" {
  (first, second) = (open_tab("/"), open_tab("/"))
  for tab in [first, second] {
    show(tab, :to_match)
    tab.click(on_receipt("MARLOWE BKS", "Match by hand"))
  }

  second.type("Apply to INV-2041", "")
  second.click("Apply")
  first.click("Apply")
  expect first.is_visible("That's more than is left of the receipt.")
  expect first.texts(css(".slip .figure"))[1] == "$392.00"
}

test "a credit note is split by hand, with the same limits as a receipt" {
  set_time_limit(120s)
  tab = open_empty_books()
  add_lines(tab, :invoices, ["A-101,Elm,2027-01-20,100", "A-102,Elm,2027-01-25,80"])
  add_credit_note(tab, "CN-1,Elm,,-50")
  tab.click("Match by hand")
  expect (tab.value("Apply to A-101"), tab.value("Apply to A-102")) == ("50.00", "")
  tab.type("Apply to A-102", "81")
  expect tab.is_visible("Enter an amount up to $80.00.") and tab.is_disabled("Apply")
  tab.type("Apply to A-101", "30")
  tab.click("Fill A-102")
  expect tab.value("Apply to A-102") == "20.00"
  tab.click("Apply")

  show(tab, :board)
  open_account(tab, "Elm")
  expect demand(tab) == [
    "A-101 after $30.00 credited", "Jan 20, 2027", "$70.00",
    "A-102 after $20.00 credited", "Jan 25, 2027", "$60.00",
    "$130.00",
  ]
}
