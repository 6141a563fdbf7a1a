import test_tabs { css, role, wait }
import ./steps {
  add_credit_note, add_lines, card_of, choose_backup, come_back, demand, find_row, keep_on_account,
  move_card, names_in, open_account, open_empty_books, show, write_off,
}

with test_tabs

test "a credit note's rest waits for its own customer, and can go to a disputed invoice" {
  set_time_limit(120s)
  tab = open_empty_books()
  add_lines(tab, :invoices, [
    "A-102,Elm,2027-02-10,150,,",
    "A-100,Elm,2027-01-05,70,,Disputed",
    "A-101,Elm,2027-01-20,100,,",
    "B-201,Oak,2027-01-20,50,,",
  ])
  add_credit_note(tab, "CN-1,Elm,,-300")
  expect tab.texts(css(".proposal li"))
    == ["A-101 in full $100.00", "A-102 in full $150.00", "Stays as credit $50.00"]
  tab.click("Accept")
  expect tab.texts(css(".stamp")) == ["All matched"]
  show(tab, :board)
  expect names_in(tab, :attention) == ["Oak"] and tab.texts(css(".totals .figure"))[2] == "$50.00"
  expect card_of(tab, "Oak") == ["$50.00", "40 days late · 1 invoice"]

  show(tab, :credits)
  expect find_row(tab, "elm")[..5]
    == ["Credit note CN-1", "Elm", "$300.00", "$100.00 to A-101, $150.00 to A-102", "$50.00"]
  tab.click("More for Credit note CN-1")
  tab.click("Apply by hand")
  expect tab.texts(css(".line b")) == ["A-100"]
  tab.type("Apply to A-100", "50.01")
  expect tab.is_visible("That's $0.01 more than is left of the credit.")
    and tab.is_disabled("Apply")
  tab.click("Fill A-100")
  tab.click("Apply")
  show(tab, :invoices)
  expect find_row(tab, "A-100")[3..8] == ["Disputed", "$70.00", "$50.00", "$0.00", "$20.00"]
}

test "credit and write-offs shrink a promise's letter, but never keep the promise" {
  set_time_limit(120s)
  tab = open_empty_books()
  add_lines(tab, :invoices, ["E-101,Ash,2027-01-20,300"])
  move_card(tab, "Ash", :promised)
  tab.type("Amount", "100")
  tab.type("To be paid by", "2027-03-05")
  tab.click("Record the promise")
  tab.click("Close")
  add_credit_note(tab, "CN-1,Ash,,-100")
  tab.click("Accept")
  show(tab, :board)
  open_account(tab, "Ash")
  write_off(tab, "E-101", "150", :discount)
  expect tab.has_text(css(".paper"), "receiving $50.00 by March 5, 2027")
  expect demand(tab) == ["E-101 after $250.00 credited", "Jan 20, 2027", "$50.00", "$50.00"]
  tab.click("Copy")
  for text in [tab.copied() else "", tab.texts(css(".paper"))[0]] {
    expect text.contains("after $250.00 credited") and not text.contains("discount")
  }

  tab.click("Close")
  expect names_in(tab, :promised) == ["Ash"]

  later = come_back(tab, days: 5)
  expect card_of(later, "Ash")[2] == "Broken promise: $100.00 was due Mar 5"
  open_account(later, "Ash")
  write_off(later, "E-101", "50", :bad_debt)
  expect later.count(css(".stages")) == 0
  expect later.texts(css(".history p")) == [
    "All that was chased is settled or set aside",
    "Wrote off $50.00 of E-101 as a bad debt",
    "Wrote off $150.00 of E-101 as a discount",
    "Applied $100.00 of credit note CN-1",
    "Added credit note CN-1 for $100.00",
    "Promised $100.00 by Mar 5, 2027",
  ]
  later.click("Reverse $50.00 of E-101")
  later.click("Close")
  expect names_in(later, :attention) == ["Ash"]
  expect card_of(later, "Ash") == ["$50.00", "45 days late · 1 invoice"]
}

test "an invoice that's part received, credited and written off can't lose any of them" {
  set_time_limit(120s)
  tab = open_empty_books()
  add_lines(tab, :invoices, ["A-101,Elm,2027-01-20,100"])
  add_lines(tab, :receipts, ["2027-03-01,Elm,A-101,30"])
  tab.click("Accept")
  add_credit_note(tab, "CN-1,Elm,,-20")
  tab.click("Accept")
  show(tab, :board)
  open_account(tab, "Elm")
  write_off(tab, "A-101", "10", :discount)
  expect demand(tab)
    == ["A-101 after $30.00 received and $30.00 credited", "Jan 20, 2027", "$40.00", "$40.00"]
  expect tab.texts(css(".credits small")) == ["$0.00 left of $20.00", "$20.00 to A-101"]

  write_off(tab, "A-101", "40.01", :bad_debt)
  expect tab.is_visible("That's more than is left to pay on the invoice.")
  tab.click("Cancel")
  tab.click("More for Credit note CN-1")
  tab.click(role(:menuitem, "Delete"))
  expect tab.is_visible("That credit note has been applied or refunded. Take it back first.")
  tab.click("Edit A-101")
  tab.click("Delete this invoice")
  expect tab.is_visible("A receipt is applied to that invoice. Unmatch it first.")
  tab.type("Full amount", "59.99")
  tab.click("Save")
  expect tab.is_visible(
    "The amount can't be less than what has been received, credited and written off."
  )
  tab.type("Full amount", "60")
  tab.click("Save")
  tab.click("Close")
  show(tab, :invoices)
  expect find_row(tab, "A-101")[3..8] == ["Settled", "$60.00", "$20.00", "$10.00", "$0.00"]
}

test "each credit holds its customer until it's refunded, through a reload or a backup" {
  set_time_limit(240s)
  tab = open_empty_books()
  add_lines(tab, :invoices, ["A-101,Elm,2027-01-20,100"])
  add_credit_note(tab, "CN-1,Elm,,-25")
  add_lines(tab, :receipts, ["2027-03-01,J Brown,,5"])
  keep_on_account(tab, "J Brown", "$5.00", "Elm")
  tab.click("More for Credit note CN-1")
  tab.click("We refunded $25.00")
  show(tab, :invoices)
  write_off(tab, "A-101", "10", :discount)

  if each(true, false) {
    tab.reload()
  } else {
    wait(4s)
    tab.click("Settings")
    tab.click("Back up")
    tab.click("Erase the books")
    tab.click("Erase")
    tab.click("Settings")
    choose_backup(tab, tab.downloads()[0].text())
    tab.click("Replace")
  }

  expect card_of(tab, "Elm")
    == ["$90.00", "40 days late · 1 invoice", "On hold: has $5.00 of credit"]
  open_account(tab, "Elm")
  expect tab.texts(css(".credits small"))
    == ["$0.00 left of $25.00", "$25.00 refunded", "$5.00 left of $5.00"]
  tab.click(css(".credits button[aria-label*=Brown]"))
  tab.click("We refunded $5.00")
  expect demand(tab) == ["A-101 after $10.00 credited", "Jan 20, 2027", "$90.00", "$90.00"]
}

test "a credit note that's unused can be deleted, which lifts its hold" {
  set_time_limit(120s)
  tab = open_empty_books()
  add_lines(tab, :invoices, ["A-101,Elm,2027-01-20,100"])
  add_credit_note(tab, "CN-1,Elm,,-25")
  show(tab, :credits)
  tab.click("More for Credit note CN-1")
  tab.click("Delete")
  expect tab.has_text(css("main"), "Paste a credit note with your invoices")
  show(tab, :board)
  expect card_of(tab, "Elm") == ["$100.00", "40 days late · 1 invoice"]
}
