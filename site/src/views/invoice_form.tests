import test_tabs { BrowserTab, css, open_tab, role }
import ./steps {
  add_credit_note, add_lines, begin_correction, card_of, change_customer, demand, find_row, hold_on,
  keep_on_account, move_card, names_in, open_account, open_empty_books, paste, show, type_customer,
  write_off,
}

with test_tabs

fn refusal(tab: BrowserTab) -> List<Text> { tab.texts(css(".form-dialog [role=alert]")) }
fn history(tab: BrowserTab) -> List<Text> { tab.texts(css(".history p")) }

fn join_oaks() -> BrowserTab {
  tab = open_empty_books()
  add_lines(tab, :invoices, [
    "A-101,Oak Joinery Ltd,2027-01-20,300",
    "A-102,Oak Joinery,2027-02-10,75",
  ])
  move_card(tab, "Oak Joinery Ltd", :reminded)
  show(tab, :invoices)
  tab.click("Edit A-102")
  tab.type(role(:field, "Customer"), "oak j")
  tab.click(role(:option, "Oak Joinery Ltd"))
  tab.click("Save")
  show(tab, :board)
  tab
}

test "a firm's two cards become one, in the column of the name that's kept" {
  set_time_limit(120s)
  tab = join_oaks()
  expect tab.count(css(".customer-card")) == 1 and names_in(tab, :reminded) == ["Oak Joinery Ltd"]
  expect card_of(tab, "Oak Joinery Ltd")[0] == "$375.00"
  expect tab.texts(css(".totals .figure"))[0] == "$375.00"
  open_account(tab, "Oak Joinery Ltd")
  expect tab.texts(css(".paper h3")) == ["Payment reminder"]
  expect demand(tab)
    == ["A-101", "Jan 20, 2027", "$300.00", "A-102", "Feb 10, 2027", "$75.00", "$375.00"]
  tab.click("Close")

  tab.click("Undo")
  expect names_in(tab, :attention) == ["Oak Joinery"] and card_of(tab, "Oak Joinery")[0] == "$75.00"
  expect names_in(tab, :reminded) == ["Oak Joinery Ltd"]
  expect card_of(tab, "Oak Joinery Ltd")[0] == "$300.00"
}

test "its line is skipped under the new name, and flagged under the old one" {
  set_time_limit(120s)
  tab = join_oaks()
  tab.reload()
  saved = tab.stored(:unsent, "books")
  for (name, outcome) in [
    ("Oak Joinery Ltd", "Already in the books"),
    ("Oak Joinery", "In the books with other details"),
  ] {
    paste(tab, :invoices, ["A-102,{name},2027-02-10,75"])
    expect tab.has_text(css(".form-dialog"), outcome)
    expect tab.is_disabled(css(".form-dialog footer .primary"))
    tab.click("Cancel")
  }

  expect tab.stored(:unsent, "books") == saved
}

// Elm's only invoice is for $100, with $30 received.
fn part_paid() -> BrowserTab {
  tab = open_empty_books()
  add_lines(tab, :invoices, ["A-101,Elm,2027-01-20,100"])
  add_lines(tab, :receipts, ["2027-03-01,J Brown,A-101,30"])
  tab.click("Accept")
  show(tab, :board)
  tab
}

test "an invoice goes to a new name with its receipt and its write-off" {
  set_time_limit(120s)
  tab = part_paid()
  move_card(tab, "Elm", :called)
  open_account(tab, "Elm")
  write_off(tab, "A-101", "10", :discount)
  tab.click("Edit A-101")
  type_customer(tab, "Ash")
  tab.click("Save")
  expect history(tab) == [
    "Nothing that was chased is still overdue for them",
    "A-101 went from Elm to Ash",
    "Wrote off $10.00 of A-101 as a discount",
    "Moved to Called",
  ]
  expect tab.count(css(".write-offs")) == 0 and demand(tab) == []
  tab.click("Close")

  expect tab.count(css(".customer-card")) == 1 and names_in(tab, :attention) == ["Ash"]
  expect tab.texts(css("[data-tab=to_match]")) == ["To match"]
  open_account(tab, "Ash")
  expect tab.is_visible("Dear Ash,") and history(tab) == ["A-101 went from Elm to Ash"]
  expect demand(tab)
    == ["A-101 after $30.00 received and $10.00 credited", "Jan 20, 2027", "$60.00", "$60.00"]
  tab.click("Reverse $10.00 of A-101")
  expect demand(tab).last() == "$70.00"
}

test "the account of someone whose last invoice has gone opens from the other's history" {
  set_time_limit(120s)
  tab = open_empty_books()
  add_lines(tab, :invoices, ["A-101,Elm,2027-01-20,100,pay@elm.example"])
  change_customer(tab, "A-101", "Ash")
  open_account(tab, "Ash")
  tab.click("Open the account of Elm")
  expect tab.texts(css(".account h2")) == ["Elm"] and history(tab) == ["A-101 went from Elm to Ash"]
  expect tab.value("Their email address") == "pay@elm.example"
  tab.click("Open the account of Ash")
  expect tab.texts(css(".account h2")) == ["Ash"] and tab.value("Their email address") == ""
  tab.click("Close")
  expect tab.count(css(".account")) == 0
}

test "a disputed invoice is set aside under its new customer" {
  set_time_limit(120s)
  tab = open_empty_books()
  add_lines(tab, :invoices, [
    "A-101,Elm,2027-01-20,100,,",
    "A-102,Elm,2027-01-20,40,,Disputed",
    "B-201,Oak,2027-01-20,50,,",
  ])
  move_card(tab, "Oak", :final_notice)
  change_customer(tab, "A-102", "oak")
  expect tab.texts(css(".set-aside .name")) == ["Oak"] and tab.is_visible("A-102 · $40.00")
  expect card_of(tab, "Elm")[0] == "$100.00"
  open_account(tab, "Oak")
  expect tab.texts(css(".paper h3")) == ["Final notice"]
  expect demand(tab) == ["B-201", "Jan 20, 2027", "$50.00", "$50.00"]
}

test "the old customer keeps their chase, their address and their notes" {
  set_time_limit(120s)
  tab = open_empty_books()
  add_lines(tab, :invoices, [
    "A-101,Elm,2027-01-20,100,pay@elm.example",
    "A-102,Elm,2027-01-20,80,pay@elm.example",
    "B-201,Oak,2027-01-20,50,",
  ])
  move_card(tab, "Elm", :called)
  open_account(tab, "Elm")
  tab.type("Note", "Spoke to Sam")
  tab.click("Add note")
  tab.click("Close")

  change_customer(tab, "A-102", "Oak")
  expect names_in(tab, :called) == ["Elm"] and card_of(tab, "Elm")[0] == "$100.00"
  expect names_in(tab, :attention) == ["Oak"] and card_of(tab, "Oak")[0] == "$130.00"
  open_account(tab, "Elm")
  expect tab.value("Their email address") == "pay@elm.example"
  expect history(tab) == ["A-102 went from Elm to Oak", "Spoke to Sam", "Moved to Called"]
  tab.click("Close")
  open_account(tab, "Oak")
  expect tab.value("Their email address") == "" and history(tab) == ["A-102 went from Elm to Oak"]
}

test "the customer and the amount are saved together or not at all, and undone together" {
  set_time_limit(120s)
  tab = part_paid()
  saved = tab.stored(:unsent, "books")
  begin_correction(tab, "A-101", each("", "  "))
  tab.click("Save")
  expect refusal(tab) == ["The customer can't be blank."]
  type_customer(tab, "ELM")
  tab.click("Save")
  expect tab.count(css(".form-dialog")) == 0 and tab.stored(:unsent, "books") == saved

  begin_correction(tab, "A-101", "Ash")
  tab.type("Full amount", "29.99")
  tab.click("Save")
  expect refusal(tab) == ["The amount can't be less than what has been paid."]
  expect tab.stored(:unsent, "books") == saved

  tab.type("Full amount", "90")
  tab.type("Due date", "2027-02-27")
  tab.click("Save")
  show(tab, :board)
  expect card_of(tab, "Ash") == ["$60.00", "2 days late · 1 invoice"]
  tab.click("Undo")
  expect card_of(tab, "Elm") == ["$70.00", "40 days late · 1 invoice"]
  expect tab.stored(:unsent, "books") == saved
}

test "a paid invoice can be corrected, and Enter keeps a new name that's part of another" {
  set_time_limit(120s)
  tab = part_paid()
  show(tab, :invoices)
  tab.click("Edit A-101")
  expect tab.is_focused("Full amount")
  tab.type("Full amount", "30")
  tab.click("Save")

  tab.click("Edit A-101")
  tab.type(role(:field, "Customer"), "El")
  expect tab.texts(role(:option)).has("Elm")
  tab.press("enter")
  expect find_row(tab, "A-101")[..4] == ["A-101", "El", "Jan 20, 2027", "Paid"]
}

test "the form says why an invoice with credit on it can't change customer" {
  set_time_limit(120s)
  is_note = each(true, false)
  tab = open_empty_books()
  add_lines(tab, :invoices, ["A-101,Elm,2027-01-20,100"])
  if is_note {
    add_credit_note(tab, "CN-1,Elm,,-20")
  } else {
    add_lines(tab, :receipts, ["2027-03-01,J Brown,,20"])
    keep_on_account(tab, "J Brown", "$20.00", "Elm")
  }

  tab.click("Accept")
  saved = tab.stored(:unsent, "books")
  begin_correction(tab, "A-101", "Ash")
  tab.type("Full amount", "90")
  tab.click("Save")
  expect refusal(tab)
    == [(if is_note { Refusal.note_cant_go } else { Refusal.account_cant_go }).message]
  expect tab.stored(:unsent, "books") == saved

  type_customer(tab, "Elm")
  tab.click("Save")
  expect find_row(tab, "A-101")[4] == "$90.00"
}

test "an open form doesn't put back the customer that another tab has corrected" {
  set_time_limit(120s)
  (first, second) = (open_tab("/"), open_tab("/"))
  begin_correction(first, "INV-2050", "Northgate Cycles")
  change_customer(second, "INV-2050", "Ash")
  first.click("Save")
  expect refusal(first) == ["Another tab has changed that. Cancel, and open it again."]
  expect card_of(second, "Ash")[0] == "$1,034.60"
}

test "a customer can be chosen, and a refusal read, on a phone" {
  set_time_limit(120s)
  tab = open_tab("/")
  tab.resize(360, 640)
  show(tab, :invoices)
  tab.click("Edit INV-2045")
  tab.type(role(:field, "Customer"), "north")
  tab.click(role(:option, "Northgate Cycles"))
  tab.click("Save")
  expect refusal(tab) == [Refusal.note_cant_go.message]
  expect not tab.overflows_horizontally(css(".form-dialog"))
  tab.click("Cancel")

  change_customer(tab, "INV-2019", "Northgate Cycles")
  expect card_of(tab, "Northgate Cycles")[0] == "$2,674.60"
}

fn unmatch(tab: BrowserTab, payer: Str) {
  show(tab, :receipts)
  tab.click("More for the receipt from {payer}")
  tab.click("Unmatch")
}

test "a receipt that's unmatched, as the form advises, holds its invoice's new customer too" {
  set_time_limit(120s)
  tab = open_empty_books()
  add_lines(tab, :invoices, ["A-101,Elm,2027-01-20,100", "A-102,Elm,2027-01-25,80"])
  add_lines(tab, :receipts, ["2027-02-20,J Brown,,60"])
  keep_on_account(tab, "J Brown", "$60.00", "Elm")
  tab.click("Accept")
  unmatch(tab, "J Brown")
  tab.reload()
  change_customer(tab, "A-101", "Ash")
  for name in ["Ash", "Elm"] { expect hold_on(tab, name) == "may have paid $60.00" }
  open_account(tab, "Ash")
  expect tab.is_disabled(css(".stages button", text: "Final notice")) and demand(tab) == []
  tab.click("Close")

  show(tab, :to_match)
  expect tab.texts(css(".holds")) == ["Holding Ash and Elm"]
  tab.click("Match by hand")
  tab.type(role(:field, "Customer"), "as")
  tab.click(role(:option, "Ash"))
  tab.type("Apply to A-101", "60")
  tab.click("Apply")
  show(tab, :board)
  for name in ["Ash", "Elm"] { expect hold_on(tab, name) is none }
  move_card(tab, "Ash", :final_notice)
  open_account(tab, "Ash")
  expect demand(tab).last() == "$40.00"
}

// An earlier version wrote these, after Elm's $60 was taken off A-101 and that was given to Ash.
const books_with_unmatched_receipt: Str = embed "../earlier_books/unmatched_receipt.json"

test "a receipt that an earlier version unmatched holds the new customer of a corrected invoice" {
  set_time_limit(120s)
  tab = open_tab("/")
  tab.store(:unsent, "books", books_with_unmatched_receipt)
  for name in ["Ash", "Elm"] { expect hold_on(tab, name) == "may have paid $60.00" }
  expect hold_on(tab, "Oak") is none
}

fn two_oaks() -> BrowserTab {
  tab = open_empty_books()
  add_lines(tab, :invoices, [
    "A-101,Oak Joinery Ltd,2027-01-20,300",
    "A-102,Oak Joinery,2027-01-20,75",
  ])
  tab
}

const stranded: Text = "That would leave its customer with credit and no unpaid invoice. "

test "a customer's last unpaid invoice can't leave their credit note behind" {
  set_time_limit(120s)
  tab = two_oaks()
  add_credit_note(tab, "CN-1,Oak Joinery,,-25")
  saved = tab.stored(:unsent, "books")
  begin_correction(tab, "A-102", "Oak Joinery Ltd")
  tab.click("Save")
  expect refusal(tab)
    == ["{stranded}Credit note CN-1 has $25.00 left: delete it, and paste it again afterwards."]
  expect tab.stored(:unsent, "books") == saved

  tab.reload()
  show(tab, :credits)
  tab.click("More for Credit note CN-1")
  tab.click("Delete")
  change_customer(tab, "A-102", "Oak Joinery Ltd")
  tab.reload()
  add_credit_note(tab, "CN-1,Oak Joinery Ltd,,-25")
  tab.click("Accept")
  show(tab, :board)
  open_account(tab, "Oak Joinery Ltd")
  expect demand(tab).last() == "$350.00"
}

test "a credit note that's partly applied has to be taken back before it's deleted" {
  set_time_limit(120s)
  tab = open_empty_books()
  add_lines(tab, :invoices, ["A-101,Elm,2027-01-10,20", "A-102,Elm,2027-01-20,100"])
  add_credit_note(tab, "CN-1,Elm,,-50")
  tab.click("Match by hand")
  tab.type("Apply to A-102", "")
  tab.click("Apply")
  expect tab.texts(css(".slip p")) == ["$30.00", "left of $50.00", "Credit note CN-1"]
  expect tab.texts(css(".holds")) == ["Holding Elm"]

  begin_correction(tab, "A-102", "Ash")
  tab.click("Save")
  advice = "take it back, delete it, and paste it again afterwards"
  expect refusal(tab) == ["{stranded}Credit note CN-1 has $30.00 left: {advice}."]
  tab.click("Cancel")
  show(tab, :board)
  expect card_of(tab, "Elm")[0] == "$100.00" and hold_on(tab, "Elm") == "has $30.00 of credit"
}

test "an invoice can't leave money on account behind, unless there's another to pay" {
  set_time_limit(120s)
  tab = two_oaks()
  add_lines(tab, :receipts, ["2027-02-20,J Brown,,25"])
  keep_on_account(tab, "J Brown", "$25.00", "Oak Joinery")
  begin_correction(tab, "A-102", "Oak Joinery Ltd")
  tab.click("Save")
  expect refusal(tab)
    == ["{stranded}Money on account from J Brown has $25.00 left: unmatch that receipt first."]

  tab.reload()
  add_lines(tab, :invoices, ["A-103,Oak Joinery,2027-06-01,10"])
  change_customer(tab, "A-102", "Oak Joinery Ltd")
  expect card_of(tab, "Oak Joinery Ltd")[0] == "$375.00"
}
