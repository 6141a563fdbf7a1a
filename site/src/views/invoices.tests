import test_tabs { BrowserTab, css, open_tab }
import ./steps {
  add_lines, card_of, come_back, demand, find_row, move_card, names_in, open_account,
  open_empty_books, show,
}

with test_tabs

test "the table has each invoice's status, and what's left to pay" {
  tab = open_tab("/")
  show(tab, :invoices)
  expect find_row(tab, "2019")[..8] == [
    "INV-2019", "Harbor Light Hotel", "Dec 20, 2026", "Overdue", "$2,640.00", "$0.00", "$0.00",
    "$1,640.00",
  ]
  expect find_row(tab, "2038")[3] == "Disputed"
  expect find_row(tab, "2055")[3] == "Not yet late"
}

test "a dispute takes its invoice out of the letter that's already open" {
  tab = open_tab("/")
  open_account(tab, "Granite Peak Outfitters")
  tab.click("Dispute INV-2011")
  tab.type("What do they object to?", "Never delivered")
  tab.click("Set it aside")
  expect demand(tab) == ["INV-2023", "Dec 25, 2026", "$945.50", "$945.50"]

  // A dispute counts even if no reason is given.
  tab.click("Dispute INV-2023")
  tab.click("Set it aside")
  expect tab.texts(css(".stamp")) == ["Nothing to chase"]
  tab.click("Close")
  expect names_in(tab, :final_notice) == [] and tab.is_visible("Never delivered")
}

test "a dispute that's resolved brings its customer back for attention" {
  tab = open_tab("/")
  tab.click("Resolve INV-2047")
  expect names_in(tab, :attention)[1] == "Saltmarsh Theater"
  expect tab.texts(css(".set-aside .name")) == ["Okafor & Reed Law"]
}

test "an invoice can be corrected or deleted, but not out from under a receipt" {
  tab = open_tab("/")
  show(tab, :invoices)
  tab.click("Edit INV-2019")
  tab.click("Delete this invoice")
  expect tab.is_visible("A receipt is applied to that invoice. Unmatch it first.")
  tab.type("Full amount", "999.99")
  tab.click("Save")
  expect tab.is_visible("The amount can't be less than what has been paid.")
  tab.type("Full amount", "2000")
  tab.type("Due date", "2027-02-27")
  tab.click("Save")

  tab.click("Edit INV-2031")
  tab.click("Delete this invoice")
  show(tab, :board)
  expect card_of(tab, "Harbor Light Hotel")[..2] == ["$1,000.00", "2 days late · 1 invoice"]
}

test "a part-paid invoice is listed and set aside for just what's left of it" {
  tab = open_tab("/")
  open_account(tab, "Harbor Light Hotel")
  expect tab.texts(css(".open-invoices small"))
    == ["$1,640.00, due Dec 20, 2026", "$1,515.75, due Jan 16, 2027"]
  tab.click("Dispute INV-2019")
  tab.click("Set it aside")
  tab.click("Close")
  expect tab.is_visible("INV-2019 · $1,640.00")
  expect tab.texts(css(".totals .figure"))
    == ["$16,876.70", "$3,461.52", "$338.00", "$2,210.00", "$4,090.00"]
}

const more_time = "A due date was put off, and nothing that was chased is still overdue"

// Oak is sent a final notice, and then given until 1 April for D-1.
fn put_off_d1(d2_due: Str) -> BrowserTab {
  tab = open_empty_books()
  add_lines(tab, :invoices, ["D-1,Oak,2027-01-20,100", "D-2,Oak,{d2_due},40"])
  move_card(tab, "Oak", :final_notice)
  open_account(tab, "Oak")
  tab.click("Edit D-1")
  tab.type("Due date", "2027-04-01")
  tab.click("Save")
  tab
}

test "after more time is given, the next invoice doesn't start at a final notice" {
  set_time_limit(120s)
  tab = put_off_d1("2027-03-05")
  history = tab.texts(css(".history p"))
  later = come_back(tab, days: 5)
  expect names_in(later, :attention) == ["Oak"] and card_of(later, "Oak")[0] == "$40.00"
  expect history == [more_time, "Moved to Final notice"]
}

test "a chase outlasts one invoice that's put off, and ends when the other is paid" {
  set_time_limit(120s)
  tab = put_off_d1("2027-01-20")
  tab.click("Close")
  expect names_in(tab, :final_notice) == ["Oak"] and card_of(tab, "Oak")[0] == "$40.00"
  add_lines(tab, :receipts, ["2027-03-01,Oak,D-2,40"])
  tab.click("Accept")

  later = come_back(tab, days: 32)
  expect names_in(later, :attention) == ["Oak"] and card_of(later, "Oak")[0] == "$100.00"
  open_account(later, "Oak")
  expect later.texts(css(".history p")) == [more_time, "Moved to Final notice"]
}
