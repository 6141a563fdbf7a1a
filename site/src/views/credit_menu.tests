import test_tabs { css, open_tab }
import ./steps {
  add_lines, card_of, come_back, demand, find_row, keep_on_account, on_receipt, open_account,
  open_empty_books, show,
}

with test_tabs

test "an overpayment is kept on account, applied once something is overdue, and unmatched" {
  set_time_limit(120s)
  tab = open_empty_books()
  add_lines(tab, :invoices, [
    "B-201,Oak,2027-01-20,100", "B-202,Oak,2027-03-10,80", "E-101,Ash,2027-01-20,50",
  ])
  add_lines(tab, :receipts, ["2027-03-01,J Brown,B-201,150"])
  tab.click("Accept")
  expect tab.texts(css(".holds")) == ["Holding Ash"]
  keep_on_account(tab, "J Brown", "$50.00", "Oak")
  expect tab.texts(css(".stamp")) == ["All matched"]
  show(tab, :receipts)
  expect find_row(tab, "brown")[3..8] == ["On account", "B-201", "$100.00", "$50.00", "$150.00"]
  show(tab, :board)
  open_account(tab, "Ash")
  expect demand(tab).last() == "$50.00" and tab.count(css(".stray")) == 0

  later = come_back(tab, days: 10)
  expect card_of(later, "Oak")
    == ["$80.00", "1 day late · 1 invoice", "On hold: has $50.00 of credit"]
  expect later.texts(css("[role=tab] .badge")) == ["1"]
  open_account(later, "Oak")
  expect later.texts(css(".proposal li")) == ["B-202 leaving $30.00 $50.00"]
  later.click("Accept")
  expect demand(later) == ["B-202 after $50.00 received", "Mar 10, 2027", "$30.00", "$30.00"]
  later.click("Close")

  show(later, :receipts)
  later.click("More for the receipt from J Brown")
  later.click("Unmatch")
  show(later, :board)
  expect card_of(later, "Oak")
    == ["$180.00", "50 days late · 2 invoices", "On hold: may have paid $150.00"]
}

test "a customer isn't suggested for money on account by its amount alone" {
  tab = open_tab("/")
  show(tab, :to_match)
  tab.click("More for the receipt from D WHITCOMBE")
  tab.click("Keep $725.00 on account")
  expect tab.value("Customer") == "" and tab.is_disabled("Keep it on account")
  tab.click("Cancel")
  tab.click("More for the receipt from BLUEBIRD BREWING LLC")
  tab.click("Keep $2,184.40 on account")
  expect tab.value("Customer") == "Bluebird Brewing"
}

test "a card gives both reasons for its hold, and credit alone bars a harsher stage" {
  set_time_limit(120s)
  tab = open_tab("/")
  show(tab, :to_match)
  keep_on_account(tab, "FIRST COUNTY BANK", "$4.12", "Marlowe Books")
  show(tab, :board)
  expect card_of(tab, "Marlowe Books").last()
    == "On hold: may have paid $548.00, and has $4.12 of credit"
  open_account(tab, "Marlowe Books")
  tab.click(on_receipt("MARLOWE BKS", "Accept"))
  expect tab.texts(css(".stages button:enabled")) == ["Needs attention", "Reminded"]
  tab.click("Close")
  tab.click("Choose a stage for Marlowe Books")
  tab.click(test_tabs.role(:menuitem, "Called"))
  expect tab.is_visible("Marlowe Books has credit left. Apply or refund it first.")
}

test "money that another tab has put on account isn't applied for someone else" {
  set_time_limit(120s)
  (first, second) = (open_tab("/"), open_tab("/"))
  for tab in [first, second] { show(tab, :to_match) }
  first.click(on_receipt("D WHITCOMBE", "Match by hand"))
  keep_on_account(second, "D WHITCOMBE", "$725.00", "Juniper Dental")
  first.click("Apply")
  expect first.is_visible("Credit can only go to its own customer's invoices.")
}

test "credit that another tab has unmatched isn't applied by a form that's open" {
  set_time_limit(120s)
  (first, second) = (open_tab("/"), open_tab("/"))
  for tab in [first, second] { show(tab, :to_match) }
  keep_on_account(first, "D WHITCOMBE", "$725.00", "Juniper Dental")
  first.click(css(".match[aria-label^=Money] button", text: "Match by hand"))
  expect first.texts(css(".tally")) == ["$701.20 applied + $23.80 unapplied = $725.00"]
  second.click("More for Money on account from D WHITCOMBE")
  second.click("Unmatch the receipt")
  first.click("Apply")
  expect first.is_visible("Another tab has changed that. Cancel, and open it again.")
}
