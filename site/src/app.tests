import test_tabs { css, open_tab }
import ./views/steps { demand, find_row, open_account, show }

with test_tabs

test "the first visit shows the sample, with each customer in their column" {
  tab = open_tab("/")
  expect tab.texts(css("[data-stage=attention] h3"))
    == ["Harbor Light Hotel", "Copperline Coffee", "Northgate Cycles", "Fieldstone Nursery"]
  expect tab.texts(css(".lane > header .badge")) == ["4", "2", "2", "1", "1"]
  expect tab.texts(css(".lane-total"))
    == ["$6,064.25", "$1,527.55", "$4,589.40", "$2,210.00", "$4,125.50"]
  expect tab.texts(css("[data-stage=called] .figure")) == ["$2,714.40", "$1,875.00"]
  expect tab.texts(css("[data-stage=called] .lateness"))
    == ["47 days late · 3 invoices", "58 days late · 1 invoice"]
}

test "the totals keep overdue, unmatched, promised and disputed money apart" {
  tab = open_tab("/")
  expect tab.texts(css(".totals dd")) == [
    "$18,516.70",
    "10 customers",
    "$3,461.52",
    "3 customers on hold",
    "$338.00",
    "1 customer",
    "$2,210.00",
    "1 broken promise",
    "$2,450.00",
    "2 invoices set aside",
  ]
  expect tab.texts(css(".aging b")) == ["$5,344.25", "$7,406.95", "$2,585.50", "$3,180.00"]
  expect tab.attribute(css(".bar .age-1"), "style") == "width: 40%;"
  expect tab.texts(css(".set-aside .name")) == ["Okafor & Reed Law", "Saltmarsh Theater"]
}

test "the sample has credit notes and a write-off" {
  tab = open_tab("/")
  open_account(tab, "Granite Peak Outfitters")
  expect demand(tab)[..3] == ["INV-2011 after $120.00 credited", "Nov 17, 2026", "$3,180.00"]
  expect tab.texts(css(".write-offs small")) == ["As a discount, on Dec 21, 2026"]
  tab.click("Close")
  show(tab, :credits)
  expect find_row(tab, "CN-31")[1..5] == ["Juniper Dental", "$25.00", "$25.00 to INV-2045", "$0.00"]
  expect find_row(tab, "CN-32")[1..5] == ["Saltmarsh Theater", "$338.00", "", "$338.00"]
}

test "the usual keys undo and redo" {
  tab = open_tab("/")
  tab.click("Resolve INV-2047")
  tab.press("ctrl+z")
  expect tab.count(css(".set-aside li")) == 2
  tab.press("ctrl+shift+z")
  expect tab.count(css(".set-aside li")) == 1
}

test "every screen fits a phone" {
  set_time_limit(120s)
  tab = open_tab("/")
  tab.resize(360, 800)
  for shown in screen.Tab.all.reversed() {
    show(tab, shown)
    expect not tab.overflows_horizontally(css("html"))
  }

  expect not tab.overflows_horizontally(css("[role=tablist]"))
  for name in ["Harbor Light Hotel", "Granite Peak Outfitters", "Juniper Dental"] {
    open_account(tab, name)
    expect not tab.overflows_horizontally(css(".account"))
    expect not tab.overflows_horizontally(css(".open-invoices li:first-child small"))
    tab.click("Close")
  }
}

test "clicking and typing at random never makes the page panic" {
  set_time_limit(240s)
  open_tab("/").run_random_steps(150)
}
