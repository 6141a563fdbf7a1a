// Names and numbers with unusual spaces in them, which are written here as "~".
import test_tabs { BrowserTab, css, open_tab, role }
import ./steps {
  add_credit_note, add_lines, card_of, change_customer, hold_on, open_empty_books, paste, results,
  show,
}

with test_tabs

fn card_sums(tab: BrowserTab) -> List<Text> { tab.texts(css(".customer-card .figure")) }

test "a no-break space makes no second customer or invoice, and isn't a name" {
  set_time_limit(120s)
  space = each("\u{a0}", "\u{202f}")
  tab = open_empty_books()
  add_lines(tab, :invoices, ["INV 101,Oak Joinery,2027-01-20,100"])
  add_lines(tab, :invoices, ["INV 102,Oak~Joinery,2027-01-20,75".replace("~", space)])
  add_credit_note(tab, "CN-1,Oak~Joinery,,-25".replace("~", space))
  tab.reload()
  expect card_sums(tab) == ["$175.00"]
  expect hold_on(tab, "Oak Joinery") == "has $25.00 of credit"

  lines = "INV~101,Oak Joinery,2027-01-20,100\nINV 104,~,2027-01-20,30"
  paste(tab, :invoices, [lines.replace("~", space)])
  expect results(tab) == ["The customer is missing", "Already in the books"]
}

test "a hyphen makes a name another, unlike a space with no width, and neither alters a status" {
  tab = open_empty_books()
  paste(tab, :invoices, [
    "Invoice,Customer,Due date,Amount,Status",
    "A-1,Oak Joinery,2027-01-20,100,Past due",
    "A-2,Oak-Joinery,2027-01-20,75,Past-due",
    "A-3,Oak~Joinery,2027-01-20,20,Past~due".replace("~", "\u{200b}"),
  ])
  tab.click("Add 3 invoices")
  expect tab.texts(css(".lane h3")) == ["Oak Joinery", "Oak-Joinery"]
  expect card_sums(tab) == ["$120.00", "$75.00"]
}

test "a name that's typed with a no-break space is the customer's who has a plain one" {
  set_time_limit(120s)
  tab = open_empty_books()
  add_lines(tab, :invoices, ["A-1,Oak Joinery,2027-01-20,100", "A-2,Elm,2027-01-20,75"])
  change_customer(tab, "A-2", "oak\u{a0}joinery")
  expect card_sums(tab) == ["$175.00"]

  add_lines(tab, :receipts, ["2027-02-20,J Brown,,1250"])
  tab.click("Match by hand")
  tab.type("Customer", "oak\u{a0}joinery")
  tab.click(role(:option, "Oak Joinery"))
  tab.type("Apply to A-1", "100\u{2009}")
  expect tab.texts(css(".tally")) == ["$100.00 applied + $1,150.00 unapplied = $1,250.00"]
}

// An earlier version wrote these. Oak Joinery has INV 101 and INV~101, and Oak~Joinery has INV 102
// and CN~1. Elm~Farm has had a letter for INV~103, and INV 104's customer is "~".
const books_with_twins: Str = embed "../earlier_books/twins.json"

fn open_twins() -> BrowserTab {
  tab = open_tab("/")
  tab.store(:unsent, "books", books_with_twins)
  tab
}

test "books that have twins open with the same sums, and every invoice can be reached" {
  set_time_limit(120s)
  tab = open_twins()
  expect card_sums(tab) == ["$200.00", "$75.00", "$30.00", "$40.00"]
  expect tab.texts(css(".totals .figure"))[..3] == ["$345.00", "$0.00", "$25.00"]
  expect card_of(tab, "Elm\u{a0}Farm").last() == "Letter sent Mar 1"
  show(tab, :invoices)
  expect tab.count(css(".invoice-buttons")) == 5
}

test "a name or a number that an earlier version kept with a no-break space gets no twin" {
  set_time_limit(120s)
  space = each(" ", "\u{a0}", "\u{202f}")
  tab = open_twins()
  lines = """
    INV~101,Oak~Joinery,2027-01-20,100
    INV~102,Oak~Joinery,2027-01-20,75
    INV~103,Elm~Farm,2027-01-20,40
    CN~1,Oak~Joinery,,-25
    INV~105,Elm~Farm,2027-01-20,5
    """
  paste(tab, :invoices, [lines.replace("~", space)])
  expect results(tab) == ["New"] + List<Text>.filled(4, "Already in the books")
  tab.click("Add 1 invoice")
  change_customer(tab, "INV 104", "elm~farm".replace("~", space))
  expect card_sums(tab) == ["$200.00", "$75.00", "$75.00"]
  expect card_of(tab, "Elm\u{a0}Farm")[..2] == ["$75.00", "40 days late · 3 invoices"]

  add_lines(tab, :receipts, ["2027-02-20,J Brown,,7"])
  tab.click("More for the receipt from J Brown")
  tab.click("Keep $7.00 on account")
  tab.type("Customer", "Elm~Farm".replace("~", space))
  tab.press("enter")
  tab.click("Keep it on account")
  show(tab, :board)
  expect hold_on(tab, "Elm\u{a0}Farm") == "has $7.00 of credit"
}

test "a twin keeps its invoice when the amount is corrected, and can give it to the other" {
  set_time_limit(120s)
  tab = open_twins()
  show(tab, :invoices)
  tab.click("Edit INV 102")
  tab.type("Full amount", "70")
  tab.click("Save")
  show(tab, :credits)
  tab.click("More for Credit note CN\u{a0}1")
  tab.click("Delete")
  show(tab, :board)
  expect card_sums(tab) == ["$200.00", "$70.00", "$30.00", "$40.00"]
  change_customer(tab, "INV 102", "Oak Joinery")
  expect card_sums(tab) == ["$270.00", "$30.00", "$40.00"]
}
