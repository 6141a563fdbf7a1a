// Pasting bank statements, with a reload between one and the next.
import test_tabs { BrowserTab, css, open_tab, role }
import ./steps { add_lines, card_of, hold_on, open_empty_books, paste, results, show, warnings }

with test_tabs

fn paste_later(tab: BrowserTab, lines: [Text]) {
  tab.reload()
  paste(tab, :receipts, lines)
}

const skipped: Text = "Already in the books"

const doubtful: Text =
  "May be a receipt that's in the books. If it isn't, delete that one and paste both"

test "a payment whose date is now read the other way round is flagged, and not added" {
  set_time_limit(120s)
  tab = open_empty_books()
  add_lines(tab, :invoices, ["A-101,Elm,2027-01-20,200"])
  add_lines(tab, :receipts, ["03/02/2027,Elm,A-101,100"])
  tab.click("Accept")

  paste_later(tab, ["03/02/2027,Elm,A-101,100", "25/02/2027,Oak,,5"])
  expect results(tab) == ["In the books with another date or amount", "New"]
  tab.click("Add 1 receipt")
  tab.reload()
  expect card_of(tab, "Elm")[0] == "$100.00"
  show(tab, :to_match)
  expect tab.texts(css(".slip b")) == ["Oak"]
}

test "a payment is skipped though a column was chosen by hand the first time" {
  set_time_limit(120s)
  (header, line) = ("Date,Payer,Reference,Memo,Amount", "2027-02-20,Elm,TX9,A-101,100")
  tab = open_empty_books()
  add_lines(tab, :invoices, ["A-101,Elm,2027-01-20,200"])
  paste_later(tab, [header, line])
  tab.type("Reference column", "Memo")
  tab.click("Add 1 receipt")
  tab.click("Accept")

  paste_later(tab, [header, line])
  expect results(tab) == [skipped]
  paste_later(tab, [header, line, line])
  expect results(tab) == ["New", skipped]
}

test "in another layout a payment is skipped or flagged, and a debit is refused before its currency" {
  set_time_limit(120s)
  tab = open_empty_books()
  add_lines(tab, :receipts, ["2027-02-20,Café Elm,A-101,100", "2027-02-21,Oak Joinery,,50"])
  paste_later(tab, [
    "Amount,Type,Reference,Payer,Date",
    "100.00,CR,a 101,CAFE ELM,20 Feb 2027",
    "50.00,CR,Joinery,Oak,21 Feb 2027",
    "€900,DR,Rent,Ash,22 Feb 2027",
  ])
  expect results(tab) == [doubtful, "“DR” marks this as money going out", skipped]
  expect tab.texts(css("dialog tbody tr > :first-child")) == ["3", "4", "2"]
}

test "a line with only a date and an amount is skipped just when it has the same cells" {
  set_time_limit(120s)
  tab = open_empty_books()
  add_lines(tab, :receipts, ["2027-02-20,,,100"])
  paste_later(tab, ["2027-02-20,,,100"])
  expect results(tab) == [skipped]
  paste_later(tab, ["2027-02-20,,,100.00"])
  expect results(tab) == ["New"]
}

fn elm_and_oak() -> BrowserTab {
  tab = open_empty_books()
  add_lines(tab, :invoices, ["A-101,Elm,2027-01-20,100", "B-201,Oak,2027-01-20,100"])
  tab
}

test "two customers who pay one sum on one day both have it added" {
  set_time_limit(120s)
  header = "Transaction Date,Transaction Description,Debit Amount,Credit Amount,Balance"
  (elm, oak) = ("2027-02-20,ELM A-101,,100.00,900.00", "2027-02-20,OAK B-201,,100.00,1000.00")
  tab = elm_and_oak()
  paste_later(tab, [header, elm])
  expect warnings(tab) == []
  tab.click("Add 1 receipt")
  tab.click("Match by hand")
  tab.type("Customer", "el")
  tab.click(role(:option, "Elm"))
  tab.type("Apply to A-101", "100")
  tab.click("Apply")

  paste_later(tab, [header, oak])
  expect results(tab) == ["New"]
  tab.click("Add 1 receipt")
  expect tab.texts(css(".proposal li")) == ["B-201 in full $100.00"]
  show(tab, :board)
  expect hold_on(tab, "Oak") == "may have paid $100.00"

  paste_later(tab, [header, elm, oak])
  expect results(tab) == [skipped, skipped]
}

const wording: Text = "Date,Wording,Amount"

test "lines whose words aren't read are warned of, and are still told apart" {
  set_time_limit(120s)
  tab = elm_and_oak()
  paste_later(tab, [wording, "2027-02-20,ELM A-101,100"])
  expect warnings(tab).map(it => it.starts_with("Neither Payer nor Reference is being read."))
    == [true]
  for field in ["Payer column", "Reference column"] {
    tab.type(field, "Wording")
    expect warnings(tab) == []
    tab.type(field, "None")
    expect warnings(tab).size == 1
  }

  tab.click("Add 1 receipt")
  paste_later(tab, [wording, "2027-02-20,ELM A-101,100"])
  expect results(tab) == [skipped]
  paste_later(tab, [wording, "2027-02-20,OAK B-201,100"])
  expect results(tab) == ["New"]
}

// The last version that kept no cells wrote these, having added Elm's line under "Wording".
const books_with_nameless_receipt: Str = embed "../earlier_books/nameless_receipt.json"

test "an earlier version's receipt with no payer flags each line with its date and amount" {
  set_time_limit(120s)
  tab = open_tab("/")
  tab.store(:unsent, "books", books_with_nameless_receipt)
  for line in ["2027-02-20,ELM A-101,100", "2027-02-20,OAK B-201,100"] {
    paste_later(tab, [wording, line])
    expect results(tab) == [doubtful]
    expect tab.is_disabled("Add 0 receipts")
  }

  paste_later(tab, [wording, "2027-02-20,ELM A-101,100", "2027-02-20,OAK B-201,100"])
  expect results(tab) == [doubtful, doubtful]
  paste_later(tab, [wording, "2027-02-21,OAK B-201,100", "2027-02-20,OAK B-201,101"])
  expect results(tab) == ["New", "New"]
}

test "money that the bank marks as going out isn't added" {
  tab = open_empty_books()
  paste(tab, :receipts, [
    "Date,Description,Type,Amount",
    "2027-02-20,RENT,DR,900",
    "2027-02-21,POWER,debit,80",
    "2027-02-22,ELM A-101,Credit,100",
    "2027-02-23,OAK,Direct debit,50",
    "2027-02-24,FEE,Debit,-5",
  ])
  expect results(tab) == [
    "“DR” marks this as money going out",
    "“debit” marks this as money going out",
    "New",
    "New",
    "No money came in",
  ]
  expect tab.texts(css(".paste-summary"))
    == ["2 new, totaling $150.00. 1 skipped. 2 can't be added."]
}
