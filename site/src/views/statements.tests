// Pasting bank statements, with a reload between one and the next.
import test_tabs { BrowserTab, css }
import ./steps { add_lines, card_of, open_empty_books, paste, show }

with test_tabs

fn paste_later(tab: BrowserTab, lines: [Text]) {
  tab.reload()
  paste(tab, :receipts, lines)
}

// What the preview says of each line, with the problems first and the skipped lines last.
fn results(tab: BrowserTab) -> List<Text> { tab.texts(css("dialog td span")) }

const skipped: Text = "Already in the books"

test "a payment whose date is now read the other way round is flagged, and not added" {
  set_time_limit(120s)
  tab = open_empty_books()
  add_lines(tab, :invoices, ["A-101,Elm,2027-01-20,200"])
  add_lines(tab, :receipts, ["03/02/2027,Elm,A-101,100"])
  tab.click("Accept")

  paste_later(tab, ["03/02/2027,Elm,A-101,100", "25/02/2027,Oak,,5"])
  expect results(tab) == ["In the books with another date or amount", "New"]
  tab.click("Add 1 receipt")
  tab.reload()
  expect card_of(tab, "Elm")[0] == "$100.00"
  show(tab, :to_match)
  expect tab.texts(css(".slip b")) == ["Oak"]
}

test "a payment is skipped though a column was chosen by hand the first time" {
  set_time_limit(120s)
  (header, line) = ("Date,Payer,Reference,Memo,Amount", "2027-02-20,Elm,TX9,A-101,100")
  tab = open_empty_books()
  add_lines(tab, :invoices, ["A-101,Elm,2027-01-20,200"])
  paste_later(tab, [header, line])
  tab.type("Reference column", "Memo")
  tab.click("Add 1 receipt")
  tab.click("Accept")

  paste_later(tab, [header, line])
  expect results(tab) == [skipped]
  paste_later(tab, [header, line, line])
  expect results(tab) == ["New", skipped]
}
