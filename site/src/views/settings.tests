import test_tabs { BrowserTab, css, open_tab, role }
import ./steps { card_of, choose_backup, come_back, demand, names_in, open_account }

with test_tabs

test "the letterhead and the currency reach the letter, once they're saved" {
  tab = open_tab("/")
  tab.click("Settings")
  tab.type("Your business", "Never saved")
  tab.click("Cancel")
  tab.click("Settings")
  expect tab.value("Your business") == "Alder Street Press"
  tab.type("Your business", "Fern & Co")
  tab.type("Show amounts as", "GBP")
  tab.click("Save")
  tab.click("start your own")
  tab.click("Try the sample")
  open_account(tab, "Northgate Cycles")
  expect tab.texts(css(".paper header b")) == ["Fern & Co"] and demand(tab)[3] == "£1,034.60"
}

test "a backup brings back books that were erased" {
  tab = open_tab("/")
  before = tab.texts(css(".lane"))
  tab.click("Settings")
  tab.click("Back up")
  tab.click("Erase the books")
  tab.click("Erase")
  tab.reload()
  expect tab.is_visible("Paste your invoices") and tab.count(css(".lane")) == 0

  tab.click("Settings")
  choose_backup(tab, tab.downloads()[0].text())
  tab.click("Replace")
  expect tab.texts(css(".lane")) == before
}

// An earlier version wrote these. It went on chasing Oak for an invoice that had been put off, and
// didn't count Ash's $120 toward their promise, since it's dated the day before.
const books_with_chases_left_open: Str = embed "../earlier_books/chases_left_open.json"

fn open_saved_or_restored(text: Str) -> BrowserTab {
  tab = open_tab("/")
  if each(true, false) {
    tab.store(:unsent, "books", text)
  } else {
    tab.click("Settings")
    choose_backup(tab, text)
    tab.click("Replace")
  }

  tab
}

test "chases that an earlier version left open are over when its books are opened" {
  set_time_limit(120s)
  later = come_back(open_saved_or_restored(books_with_chases_left_open), days: 6)
  expect card_of(later, "Ash")
    == ["$180.00", "46 days late · 1 invoice", "Paid the $100.00 promised"]
  expect names_in(later, :attention) == ["Ash", "Oak"]
}

// The last version without credit notes or write-offs wrote these.
const books_before_credit: Str = embed "../earlier_books/before_credit.json"

test "books from before credit notes open with the same cards and letters" {
  set_time_limit(120s)
  tab = open_saved_or_restored(books_before_credit)
  expect names_in(tab, :attention) == ["Oak"] and names_in(tab, :final_notice) == ["Elm"]
  expect ["Oak", "Ash", "Elm"].map(name => card_of(tab, name).join("|")) == [
    "$80.00|40 days late · 1 invoice|On hold: may have paid $25.00",
    "$300.00|40 days late · 1 invoice|$100.00 by Mar 8|Letter ready to send",
    "$70.00|40 days late · 1 invoice|Letter sent Mar 1",
  ]

  open_account(tab, "Elm")
  expect demand(tab) == ["A-101 after $30.00 received", "Jan 20, 2027", "$70.00", "$70.00"]
  tab.click("Close")
  open_account(tab, "Ash")
  expect tab.has_text(css(".paper"), "receiving $100.00 by March 8, 2027")
  expect demand(tab) == ["E-101", "Jan 20, 2027", "$300.00", "$300.00"]
}

test "a file that isn't a backup is refused" {
  tab = open_tab("/")
  tab.click("Settings")
  choose_backup(tab, each("not JSON", `{"name": "something else"}`))
  expect tab.is_visible("That file isn't a backup from this page, or it's damaged.")
}

test "saved books that are damaged aren't passed off as the sample" {
  tab = open_tab("/")
  tab.store(:unsent, "books", "damaged")
  expect tab.has_text(css("p.alert"), "can't be read") and tab.count(css(".lane")) == 0
}

test "changes that can't be saved stay on the page, under a warning" {
  tab = open_tab("/")
  tab.set_storage_full(true)
  tab.click("Resolve INV-2047")
  tab.click("Resolve INV-2038")
  expect tab.has_text(css("p.alert"), "couldn't save") and tab.count(css(".set-aside")) == 0
}
