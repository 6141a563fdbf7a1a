import test_tabs { css, open_tab, role }
import ./steps { card_of, demand, open_account }

with test_tabs

test "each move drafts that stage's letter" {
  tab = open_tab("/")
  tab.click("Choose a stage for Copperline Coffee")
  tab.click(role(:menuitem, "Reminded"))
  expect tab.texts(css(".paper h3")) == ["Payment reminder"]

  for (stage, title) in [
    ("Called", "Following our call"),
    ("Promised to pay", "Your promise to pay"),
    ("Final notice", "Final notice"),
    ("Needs attention", "Statement of overdue invoices"),
  ] {
    tab.click(css(".stages button", text: stage))
    if stage == "Promised to pay" { tab.click("Record the promise") }
    expect tab.texts(css(".paper h3")) == [title]
    expect demand(tab) == ["INV-2043", "Feb 7, 2027", "$1,148.90", "$1,148.90"]
  }
}

test "a disputed invoice isn't in a letter that's copied, emailed or printed" {
  tab = open_tab("/")
  expect tab.screen().contains("INV-2038")
  open_account(tab, "Okafor & Reed Law")
  tab.click("Copy")
  link = (tab.attribute(role(:link, "Email"), "href") else "").percent_decode() else ""
  expect link.starts_with("mailto:accounts@okafor.example?subject=Following our call&body=Dear")

  // Print styles only apply in Chromium, and asking about layout moves the test there.
  tab.set_printing(true)
  expect not tab.overflows_horizontally(css(".paper"))
  texts: List<Text> = [tab.copied() else "", link, tab.screen()]
  for text in texts {
    expect text.contains("INV-2026") and text.contains("$1,875.00")
    expect not text.contains("2038") and not text.contains("760")
  }
}

test "the letter after a broken promise allows for what was paid" {
  tab = open_tab("/")
  open_account(tab, "Harbor Light Hotel")
  expect tab.texts(css(".paper h3")) == ["Missed payment"]
  expect demand(tab) == [
    "INV-2019 after $1,000.00 received", "Dec 20, 2026", "$1,640.00",
    "INV-2031", "Jan 16, 2027", "$1,515.75",
    "$3,155.75",
  ]
}

test "a customer who's on hold has no letter, and no harsher stage to choose" {
  tab = open_tab("/")
  open_account(tab, "Bluebird Brewing")
  expect tab.texts(css(".stamp")) == ["On hold"] and demand(tab) == []
  expect tab.texts(css(".stages button:disabled")) == ["Promised to pay", "Final notice"]
}

test "sent letters and notes go into the history, and the address can be changed" {
  tab = open_tab("/")
  open_account(tab, "Northgate Cycles")
  tab.type("Their email address", "sam@northgate.example")
  tab.click("Save address")
  expect (tab.attribute(role(:link, "Email"), "href") else "").starts_with("mailto:sam")
  tab.click("Mark as sent")
  tab.type("Note", "Sam is away until Monday.")
  tab.click("Add note")
  expect tab.is_disabled("Sent today") and tab.value("Note") == ""
  expect tab.texts(css(".history p")) == [
    "Sam is away until Monday.",
    "Sent “Statement of overdue invoices” for $1,034.60 (INV-2050)",
  ]
  tab.click("Close")
  expect card_of(tab, "Northgate Cycles")[2] == "Letter sent Mar 1"
}

test "a promise's new terms reach its letter, its card and the total" {
  tab = open_tab("/")
  open_account(tab, "Tidewater Realty")
  tab.click(css(".stages button", text: "Promised to pay"))
  tab.type("Amount", "800")
  tab.click("Record the promise")
  expect tab.has_text(css(".paper"), "receiving $800.00 by March 8, 2027")
  tab.click("Close")
  expect card_of(tab, "Tidewater Realty")[2..] == ["$800.00 by Mar 8", "Letter ready to send"]
  expect tab.texts(css(".totals .figure"))[3] == "$800.00"
}

test "a half-written note waits in its own account, however that's closed" {
  set_time_limit(120s)
  tab = open_tab("/")
  open_account(tab, "Northgate Cycles")
  tab.type("Note", "Sam says that")
  if each(true, false) { tab.press("escape") } else { tab.click("Close") }

  open_account(tab, "Juniper Dental")
  expect tab.value("Note") == ""
  tab.click("Close")
  open_account(tab, "Northgate Cycles")
  expect tab.value("Note") == "Sam says that"
}
