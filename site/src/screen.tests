import test_tabs { BrowserTab, css, open_tab, wait }
import ./views/steps {
  add_lines, card_of, come_back, demand, hold_on, move_card, names_in, on_receipt, open_empty_books,
  paste,
}

with test_tabs

test "a move is saved, and can be undone and redone" {
  tab = open_tab("/")
  move_card(tab, "Northgate Cycles", :called)
  expect card_of(tab, "Northgate Cycles")
    == ["$1,034.60", "6 days late · 1 invoice", "Letter ready to send"]
  tab.click("Undo")
  expect names_in(tab, :attention).has("Northgate Cycles") and tab.is_disabled("Undo")
  tab.click("Redo")
  tab.reload()
  expect names_in(tab, :called) == ["Bluebird Brewing", "Okafor & Reed Law", "Northgate Cycles"]
}

test "a card that's on hold can be dragged back, but not forward" {
  tab = open_tab("/")
  tab.resize(1400, 900)
  tab.drag("Move Bluebird Brewing", css("[data-stage=final_notice] .cards"))
  expect names_in(tab, :final_notice) == ["Granite Peak Outfitters"]
  expect tab.is_visible("Bluebird Brewing may already have paid. Match their receipt first.")
  tab.drag("Move Bluebird Brewing", css("[data-stage=reminded] .cards"))
  expect names_in(tab, :reminded) == ["Bluebird Brewing", "Marlowe Books", "Juniper Dental"]
}

test "a promise that's canceled or refused moves nothing" {
  tab = open_tab("/")
  move_card(tab, "Juniper Dental", :promised)
  tab.type("Amount", "701.21")
  tab.click("Record the promise")
  expect tab.is_visible("That's more than is overdue.")
  tab.click("Cancel")
  expect names_in(tab, :promised) == ["Tidewater Realty"] and tab.is_disabled("Undo")
}

test "a broken promise brings its card back, even if the page was left open" {
  set_time_limit(120s)
  tab = open_tab("/")
  move_card(tab, "Juniper Dental", :promised)
  tab.type("Amount", "500")
  tab.type("To be paid by", "2027-03-01")
  tab.click("Record the promise")
  tab.click("Close")
  expect names_in(tab, :promised) == ["Tidewater Realty", "Juniper Dental"]
  wait(24h)
  expect names_in(tab, :attention)[..2] == ["Harbor Light Hotel", "Juniper Dental"]
  expect card_of(tab, "Juniper Dental")[2] == "Broken promise: $500.00 was due Mar 1"
}

test "two tabs keep each other's moves, and Undo can't erase them" {
  (first, second) = (open_tab("/"), open_tab("/"))
  move_card(first, "Northgate Cycles", :final_notice)
  move_card(second, "Juniper Dental", :final_notice)
  expect names_in(first, :final_notice)
    == ["Granite Peak Outfitters", "Northgate Cycles", "Juniper Dental"]
  expect first.is_disabled("Undo")
}

fn paste_receipt(tab: BrowserTab, line: Str) {
  paste(tab, :receipts, [line])
  tab.click("Clear the sample first")  // This unticks it.
  tab.click("Add 1 receipt")
}

test "a receipt that another tab pastes refuses the promise that's being typed" {
  (first, second) = (open_tab("/"), open_tab("/"))
  move_card(first, "Juniper Dental", :promised)
  paste_receipt(second, "2027-03-01, JUNIPER DENTAL, thanks, 0.01")
  first.click("Record the promise")
  expect first.is_visible("This customer may already have paid. Match their receipt first.")
  first.click("Cancel")
  expect names_in(first, :promised) == ["Tidewater Realty"]
  expect card_of(first, "Juniper Dental")[2] == "On hold: may have paid $0.01"
}

test "a receipt that's pasted in another tab withdraws a letter, and stops a move under way" {
  (first, second) = (open_tab("/"), open_tab("/"))
  steps.open_account(first, "Juniper Dental")
  first.click(css(".stages button", text: "Promised to pay"))
  paste_receipt(second, "2027-03-01, JUNIPER DENTAL, , 215")
  first.click("Record the promise")
  expect first.is_visible("This customer may already have paid. Match their receipt first.")
  expect demand(first) == [] and names_in(first, :promised) == ["Tidewater Realty"]
}

test "a letter that's open follows another tab's dispute, and goes when it pastes a receipt" {
  (first, second) = (open_tab("/"), open_tab("/"))
  steps.open_account(first, "Granite Peak Outfitters")
  steps.open_account(second, "Granite Peak Outfitters")
  second.click("Dispute INV-2011")
  second.click("Set it aside")
  second.click("Close")
  expect demand(first) == ["INV-2023", "Dec 25, 2026", "$945.50", "$945.50"]

  paste_receipt(second, "2027-03-01, J Smith, INV-2023, 900.00")
  expect first.texts(css(".stamp")) == ["On hold"] and demand(first) == []
}

test "a promise that's paid and matched shows as kept, on the card and in the history" {
  tab = open_tab("/")
  move_card(tab, "Northgate Cycles", :promised)
  tab.type("Amount", "500")
  tab.click("Record the promise")
  tab.click("Close")
  paste_receipt(tab, "2027-03-01, NORTHGATE CYCLES, INV-2050, 500.00")
  steps.show(tab, :board)
  expect names_in(tab, :promised) == ["Tidewater Realty", "Northgate Cycles"]

  steps.open_account(tab, "Northgate Cycles")
  tab.click("Accept")
  expect tab.texts(css(".history p"))
    == ["Paid the $500.00 promised", "Promised $500.00 by Mar 8, 2027"]
  tab.click("Close")
  expect names_in(tab, :promised) == ["Tidewater Realty"]
  expect card_of(tab, "Northgate Cycles")
    == ["$534.60", "6 days late · 1 invoice", "Paid the $500.00 promised"]
}

test "the rest of a promised sum mends a broken promise" {
  tab = open_tab("/")
  paste_receipt(tab, "2027-02-26, Harbor Light Hotel, INV-2019, 1640")
  tab.click("Accept 2 sure matches")
  steps.show(tab, :board)
  expect card_of(tab, "Harbor Light Hotel")
    == ["$1,515.75", "44 days late · 1 invoice", "Paid the $2,640.00 promised"]
}

fn promise_100(tab: BrowserTab) {
  steps.show(tab, :board)
  move_card(tab, "Ash", :promised)
  tab.type("Amount", "100")
  tab.type("To be paid by", "2027-03-05")
  tab.click("Record the promise")
  tab.click("Close")
}

test "money that was already on its way keeps a promise" {
  set_time_limit(120s)
  tab = open_empty_books()
  add_lines(tab, :invoices, ["E-1,Ash,2027-01-20,300"])
  promise_100(tab)
  add_lines(tab, :receipts, ["2027-02-28,Ash,,100"])
  tab.click("Accept")

  later = come_back(tab, days: 5)
  expect names_in(later, :attention) == ["Ash"]
  expect card_of(later, "Ash")
    == ["$200.00", "45 days late · 1 invoice", "Paid the $100.00 promised"]
  steps.open_account(later, "Ash")
  expect later.texts(css(".history p"))[0] == "Paid the $100.00 promised"
  expect later.texts(css(".paper h3")) == ["Statement of overdue invoices"]
}

test "money that was applied before a promise doesn't keep it, even if it's matched again" {
  set_time_limit(120s)
  tab = open_empty_books()
  add_lines(tab, :invoices, ["E-1,Ash,2027-01-20,300"])
  add_lines(tab, :receipts, ["2027-02-28,Ash,,100"])
  tab.click("Accept")
  promise_100(tab)
  steps.show(tab, :receipts)
  tab.click("More for the receipt from Ash")
  tab.click("Unmatch")
  steps.show(tab, :to_match)
  tab.click("Accept")

  expect card_of(come_back(tab, days: 5), "Ash")
    == ["$200.00", "45 days late · 1 invoice", "Broken promise: $100.00 was due Mar 5"]
}

test "a match that's being typed doesn't spend another receipt that has taken its place" {
  set_time_limit(120s)
  (first, second) = (open_tab("/"), open_tab("/"))
  paste_receipt(second, "2027-03-01, JUNIPER DENTAL, thanks, 215.00")
  steps.show(first, :to_match)
  first.click(on_receipt("JUNIPER DENTAL", "Match by hand"))

  second.click("Undo")
  paste_receipt(second, "2027-03-01, NORTHGATE CYCLES, thanks, 215.00")
  first.click("Apply")
  steps.show(second, :board)
  expect hold_on(second, "Northgate Cycles") == "may have paid $215.00"
}

table Edit | opener: Str        | field: Str                | saver: Str {
  amend    | "Edit INV-2050"    | "Full amount"             | "Save"
  dispute  | "Dispute INV-2050" | "What do they object to?" | "Set it aside"
  settings | "Settings"         | "How to pay you"          | "Save"
}

test "an open form is refused just when it would overwrite another tab's change" {
  set_time_limit(240s)
  (mine, theirs) = (Edit.all[each(0..3)], Edit.all[each(0..3)])
  (first, second) = (open_tab("/"), open_tab("/"))
  for (tab, opened) in [(first, mine), (second, theirs)] {
    steps.show(tab, :invoices)
    tab.click(opened.opener)
  }

  second.type(theirs.field, "500")
  second.click(theirs.saver)
  saved = second.stored(:unsent, "books")
  first.type(mine.field, "700")
  first.click(mine.saver)

  is_same_record = (mine == :settings) == (theirs == :settings)
  expect (first.stored(:unsent, "books") == saved) == is_same_record
  expect first.is_visible("Another tab has changed that. Cancel, and open it again.")
    == is_same_record
}
