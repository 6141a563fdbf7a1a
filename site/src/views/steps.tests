// What the page tests share. They all start from the sample, on 1 March 2027.
import test_tabs { BrowserTab, css, open_tab, role, wait }
import ../paste/sheet { Kind }
import ../rules/stage { Stage }
import ../rules/write_off { Reason }
import ../screen { Tab }

pub fn open_empty_books() -> BrowserTab {
  tab = open_tab("/")
  tab.click("start your own")
  tab
}

// Closes the page, and opens it again on a later day.
pub fn come_back(tab: BrowserTab, days: Int) -> BrowserTab {
  tab.close()
  wait(24h * days)
  open_tab("/")
}

pub fn paste(tab: BrowserTab, pasted_kind: Kind, lines: [Text]) {
  tab.click("Paste")
  tab.click("These are {pasted_kind.name}")
  tab.paste("Rows", lines.join("\n"))
}

// Pastes lines that are all new, and adds them.
pub fn add_lines(tab: BrowserTab, pasted_kind: Kind, lines: [Text]) {
  paste(tab, pasted_kind, lines)
  tab.click("Add {lines.size.with_noun(pasted_kind.name.trim_suffix("s"), pasted_kind.name)}")
}

// What the preview says of each line, with the problems first and the skipped lines last.
pub fn results(tab: BrowserTab) -> List<Text> { tab.texts(css("dialog td span")) }

// The warnings above the preview.
pub fn warnings(tab: BrowserTab) -> List<Text> { tab.texts(css("dialog .alert.warning")) }

pub fn names_in(tab: BrowserTab, stage: Stage) -> List<Text> {
  tab.texts(css(".lane[data-stage={stage.name}] h3"))
}

// The lines of a customer's card, after their name.
pub fn card_of(tab: BrowserTab, name: Str) -> List<Text> {
  tab.texts(css(".customer-card[aria-label=\"{name}\"] > :not(header)"))
}

// Why a customer's card is on hold, if it is.
pub fn hold_on(tab: BrowserTab, name: Str) -> Text? {
  last = card_of(tab, name).last() else panic("{name} has no card")
  Text(try last.strip_prefix("On hold: "))
}

// Moves a card and closes its letter, or for a promise, leaves the form open.
pub fn move_card(tab: BrowserTab, name: Str, to: Stage) {
  tab.click("Choose a stage for {name}")
  tab.click(role(:menuitem, to.label))
  if to != :promised { tab.click("Close") }
}

pub fn open_account(tab: BrowserTab, name: Str) { tab.click(css("h3 button", text: name)) }

// The cells of the open letter's table, which end with its total.
pub fn demand(tab: BrowserTab) -> List<Text> { tab.texts(css(".paper td")) }

pub fn show(tab: BrowserTab, shown: Tab) { tab.click(css("[data-tab={shown.name}]")) }

// A button on an unmatched receipt's card.
pub fn on_receipt(payer: Str, label: Str) -> Text {
  css(".match[aria-label=\"Receipt from {payer}\"] button", text: label)
}

// Searches the table on the screen, and gives the cells that are left.
pub fn find_row(tab: BrowserTab, words: Str) -> List<Text> {
  tab.type(css("input[type=search]"), words)
  wait(1s)
  tab.texts(css("tbody tr > *"))
}

// Starts from the invoice's row, in the Invoices list or an account.
pub fn write_off(tab: BrowserTab, number: Str, amount: Str, reason: Reason) {
  tab.click("Write off {number}")
  tab.type("Amount", amount)
  tab.type("Reason", reason.name)
  tab.click("Write it off")
}

// Opens the invoice's form from the Invoices list, and types a customer.
pub fn begin_correction(tab: BrowserTab, number: Str, name: Str) {
  show(tab, :invoices)
  tab.click("Edit {number}")
  type_customer(tab, name)
}

// Leaving the field closes its list, which may be over the Save button.
pub fn type_customer(tab: BrowserTab, name: Str) {
  tab.type(role(:field, "Customer"), name)
  tab.focus("Full amount")
}

pub fn change_customer(tab: BrowserTab, number: Str, name: Str) {
  begin_correction(tab, number, name)
  tab.click("Save")
  show(tab, :board)
}

// Starts from the receipt's card, or its row in the Receipts list.
pub fn keep_on_account(tab: BrowserTab, payer: Str, sum: Str, customer: Str) {
  tab.click("More for the receipt from {payer}")
  tab.click("Keep {sum} on account")
  tab.type("Customer", customer.lower_ascii())
  tab.click(role(:option, customer))
  tab.click("Keep it on account")
}

pub fn add_credit_note(tab: BrowserTab, line: Str) {
  paste(tab, :invoices, [line])
  tab.click("Add 1 credit note")
}

pub fn choose_backup(tab: BrowserTab, text: Str) {
  tab.add_file("backup.json", "application/json", text.bytes)
  tab.type(css("dialog input[type=file]"), "backup.json")
}
