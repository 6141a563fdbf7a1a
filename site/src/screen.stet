// What's open on the screen. None of it is saved.
import widgets/toasts
import ./desk
import ./paste/sheet { Kind }
import ./rules/book { Book }
import ./rules/credits { Credit, credits_in }
import ./rules/invoice { CustomerId, Invoice }
import ./rules/ledger { Ledger }
import ./rules/letterhead { Letterhead }
import ./rules/matching { Waiting }
import ./rules/receipt { Receipt, ReceiptId }
import ./rules/refusal { Refusal }
import ./rules/stage { Promise, Stage }

pub table Tab | label: Str | pastes: Kind {
  board       | "Board"    | :invoices
  to_match    | "To match" | :receipts
  invoices    | "Invoices" | :invoices
  receipts    | "Receipts" | :receipts
  credits     | "Credits"  | :invoices
}

pub type Form =
  | paste(Kind)
  | settings(Letterhead)
  | promise(CustomerId)
  | matching(Waiting)
  | on_account(ReceiptId, Receipt)
  | credit(Credit)
  | dispute(Invoice)
  | amend(Invoice)
  | write_off(Invoice)

// Whether the record that a form was opened on has become another. Undo and Restore can give a
// receipt's id to a different payment, and the ledger itself checks how much is left of it.
fn Form.is_stale(self, books: Book) -> Bool {
  match self {
    :paste(_) | :promise(_) => false
    :settings(was) => books.letterhead != was
    :dispute(was) | :amend(was) | :write_off(was) =>
      books.ledger.invoices.get(was.id) is some(now) and now != was
    :matching(was) => books.ledger.receipts.get(was.unmatched.id) is some(now)
      and now.payment != was.unmatched.receipt.payment
    :on_account(id, was) => books.ledger.receipts.get(id) is some(now) and now != was
    :credit(was) => not credits_in(books.ledger).has(was)
  }
}

pub var current_tab = Tab.board
pub var form: Form? = none
pub var account: CustomerId? = none

pub fn show(shown: Tab) { @current_tab = shown }
pub fn open(opened: Form) { @form = opened }
pub fn close_form() { @form = none }
pub fn open_account(customer: CustomerId) { @account = customer }
pub fn close_account() { @account = none }

// Makes a form's change, and closes the form unless that's refused. These three match desk's
// try_change, change and change_ledger.
pub fn try_submit(done: Str, make: fn(edit Book) fails Refusal) {
  desk.try_change(done, books => {
    if @form is some(form) and form.is_stale(books) { fail Refusal.changed }
    make(edit books)
  })

  close_form()
}

// The same, for a form that doesn't show a refusal itself.
pub fn submit(done: Str, make: fn(edit Book) fails Refusal) {
  try_submit(done, make) catch refusal { toasts.show(refusal.message, kind: :warning) }
}

pub fn submit_ledger(done: Str, make: fn(edit Ledger) fails Refusal) {
  submit(done, it => it.change_ledger(desk.today, make))
}

// Moves a card, or first asks for what the move needs.
pub fn ask_to_move(customer: CustomerId, to: Stage) {
  if desk.books.is_barred(customer, to, desk.today) {
    name = desk.books.ledger.name_of(customer)
    why = if desk.books.ledger.has_credit(customer) {
      "has credit left. Apply or refund it first."
    } else {
      "may already have paid. Match their receipt first."
    }

    toasts.show("{name} {why}", kind: :warning)
  } else if to == :promised {
    open(:promise(customer))
  } else {
    move(customer, to, none)
  }
}

// Moves a card, and shows the letter for its new stage.
pub fn move(customer: CustomerId, to: Stage, promise: Promise?) {
  done = "Moved {desk.books.ledger.name_of(customer)} to {to.label}."
  if desk.change(done, it => it.move(customer, to, desk.today, promise)) {
    close_form()
    open_account(customer)
  }
}
