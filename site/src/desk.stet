// The page's state: the saved books, today's date, and what follows from the two.
import locale
import storage
import time { Date }
import extra/undo
import widgets/toasts
import ./rules/book { Book }
import ./rules/cards
import ./rules/credits { credits_in, credits_waiting }
import ./rules/ledger { Ledger }
import ./rules/matching { waiting_receipts }
import ./rules/amounts { Money }
import ./rules/refusal { Refusal }
import ./rules/sample { sample }

pub var today = local_today()
pub var history = undo.History<Book>.new(max_steps: 50)

live saved = storage.slot("books", Book(), area: :unsent, on.outside_change: @history.clear())

// The sample shows until something has been saved.
pub live books = if @saved.found is none and not @saved.is_unreadable {
  sample(@today)
} else {
  up_to_date(@saved.value, @today)
}

pub live is_unreadable = @saved.is_unreadable
pub live is_unsaved = @saved.has_failed
pub live credits = credits_in(@books.ledger)
pub live is_blank = @books.ledger.invoices.is_empty() and @credits.is_empty()
pub live board = cards.cards(@books, @today)
pub live waiting = waiting_receipts(@books.ledger)
pub live waiting_credits = credits_waiting(@books.ledger, @today)
pub live to_match_count = @waiting.size + @waiting_credits.size

pub fn money(amount: Money) -> Text { @books.letterhead.currency.show(amount) }

// Makes a change as one step that can be undone, and says `done`. If it's refused, this changes
// nothing.
pub fn try_change(done: Str, make: fn(edit Book) fails Refusal) {
  @saved.read_again()
  var changed = copy @books
  make(edit changed)
  if changed != @books { @history.record(@books) }
  @saved.set(changed)
  toasts.show(done, kind: :success, duration: 3s)
}

// The same, but if it's refused, this says why and returns false.
pub fn change(done: Str, make: fn(edit Book) fails Refusal) -> ignorable Bool {
  try_change(done, make) catch refusal {
    toasts.show(refusal.message, kind: :warning)
    return false
  }

  true
}

pub fn change_ledger(done: Str, make: fn(edit Ledger) fails Refusal) -> ignorable Bool {
  change(done, it => it.change_ledger(@today, make))
}

pub fn step_back() {
  @saved.read_again()
  var shown = copy @books
  if @history.undo(edit shown) { @saved.set(shown) }
}

pub fn step_forward() {
  @saved.read_again()
  var shown = copy @books
  if @history.redo(edit shown) { @saved.set(shown) }
}

// An earlier version may have saved a chase that today's rules would have ended.
fn up_to_date(take opened: Book, on_day: Date) -> Book {
  opened.set_ledger(copy opened.ledger, on_day)
  opened
}

fn local_today() -> Date { locale.local_date(Clock.now()) else time.date(Clock.now()) }

// A page that's left open overnight has to notice the promises that have run out.
task follow_the_date {
  loop {
    await sleep(1m)
    if local_today() != @today { @today = local_today() }
  }
}
