// The page's state: the saved books, today's date, and what follows from the two.
import locale
import storage
import time { Date }
import ./rules/book { Book }
import ./rules/cards
import ./rules/matching { waiting_receipts }
import ./rules/money { Money }
import ./rules/sample { sample }

pub var today = local_today()

live saved = storage.slot("books", Book(), area: :unsent)

// The sample shows until something has been saved.
pub live books = if @saved.found is none and not @saved.is_unreadable {
  sample(@today)
} else {
  @saved.value
}

pub live board = cards.cards(@books, @today)
pub live waiting = waiting_receipts(@books.ledger)

pub fn money(amount: Money) -> Text { @books.letterhead.currency.show(amount) }

fn local_today() -> Date { locale.local_date(Clock.now()) else time.date(Clock.now()) }

// A page that's left open overnight has to notice the promises that have run out.
task follow_the_date {
  loop {
    await sleep(1m)
    if local_today() != @today { @today = local_today() }
  }
}
