import locale
import ../desk { money }
import ../rules/history { Event }
import ../rules/invoice { CustomerId }
import ../rules/stage { Promise }
import ../screen

// An account closes at a click beside it, so the notes that are being typed are kept out here.
var drafts = Map<CustomerId, Text>()

pub view History(customer: CustomerId) {
  live note: Text = @drafts.get(customer) else ""

  fn add_note() {
    if @note.is_blank() { return }
    desk.change("Added the note.", it => it.record(customer, desk.today, :note(@note.trim())))
    _ = @drafts.swap_remove(customer)
  }

  entries = desk.books.history.get(customer) else []

  <form on.submit={add_note()}>
    <input
      aria-label="Note"
      placeholder="Who you spoke to, and what they said"
      value={@note}
      on.input={@drafts[customer] = value}
    />
    <button disabled={@note.is_blank()}>"Add note"</button>
  </form>
  if entries.is_empty() { <p class="muted">"They haven't been chased yet."</p> }
  <ol class="history">
    for index, entry in entries.reversed() key index {
      <li>
        <span class="muted">{locale.date(entry.date)}</span>
        <p class.danger={entry.event is :promise_broken(_)}>{describe(entry.event)}</p>
        // Someone whose last invoice has gone has no card or row to open their account from.
        if entry.event is :reassigned(_, from, to) {
          other = if from == customer { to } else { from }
          <button class="link" on.click={screen.open_account(other)}>
            "Open the account of {desk.books.ledger.name_of(other)}"
          </button>
        }
      </li>
    }
  </ol>
}

fn describe(happened: Event) -> Text {
  match happened {
    :moved(stage) => "Moved to {stage.label}"
    :promised(promise) => "Promised {terms(promise)}"
    :promise_kept(promise) => "Paid the {money(promise.amount)} promised"
    :promise_broken(promise) => "Broke a promise of {terms(promise)}"
    :payment_unmatched => "A payment was unmatched"
    :cleared => "All that was chased is settled or set aside"
    :put_off => "A due date was put off, and nothing that was chased is still overdue"
    :letter_sent(title, total, numbers) =>
      "Sent “{title}” for {money(total)} ({numbers.join(", ")})"
    :note(text) => text
    :credit_note(number, amount, step) => match step {
      :added => "Added credit note {number} for {money(amount)}"
      :applied => "Applied {money(amount)} of credit note {number}"
      :refunded => "Refunded {money(amount)} of credit note {number}"
      :taken_back => "Took back {money(amount)} of credit note {number}"
      :deleted => "Deleted credit note {number} for {money(amount)}"
    }
    :written_off(number, amount, reason) =>
      "Wrote off {money(amount)} of {number} as a {reason.label}"
    :write_off_reversed(number, amount, reason) =>
      "Reversed the write-off of {money(amount)} on {number} ({reason.label})"
    :reassigned(number, from, to) =>
      "{number} went from {desk.books.ledger.name_of(from)} to {desk.books.ledger.name_of(to)}"
    :ended_after_reassigning => "Nothing that was chased is still overdue for them"
  }
}

fn terms(promise: Promise) -> Text { "{money(promise.amount)} by {locale.date(promise.pay_by)}" }
