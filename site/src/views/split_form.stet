// Splits a sum among one customer's invoices, whether it's a receipt or credit.
import locale
import ../desk { money }
import ../paste/cells { read_money }
import ../rules/amounts { Amount, Money }
import ../rules/invoice { CustomerId, Invoice }
import ../rules/receipt { Share }
import ./form_dialog { FormDialog }

// An invoice, and what's been typed beside it.
pub data Line { invoice: Invoice, typed: Text }

// This is none if what's typed isn't a sum that the invoice could take.
fn Line.sum(self) -> Money? {
  if @typed.is_blank() { return 0 }
  sum = try read_money(@typed)
  if 0 <= sum <= @invoice.balance() { sum } else { none }
}

fn Line.share(self) -> Share? {
  Share { invoice: @invoice.id, amount: try Amount.of(try @sum()) }
}

// A customer's open invoices, filled in with whatever was proposed for them.
pub fn lines_for(customer: CustomerId, proposed: [Share]) -> List<Line> {
  desk.books.ledger.open_invoices(customer).map(invoice => {
    share = proposed.first_where(it => it.invoice == invoice.id)
    Line { invoice, typed: share?.amount.text() else "" }
  })
}

// `available` is what's left of `whole`. `limit` ends the sentence that says it's been overspent.
pub view SplitForm(
  title: Str,
  edit lines: List<Line>,
  available: Money,
  whole: Money,
  limit: Str,
  when_empty: Str,
  on.apply: List<Share>,
  children: view(),
) {
  live shares = @lines.filter_map(it => it.share())
  live left = available - @shares.sum(it => it.amount)
  live is_ready = not @shares.is_empty() and @left >= 0 and @lines.all(it => it.sum() is not none)

  <FormDialog title={title} submit="Apply" is_ready={@is_ready} on.submit={on.apply(@shares)}>
    children()
    if @lines.is_empty() { <p class="muted">{when_empty}</p> }
    for index, line in @lines key line.invoice.id {
      // allow(old-index): the lines are only ever replaced whole, and nothing here waits.
      <LineField line={edit @lines[index]} left={@left}/>
    }
    <Tally whole={whole} left={@left} limit={limit}/>
  </FormDialog>
}

view LineField(edit line: Line, left: Money) {
  invoice = @line.invoice
  most = min(invoice.balance(), left + (@line.sum() else 0))

  <div class="line">
    <div>
      <b>"{invoice.number} "</b>
      if invoice.is_disputed() { <span class="badge">"Disputed"</span> }
      <small class="muted">"{money(invoice.balance())}, due {locale.date(invoice.due)}"</small>
      if @line.sum() is none {
        <small class="danger">"Enter an amount up to {money(invoice.balance())}."</small>
      }
    </div>
    <input inputmode="decimal" aria-label="Apply to {invoice.number}" value={edit @line.typed}/>
    <button
      type="button"
      aria-label="Fill {invoice.number}"
      disabled={most <= 0}
      on.click={@line.typed = most.text()}
    >
      "Fill"
    </button>
  </div>
}

view Tally(whole: Money, left: Money, limit: Str) {
  <p
    class="tally"
    class.red={left < 0}
    class.green={left == 0}
    class.amber={left > 0}
    role="status"
  >
    if left < 0 {
      "That's {money(left.abs())} more than {limit}."
    } else {
      "{money(whole - left)} applied + {money(left)} unapplied = {money(whole)}"
    }
  </p>
}
