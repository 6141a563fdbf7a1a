import locale
import ../desk { money }
import ../paste/cells { read_money }
import ../rules/amounts { Amount, Money }
import ../rules/credits { Credit, apply_credit }
import ../rules/invoice { CustomerId, Invoice }
import ../rules/matching { Waiting, likeliest_customer }
import ../rules/receipt { Receipt, ReceiptId, Share }
import ../rules/twins
import ../screen
import ./credit_menu { title_of }
import ./customer_field { CustomerField }
import ./form_dialog { FormDialog }

// An invoice, and what's been typed beside it.
data Line { invoice: Invoice, typed: Text }

// This is none if what's typed isn't a sum that the invoice could take.
fn Line.sum(self) -> Money? {
  if @typed.is_blank() { return 0 }
  sum = try read_money(@typed)
  if 0 <= sum <= @invoice.balance() { sum } else { none }
}

fn Line.share(self) -> Share? {
  Share { invoice: @invoice.id, amount: try Amount.of(try @sum()) }
}

fn customer_named(typed: Str) -> CustomerId { twins.customer_named(desk.books.ledger, typed) }

// A customer's open invoices, filled in with whatever was proposed for them.
fn lines_for(customer: CustomerId, proposed: [Share]) -> List<Line> {
  desk.books.ledger.open_invoices(customer).map(invoice => {
    share = proposed.first_where(it => it.invoice == invoice.id)
    Line { invoice, typed: share?.amount.text() else "" }
  })
}

pub view MatchForm(waiting: Waiting) {
  var name: Text = if waiting.proposal is some(it) {
    desk.books.ledger.name_of(it.customer)
  } else {
    ""
  }

  var lines = lines_for(customer_named(@name), waiting.proposal?.shares else [])
  live shares = @lines.filter_map(it => it.share())
  live left = waiting.unmatched.receipt.unapplied - @shares.sum(it => it.amount)
  live is_ready = not @shares.is_empty() and @left >= 0 and @lines.all(it => it.sum() is not none)

  fn choose(chosen: Text) {
    @lines = lines_for(customer_named(chosen), waiting.proposal?.shares else [])
    @name = chosen
  }

  fn apply() {
    screen.submit("Applied the receipt.", ledger => {
      for share in @shares { ledger.apply(waiting.unmatched.id, share) }
    })
  }

  receipt = waiting.unmatched.receipt

  <FormDialog
    title="Match {money(receipt.unapplied)} from {receipt.payment.payer_name()}"
    submit="Apply"
    is_ready={@is_ready}
    on.submit={apply()}
  >
    if receipt.payment.reference != "" {
      <p class="muted">"Its reference is “{receipt.payment.reference}”."</p>
    }
    <CustomerField
      name={@name}
      choices={desk.books.ledger.invoiced_customers()}
      on.choose={choose(value)}
    />
    if @lines.is_empty() {
      <p class="muted">"Choose a customer who has an invoice to pay."</p>
    }
    for index, line in @lines key line.invoice.id {
      // allow(old-index): the lines are only ever replaced whole, and nothing here waits.
      <LineField line={edit @lines[index]} left={@left}/>
    }
    <Tally whole={receipt.payment.amount} left={@left} limit="came in"/>
  </FormDialog>
}

pub view CreditForm(credit: Credit) {
  var lines = lines_for(credit.customer, credit.proposal(desk.books.ledger))
  live shares = @lines.filter_map(it => it.share())
  live left = credit.left - @shares.sum(it => it.amount)

  <FormDialog
    title="Apply {money(credit.left)} of credit for {desk.books.ledger.name_of(credit.customer)}"
    submit="Apply"
    is_ready={not @shares.is_empty() and @left >= 0 and @lines.all(it => it.sum() is not none)}
    on.submit={screen.submit(
      "Applied the credit.",
      it => apply_credit(edit it, credit.id, @shares),
    )}
  >
    <p class="muted">"{title_of(credit)} can only go to their own invoices."</p>
    if @lines.is_empty() { <p class="muted">"They have nothing left to pay."</p> }
    for index, line in @lines key line.invoice.id {
      // allow(old-index): the lines are never added to or removed, and nothing here waits.
      <LineField line={edit @lines[index]} left={@left}/>
    }
    <Tally whole={credit.amount()} left={@left} limit="is left of the credit"/>
  </FormDialog>
}

// The name to start with, if more than an amount or a likeness says whose the receipt is.
fn owner_of(id: ReceiptId) -> Text? {
  unmatched = (try desk.waiting.first_where(it => it.unmatched.id == id)).unmatched
  customer = try likeliest_customer(unmatched)
  if unmatched.is_tied_to(customer) { desk.books.ledger.name_of(customer) } else { none }
}

pub view OnAccountForm(id: ReceiptId, receipt: Receipt) {
  var name: Text = owner_of(id) else ""
  live choices = desk.books.ledger.account_holders()

  fn keep() {
    screen.submit(
      "Kept {money(receipt.unapplied)} on account.",
      it => it.keep_on_account(id, customer_named(@name)),
    )
  }

  <FormDialog
    title="Keep {money(receipt.unapplied)} from {receipt.payment.payer_name()} on account"
    submit="Keep it on account"
    is_ready={@choices.has(customer_named(@name))}
    on.submit={keep()}
  >
    <p class="muted">
      "It becomes this customer's credit. It holds them until it's applied or refunded, and holds "
      "nobody else."
    </p>
    <CustomerField name={@name} choices={@choices} on.choose={@name = value}/>
  </FormDialog>
}

view LineField(edit line: Line, left: Money) {
  invoice = @line.invoice
  most = min(invoice.balance(), left + (@line.sum() else 0))

  <div class="line">
    <div>
      <b>"{invoice.number} "</b>
      if invoice.is_disputed() { <span class="badge">"Disputed"</span> }
      <small class="muted">"{money(invoice.balance())}, due {locale.date(invoice.due)}"</small>
      if @line.sum() is none {
        <small class="danger">"Enter an amount up to {money(invoice.balance())}."</small>
      }
    </div>
    <input inputmode="decimal" aria-label="Apply to {invoice.number}" value={edit @line.typed}/>
    <button
      type="button"
      aria-label="Fill {invoice.number}"
      disabled={most <= 0}
      on.click={@line.typed = most.text()}
    >
      "Fill"
    </button>
  </div>
}

view Tally(whole: Money, left: Money, limit: Str) {
  <p
    class="tally"
    class.red={left < 0}
    class.green={left == 0}
    class.amber={left > 0}
    role="status"
  >
    if left < 0 {
      "That's {money(left.abs())} more than {limit}."
    } else {
      "{money(whole - left)} applied + {money(left)} unapplied = {money(whole)}"
    }
  </p>
}
