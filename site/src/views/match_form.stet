import ../desk { money }
import ../rules/credits { Credit, apply_credit }
import ../rules/invoice { CustomerId }
import ../rules/matching { Waiting, likeliest_customer }
import ../rules/receipt { Receipt, ReceiptId, Share }
import ../rules/twins
import ../screen
import ./credit_menu { title_of }
import ./customer_field { CustomerField }
import ./form_dialog { FormDialog }
import ./split_form { SplitForm, lines_for }

fn customer_named(typed: Str) -> CustomerId { twins.customer_named(desk.books.ledger, typed) }

pub view MatchForm(waiting: Waiting) {
  var name: Text = if waiting.proposal is some(it) {
    desk.books.ledger.name_of(it.customer)
  } else {
    ""
  }

  var lines = lines_for(customer_named(@name), waiting.proposal?.shares else [])

  fn choose(chosen: Text) {
    @lines = lines_for(customer_named(chosen), waiting.proposal?.shares else [])
    @name = chosen
  }

  fn apply(shares: [Share]) {
    screen.submit_ledger("Applied the receipt.", ledger => {
      for share in shares { ledger.apply(waiting.unmatched.id, share) }
    })
  }

  receipt = waiting.unmatched.receipt

  <SplitForm
    title="Match {money(receipt.unapplied)} from {receipt.payment.payer_name()}"
    lines={edit @lines}
    available={receipt.unapplied}
    whole={receipt.payment.amount}
    limit="came in"
    when_empty="Choose a customer who has an invoice to pay."
    on.apply={apply(value)}
  >
    if receipt.payment.reference != "" {
      <p class="muted">"Its reference is “{receipt.payment.reference}”."</p>
    }
    <CustomerField
      name={@name}
      choices={desk.books.ledger.invoiced_customers()}
      on.choose={choose(value)}
    />
  </SplitForm>
}

pub view CreditForm(credit: Credit) {
  var lines = lines_for(credit.customer, credit.proposal(desk.books.ledger))

  fn apply(shares: [Share]) {
    screen.submit_ledger("Applied the credit.", it => apply_credit(edit it, credit.id, shares))
  }

  <SplitForm
    title="Apply {money(credit.left)} of credit for {desk.books.ledger.name_of(credit.customer)}"
    lines={edit @lines}
    available={credit.left}
    whole={credit.amount()}
    limit="is left of the credit"
    when_empty="They have nothing left to pay."
    on.apply={apply(value)}
  >
    <p class="muted">"{title_of(credit)} can only go to their own invoices."</p>
  </SplitForm>
}

// The name to start with, if more than an amount or a likeness says whose the receipt is.
fn owner_of(id: ReceiptId) -> Text? {
  unmatched = (try desk.waiting.first_where(it => it.unmatched.id == id)).unmatched
  customer = try likeliest_customer(unmatched)
  if unmatched.is_tied_to(customer) { desk.books.ledger.name_of(customer) } else { none }
}

pub view OnAccountForm(id: ReceiptId, receipt: Receipt) {
  var name: Text = owner_of(id) else ""
  live choices = desk.books.ledger.account_holders()

  fn keep() {
    screen.submit_ledger(
      "Kept {money(receipt.unapplied)} on account.",
      it => it.keep_on_account(id, customer_named(@name)),
    )
  }

  <FormDialog
    title="Keep {money(receipt.unapplied)} from {receipt.payment.payer_name()} on account"
    submit="Keep it on account"
    is_ready={@choices.has(customer_named(@name))}
    on.submit={keep()}
  >
    <p class="muted">
      "It becomes this customer's credit. It holds them until it's applied or refunded, and holds "
      "nobody else."
    </p>
    <CustomerField name={@name} choices={@choices} on.choose={@name = value}/>
  </FormDialog>
}
