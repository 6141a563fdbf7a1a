import icons { Icon }
import locale
import widgets/toasts
import ../desk { money }
import ../rules/invoice { CustomerId }
import ../rules/letter { Letter, draft, mark_sent, sent_on }
import ../rules/wording
import ../screen
import ./match_card { CreditCard, MatchCard }

pub view LetterPane(customer: CustomerId) {
  live drafted = draft(desk.books, customer, desk.today)

  <section class="letter-pane" aria-label="Letter">
    if @drafted is some(ready) {
      <LetterTools customer={customer} ready={ready}/>
      <StrayWarning/>
      <Paper ready={ready}/>
      if desk.books.letterhead.business == "" {
        <button class="link letter-tools" on.click={screen.open(:settings(desk.books.letterhead))}>
          "Add your business's name, and how to pay you"
        </button>
      }
    } else if desk.books.is_held(customer) {
      <div class="verdict amber">
        <p class="stamp">"On hold"</p>
        if desk.waiting.any(it => it.unmatched.may_be_from(customer)) {
          <p>"They may already have paid, so there's no letter until their receipt is matched."</p>
        }
        if desk.books.ledger.has_credit(customer) {
          <p>"They have credit left, so there's no letter until it's applied or refunded."</p>
        }
      </div>
      for waiting in desk.waiting key waiting.unmatched.id {
        if waiting.unmatched.may_be_from(customer) { <MatchCard waiting={waiting}/> }
      }
      for credit in desk.waiting_credits {
        if credit.customer == customer { <CreditCard credit={credit}/> }
      }
    } else {
      <div class="verdict green">
        <p class="stamp">"Nothing to chase"</p>
        <p>"Each of their invoices is paid, settled, disputed or not yet late."</p>
      </div>
    }
  </section>
}

// A receipt that points to nobody holds nobody, but it could still be anyone's.
view StrayWarning() {
  customers = desk.books.ledger.invoiced_customers()
  strays = desk.waiting.filter(it => not customers.any(id => it.unmatched.may_be_from(id)))
  sum = strays.sum(it => it.unmatched.receipt.unapplied)

  if sum > 0 {
    <p class="stray warning">
      "{money(sum)} has come in from someone unknown. Check that it isn't theirs."
    </p>
  }
}

view LetterTools(customer: CustomerId, ready: Letter) {
  live text = wording.plain_text(ready, desk.books.letterhead)

  email = desk.books.ledger.customers.get(customer)?.email else ""
  is_sent_today = sent_on(desk.books, customer, desk.today) == desk.today

  <div class="row letter-tools">
    <button on.click={copy_letter(@text)}><Icon name={icons.clipboard}/>"Copy"</button>
    <a class="button" href="mailto:{email}?subject={ready.title()}&body={@text}">
      <Icon name={icons.mail}/>"Email"
    </a>
    <button on.click={Window.print()}><Icon name={icons.printer}/>"Print"</button>
    <button
      class="primary end"
      disabled={is_sent_today}
      on.click={desk.change("Noted as sent.", it => mark_sent(edit it, customer, desk.today))}
    >
      <Icon name={icons.check}/>
      if is_sent_today { "Sent today" } else { "Mark as sent" }
    </button>
  </div>
}

action copy_letter(text: Text) {
  skip if running

  if await Clipboard.write(text) {
    toasts.show("Copied the letter.", kind: :success)
  } else {
    toasts.show("This browser wouldn't copy it. Select the letter's text instead.", kind: :error)
  }
}

view Paper(ready: Letter) {
  from = desk.books.letterhead

  <article class="paper light">
    <header><b>{from.business}</b><span>{locale.date(ready.date, :long)}</span></header>
    <h3>{ready.title()}</h3>
    <p>"Dear {ready.to},"</p>
    <p>{wording.opening(ready, from.currency)}</p>
    <Demand ready={ready}/>
    for index, paragraph in wording.closing(ready, from) key index { <p>{paragraph}</p> }
    <p>"Sincerely,\n{wording.signature(from).join("\n")}"</p>
  </article>
}

view Demand(ready: Letter) {
  <table>
    <thead><tr><th>"Invoice"</th><th>"Due"</th><th>"To pay"</th></tr></thead>
    <tbody>
      for invoice in ready.invoices {
        <tr>
          <td>
            {invoice.number}
            if wording.deductions(invoice, desk.books.letterhead.currency) is some(words) {
              <small>" {words}"</small>
            }
          </td>
          <td>{locale.date(invoice.due)}</td>
          <td>{money(invoice.balance())}</td>
        </tr>
      }
    </tbody>
    <tfoot><tr><th colspan="2">"Total overdue"</th><td>{money(ready.total)}</td></tr></tfoot>
  </table>
}
