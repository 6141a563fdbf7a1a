import icons { Icon }
import widgets/dialog
import ../desk
import ../rules/cards { Card }
import ../rules/invoice { CustomerId }
import ../rules/stage { Stage }
import ../screen
import ./credits { CustomerCredits }
import ./history { History }
import ./invoices { OpenInvoices }
import ./letter_pane { LetterPane }
import ./write_offs { WriteOffs }

// One customer's letter, with what the bookkeeper needs beside it.
pub view Account(customer: CustomerId) {
  name = desk.books.ledger.name_of(customer)

  <dialog.Sheet
    side={:right}
    class="account"
    aria-label="Account of {name}"
    on.close={screen.close_account()}
  >
    <header>
      <h2>{name}</h2>
      <button class="ghost icon" aria-label="Close" on.click={screen.close_account()}>
        <Icon name={icons.x}/>
      </button>
    </header>
    if desk.board.first_where(it => it.customer == customer) is some(card) { <Stages card={card}/> }
    <div class="halves">
      <LetterPane customer={customer}/>
      <aside>
        <EmailField customer={customer}/>
        <h3>"Unpaid invoices"</h3>
        <OpenInvoices customer={customer}/>
        <CustomerCredits customer={customer}><h3>"Credit"</h3></CustomerCredits>
        <WriteOffs customer={customer}><h3>"Write-offs"</h3></WriteOffs>
        <h3>"History"</h3>
        <History customer={customer}/>
      </aside>
    </div>
  </dialog.Sheet>
}

// Choosing :promised a second time is how a promise gets new terms.
view Stages(card: Card) {
  <div class="stages" role="group" aria-label="Stage">
    for stage in Stage.all {
      <button
        class="plain"
        data-stage={stage.name}
        aria-pressed={stage == card.stage}
        disabled={card.is_barred_from(stage)}
        on.click={
          if stage != card.stage or stage == :promised { screen.ask_to_move(card.customer, stage) }
        }
      >
        {stage.label}
        if card.is_barred_from(stage) { <Icon name={icons.lock}/> }
      </button>
    }
  </div>
}

view EmailField(customer: CustomerId) {
  live known: Text = desk.books.ledger.customers.get(customer)?.email else ""
  var typed: Text = @known

  <form
    class="email"
    on.submit={desk.change_ledger(
      "Saved the address.",
      it => it.set_email(customer, @typed.trim()),
    )}
  >
    <label>"Their email address" <input type="email" value={edit @typed}/></label>
    <button disabled={@typed.trim() == @known}>"Save address"</button>
  </form>
}
