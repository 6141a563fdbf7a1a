import time { Date }
import ../desk { money }
import ../rules/amounts { Amount }
import ../rules/credits { Credit }
import ../rules/invoice { Invoice }
import ../rules/refusal { Refusal }
import ../rules/twins { correct_customer }
import ../screen
import ./credit_menu { title_of }
import ./customer_field { CustomerField }
import ./form_dialog { FormDialog }

pub view DisputeButton(invoice: Invoice) {
  fn resolve() {
    desk.change_ledger(
      "{invoice.number} can be chased again.",
      it => it.set_dispute(invoice.id, none),
    )
  }

  if not invoice.is_open() { return }
  if invoice.is_disputed() {
    <button class="small" aria-label="Resolve {invoice.number}" on.click={resolve()}>
      "Resolve"
    </button>
  } else {
    <button
      class="small"
      aria-label="Dispute {invoice.number}"
      on.click={screen.open(:dispute(invoice))}
    >
      "Dispute"
    </button>
  }
}

pub view DisputeForm(invoice: Invoice) {
  var reason = ""

  fn set_aside() {
    screen.submit_ledger(
      "Set {invoice.number} aside.",
      it => it.set_dispute(invoice.id, @reason.trim()),
    )
  }

  <FormDialog title="{invoice.number} is disputed" submit="Set it aside" on.submit={set_aside()}>
    <p class="muted">
      "Its {money(invoice.balance())} is left out of every letter until you resolve it."
    </p>
    <label>"What do they object to?" <input value={edit @reason}/></label>
  </FormDialog>
}

pub view AmendForm(invoice: Invoice) {
  var name = desk.books.ledger.name_of(invoice.customer)
  var amount: Amount? = invoice.amount
  var due: Date? = invoice.due
  var refused: Refusal? = none

  fn save() {
    (new_due, new_amount) = (@due else return, @amount else return)
    screen.try_submit("Saved {invoice.number}.", books => {
      books.change_ledger(desk.today, it => {
        correct_customer(edit it, invoice.id, @name)
        it.amend_invoice(invoice.id, new_due, new_amount)
      })
    }) catch refusal {
      @refused = refusal
    }
  }

  fn delete() {
    screen.submit_ledger("Deleted {invoice.number}.", it => it.remove_invoice(invoice.id))
  }

  <FormDialog title="Correct {invoice.number}" submit="Save" on.submit={save()}>
    <p class="muted">
      "So far {money(invoice.paid)} has been received, {money(invoice.credited)} credited and "
      "{money(invoice.written_off)} written off."
    </p>
    <CustomerField
      name={@name}
      choices={desk.books.ledger.customers.keys()}
      allows_new={true}
      on.choose={@name = value}
    />
    <label>
      "Full amount" <input inputmode="decimal" required autofocus value={edit @amount}/>
    </label>
    <label>"Due date" <input type="date" required value={edit @due}/></label>
    if @refused is some(refusal) {
      <p class="alert danger" role="alert">
        {refusal.message}
        if refusal == :strands_credit {
          for credit in desk.credits.filter(it => it.customer == invoice.customer and it.left > 0) {
            " {title_of(credit)} has {money(credit.left)} left: {way_to_move(credit)}."
          }
        }
      </p>
    }
    <p><button type="button" class="link" on.click={delete()}>"Delete this invoice"</button></p>
  </FormDialog>
}

fn way_to_move(credit: Credit) -> Str {
  match credit.id {
    :note(_) if credit.left < credit.amount() =>
      "take it back, delete it, and paste it again afterwards"
    :note(_) => "delete it, and paste it again afterwards"
    :receipt(_) => "unmatch that receipt first"
  }
}
