import ../desk { money }
import ../rules/invoice { CustomerId }
import ../rules/amounts { Amount }
import ../rules/stage { Promise }
import ../screen
import ./form_dialog { FormDialog }

pub view PromiseForm(customer: CustomerId) {
  live overdue = desk.books.ledger.overdue(customer, desk.today).sum(it => it.balance())
  var amount = Amount.of(@overdue)
  var pay_by = desk.today.plus_days(7)

  fn record() {
    promise = Promise { amount: @amount else return, pay_by: @pay_by else return }
    screen.move(customer, :promised, promise)
  }

  <FormDialog
    title="What did {desk.books.ledger.name_of(customer)} promise?"
    submit="Record the promise"
    on.submit={record()}
  >
    <p class="muted">
      "{money(@overdue)} is overdue. If the promise isn't kept, the card comes back for attention."
    </p>
    <label>"Amount" <input inputmode="decimal" required value={edit @amount}/></label>
    <label>"To be paid by" <input type="date" required value={edit @pay_by}/></label>
  </FormDialog>
}
