import locale
import ../desk { money }
import ../rules/amounts { Amount }
import ../rules/invoice { CustomerId, Invoice }
import ../rules/write_off { Reason, WriteOff }
import ../screen
import ./form_dialog { FormDialog }

pub view WriteOffForm(invoice: Invoice) {
  var amount = Amount.of(invoice.balance())
  var reason = Reason.bank_charge

  fn save() {
    sum = @amount else return
    made = WriteOff { invoice: invoice.id, amount: sum, reason: @reason, date: desk.today }
    screen.submit_ledger("Wrote off {money(sum)} of {invoice.number}.", it => {
      it.write_off(made)
    })
  }

  <FormDialog title="Write off {invoice.number}" submit="Write it off" on.submit={save()}>
    <p class="muted">
      "{money(invoice.balance())} is left to pay. Letters show a write-off as credited, and don't "
      "say why. You can reverse it in the customer's account."
    </p>
    <label>"Amount" <input inputmode="decimal" required value={edit @amount}/></label>
    <label>
      "Reason"
      <select value={edit @reason}>
        for choice in Reason.all { <option value={choice.name}>"A {choice.label}"</option> }
      </select>
    </label>
  </FormDialog>
}

// One customer's write-offs, for the side of their account. `children` is the heading.
pub view WriteOffs(customer: CustomerId, children: view()) {
  ledger = desk.books.ledger
  ids = ledger.write_offs.keys()
    .filter(id => ledger.invoices[ledger.write_offs[id].invoice].customer == customer)
    .sorted()

  if ids.is_empty() { return }
  children()
  <ul class="list write-offs">
    for id in ids {
      made = ledger.write_offs[id]
      what = "{money(made.amount)} of {ledger.invoices[made.invoice].number}"
      <li>
        <div>{what}<small>"As a {made.reason.label}, on {locale.date(made.date)}"</small></div>
        <button
          class="small"
          aria-label="Reverse {what}"
          on.click={desk.change_ledger("Reversed the write-off.", it => it.reverse_write_off(id))}
        >
          "Reverse"
        </button>
      </li>
    }
  </ul>
}
