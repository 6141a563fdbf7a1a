import fields
import extra/data_table { DataTable, column }
import ../desk { money }
import ../rules/amounts { Money }
import ../rules/credits { Credit }
import ../rules/invoice { CustomerId }
import ../screen
import ./credit_menu { CreditMenu, title_of }

// Each invoice that a credit has gone to, and any refund.
fn destinations(credit: Credit) -> Text {
  var parts =
    credit.shares.map(it => "{money(it.amount)} to {desk.books.ledger.invoices[it.invoice].number}")
  if credit.refunded > 0 { parts.push("{money(credit.refunded)} refunded") }
  parts.join(", ")
}

data Row { id: Text, title: Text, customer: Text, amount: Money, went: Text, left: Money }
Row is fields.Fields

fn key_of(credit: Credit) -> Text {
  match credit.id {
    :note(id) => "note {Text(id)}"
    :receipt(id) => "receipt {id}"
  }
}

pub view Credits() {
  live by_key = Map.of(desk.credits, it => (key_of(it), it))
  live rows = desk.credits.map(it => Row {
    id: key_of(it),
    title: title_of(it),
    customer: desk.books.ledger.name_of(it.customer),
    amount: it.amount(),
    went: destinations(it),
    left: it.left,
  })

  live columns = [
    column("title", "Credit", cell_class: "wrap"),
    column("customer", "Customer"),
    column("amount", "Amount"),
    column("went", "Where it went", cell_class: "wrap"),
    column("left", "Left"),
    data_table.actions_column("Actions"),
  ]
  live table = data_table.table(@rows, row => row.id, @columns, default_sort: "-left")

  <section class="screen ledger">
    <header><h2>"Credits"</h2></header>
    <DataTable
      table={@table}
      label="Credits"
      empty="Paste a credit note with your invoices, or keep part of a receipt on account."
    >
      view cell(row, field) {
        credit = @by_key.get(row.id) else return
        match field {
          "customer" => <button class="plain name" on.click={screen.open_account(credit.customer)}>
            {row.customer}
          </button>
          "amount" => "{money(row.amount)}"
          "left" => <b>{money(row.left)}</b>
          "actions" => <CreditMenu credit={credit}/>
          else => "{@table.cell_text(row, field)}"
        }
      }
    </DataTable>
  </section>
}

// One customer's credits, for the side of their account. `children` is the heading.
pub view CustomerCredits(customer: CustomerId, children: view()) {
  theirs = desk.credits.filter(it => it.customer == customer)

  if theirs.is_empty() { return }
  children()
  <ul class="list credits">
    for credit in theirs {
      went = destinations(credit)
      <li>
        <div>
          {title_of(credit)}
          <small>"{money(credit.left)} left of {money(credit.amount())}"</small>
          if went != "" { <small>{went}</small> }
        </div>
        <CreditMenu credit={credit}/>
      </li>
    }
  </ul>
}
