import fields
import icons { Icon }
import locale
import time { Date }
import extra/data_table { DataTable, FilterOption, column }
import ../desk { money }
import ../rules/amounts { Money }
import ../rules/invoice { CustomerId, Invoice, invoice_id }
import ../screen
import ./invoice_form { DisputeButton }

table Status | label: Str     | tone: Literal {
  overdue    | "Overdue"      | "danger"
  disputed   | "Disputed"     | "warning"
  upcoming   | "Not yet late" | "neutral"
  paid       | "Paid"         | "success"
  settled    | "Settled"      | "hue-1"
}

fn status_of(invoice: Invoice, today: Date) -> Status {
  if invoice.is_paid() { return :paid }
  if not invoice.is_open() { return :settled }
  if invoice.is_disputed() { return :disputed }
  if invoice.is_overdue(today) { :overdue } else { :upcoming }
}

data Row {
  number: Text,
  customer: Text,
  due: Date,
  status: Status,
  amount: Money,
  credited: Money,
  written_off: Money,
  balance: Money,
}

Row is fields.Fields

pub view Invoices() {
  live rows = desk.books.ledger.invoices.map((_, it) => Row {
    number: it.number,
    customer: desk.books.ledger.name_of(it.customer),
    due: it.due,
    status: status_of(it, desk.today),
    amount: it.amount,
    credited: it.credited,
    written_off: it.written_off,
    balance: it.balance(),
  })

  live columns = [
    column("number", "Invoice"),
    column("customer", "Customer"),
    column("due", "Due"),
    column("status", "Status", options: Status.all.map(it => FilterOption {
      value: it.name,
      label: it.label,
    })),
    column("amount", "Amount"),
    column("credited", "Credited"),
    column("written_off", "Written off"),
    column("balance", "To pay"),
    data_table.actions_column("Actions", width: 216),
  ]
  live table = data_table.table(@rows, row => row.number, @columns, default_sort: "due")

  <section class="screen ledger">
    <header><h2>"Invoices"</h2></header>
    <DataTable
      table={@table}
      label="Invoices"
      empty="Paste some invoices, and they'll be listed here."
    >
      view cell(row, field) {
        invoice = desk.books.ledger.invoices.get(invoice_id(row.number)) else return
        match field {
          "customer" => <button class="plain name" on.click={screen.open_account(invoice.customer)}>
            {row.customer}
          </button>
          "due" => "{locale.date(row.due)}"
          "status" => <span class="badge {row.status.tone}">{row.status.label}</span>
          "amount" => "{money(row.amount)}"
          "credited" => "{money(row.credited)}"
          "written_off" => "{money(row.written_off)}"
          "balance" => "{money(row.balance)}"
          "actions" => <InvoiceButtons invoice={invoice}/>
          else => "{@table.cell_text(row, field)}"
        }
      }
    </DataTable>
  </section>
}

// One customer's unpaid invoices, for the side of their account.
pub view OpenInvoices(customer: CustomerId) {
  open = desk.books.ledger.open_invoices(customer)

  if open.is_empty() { <p class="muted">"They have nothing left to pay."</p> }
  <ul class="list open-invoices">
    for invoice in open {
      status = status_of(invoice, desk.today)
      <li>
        <div>
          <span>"{invoice.number} " <span class="badge {status.tone}">{status.label}</span></span>
          <small>"{money(invoice.balance())}, due {locale.date(invoice.due)}"</small>
        </div>
        <InvoiceButtons invoice={invoice}/>
      </li>
    }
  </ul>
}

view InvoiceButtons(invoice: Invoice) {
  <span class="invoice-buttons">
    <DisputeButton invoice={invoice}/>
    if invoice.is_open() {
      <button
        class="small"
        aria-label="Write off {invoice.number}"
        on.click={screen.open(:write_off(invoice))}
      >
        "Write off"
      </button>
    }
    <button
      class="ghost icon small"
      aria-label="Edit {invoice.number}"
      on.click={screen.open(:amend(invoice))}
    >
      <Icon name={icons.pencil}/>
    </button>
  </span>
}
