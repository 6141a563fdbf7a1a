import fields
import locale
import time { Date }
import extra/data_table { DataTable, column }
import ../desk { money }
import ../rules/amounts { Money }
import ../rules/ledger { Ledger }
import ../rules/receipt { Receipt, ReceiptId }
import ./receipt_menu { ReceiptMenu }

data Row {
  id: ReceiptId,
  date: Date,
  payer: Text,
  reference: Text,
  status: Text,
  pays: Text,
  applied: Money,
  unapplied: Money,
  amount: Money,
}

Row is fields.Fields

fn row_for(ledger: Ledger, id: ReceiptId, receipt: Receipt) -> Row {
  Row {
    id,
    date: receipt.payment.date,
    payer: receipt.payment.payer_name(),
    reference: receipt.payment.reference,
    status: if receipt.is_unmatched() {
      "Unmatched"
    } else if receipt.is_credit() {
      "On account"
    } else {
      receipt.closing?.label else "Matched"
    },
    pays: receipt.shares.map(it => ledger.invoices[it.invoice].number).join(", "),
    applied: receipt.applied(),
    unapplied: receipt.unapplied,
    amount: receipt.payment.amount,
  }
}

pub view Receipts() {
  live rows =
    desk.books.ledger.receipts.map((id, receipt) => row_for(desk.books.ledger, id, receipt))
  live columns = [
    column("payer", "Payer", cell_class: "wrap"),
    column("date", "Date"),
    column("reference", "Reference", cell_class: "wrap"),
    column("status", "Status", filter: true),
    column("pays", "Pays", cell_class: "wrap"),
    column("applied", "Applied"),
    column("unapplied", "Unapplied"),
    column("amount", "Amount"),
    data_table.actions_column("Actions"),
  ]
  live table = data_table.table(@rows, row => "{row.id}", @columns, default_sort: "-date")

  <section class="screen ledger">
    <header><h2>"Receipts"</h2></header>
    <DataTable
      table={@table}
      label="Receipts"
      empty="Paste some receipts, and they'll be listed here."
    >
      view cell(row, field) {
        receipt = desk.books.ledger.receipts.get(row.id) else return
        match field {
          "date" => "{locale.date(row.date)}"
          "status" => <span
            class="badge"
            class.warning={receipt.is_unmatched()}
            class.success={row.unapplied == 0}
          >
            {row.status}
          </span>
          "applied" => "{money(row.applied)}"
          "unapplied" => "{money(row.unapplied)}"
          "amount" => <b>{money(row.amount)}</b>
          "actions" => <ReceiptMenu id={row.id} receipt={receipt}/>
          else => "{@table.cell_text(row, field)}"
        }
      }
    </DataTable>
  </section>
}
