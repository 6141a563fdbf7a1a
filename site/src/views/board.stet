import icons { Icon }
import extra/sortable
import widgets/toasts
import ../desk { money }
import ../rules/cards { disputed_invoices }
import ../rules/invoice { CustomerId }
import ../rules/stage { Stage }
import ../screen
import ./card { CustomerCard }
import ./invoice_form { DisputeButton }
import ./totals { Totals }

table when_empty(stage: Stage) -> Str {
  :attention    => "Nobody needs attention."
  :reminded     => "Move a card here to draft a friendly reminder."
  :called       => "Move a card here once you've phoned."
  :promised     => "Move a card here when they name a date."
  :final_notice => "Move a card here as a last resort."
}

pub view Board() {
  live lists = Stage.all.map(stage => desk.board.filter(card => card.stage == stage))
  live lanes =
    sortable.board(@lists, card => card.customer, card => card.name, on.move: drop(value))
  live dragged = desk.board.first_where(it => it.customer == @lanes.planned?.id)

  fn drop(move: sortable.Move<CustomerId>) {
    if move.to.list == move.from.list {
      toasts.show("A column keeps its own order, with the most pressing first.")
    } else {
      screen.ask_to_move(move.id, Stage.all[move.to.list])
    }
  }

  <Totals/>
  <div class="lanes">
    for index, stage in Stage.all key stage {
      is_barred = @dragged is some(card) and card.is_barred_from(stage)
      <section class="lane" class.barred={is_barred} data-stage={stage.name}>
        <header>
          <h2>{stage.label}</h2>
          <span class="badge">"{@lists[index].size}"</span>
          <span class="lane-total">{money(@lists[index].sum(it => it.overdue))}</span>
        </header>
        if @lists[index].is_empty() { <p class="hint">{when_empty(stage)}</p> }
        <sortable.Column board={@lanes} index={index} label={stage.label} class="cards">
          view row(card) { <CustomerCard card={card}/> }
        </sortable.Column>
      </section>
    }
  </div>
  <SetAside/>
}

view SetAside() {
  live disputed = disputed_invoices(desk.books)

  if @disputed.is_empty() { return }
  <section class="set-aside">
    <header>
      <h2><Icon name={icons.scale}/>" Set aside"</h2>
      <p class="muted">"Disputed invoices are left out of every letter."</p>
    </header>
    <ul>
      for invoice in @disputed {
        <li>
          <div>
            <button class="plain name" on.click={screen.open_account(invoice.customer)}>
              {desk.books.ledger.name_of(invoice.customer)}
            </button>
            <p>"{invoice.number} · {money(invoice.balance())}"</p>
            <p class="muted">{invoice.dispute else ""}</p>
          </div>
          <DisputeButton invoice={invoice}/>
        </li>
      }
    </ul>
  </section>
}
