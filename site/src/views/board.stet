import icons { Icon }
import extra/sortable
import ../desk { money }
import ../rules/cards { disputed_invoices }
import ../rules/chase { Stage }
import ./card { CustomerCard }
import ./totals { Totals }

table when_empty(stage: Stage) -> Str {
  :attention    => "Nobody needs attention."
  :reminded     => "Move a card here to draft a friendly reminder."
  :called       => "Move a card here once you've phoned."
  :promised     => "Move a card here when they name a date."
  :final_notice => "Move a card here as a last resort."
}

pub view Board() {
  live lists = Stage.all.map(stage => desk.board.filter(card => card.stage == stage))
  live lanes = sortable.board(@lists, card => card.customer, card => card.name)

  <Totals/>
  <div class="lanes">
    for index, stage in Stage.all key stage {
      <section class="lane" data-stage={stage.name}>
        <header>
          <h2>{stage.label}</h2>
          <span class="badge">"{@lists[index].size}"</span>
          <span class="lane-total">{money(@lists[index].sum(it => it.overdue))}</span>
        </header>
        if @lists[index].is_empty() { <p class="hint">{when_empty(stage)}</p> }
        <sortable.Column board={@lanes} index={index} label={stage.label} class="cards">
          view row(card) { <CustomerCard card={card}/> }
        </sortable.Column>
      </section>
    }
  </div>
  <SetAside/>
}

view SetAside() {
  live disputed = disputed_invoices(desk.books)

  if @disputed.is_empty() { return }
  <section class="set-aside">
    <header>
      <h2><Icon name={icons.scale}/>" Set aside"</h2>
      <p class="muted">"Disputed invoices are left out of every letter."</p>
    </header>
    <ul>
      for invoice in @disputed {
        <li>
          <div>
            <b>{desk.books.ledger.name_of(invoice.customer)}</b>
            <p>"{invoice.number} · {money(invoice.balance())}"</p>
            <p class="muted">{invoice.dispute else ""}</p>
          </div>
        </li>
      }
    </ul>
  </section>
}
