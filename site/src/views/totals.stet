import ../desk { money }
import ../rules/cards { aging, disputed_invoices }

pub view Totals() {
  live disputed = disputed_invoices(desk.books)
  live credit = desk.books.ledger.credit_by_customer().values().filter(it => it > 0)

  overdue = desk.board.sum(it => it.overdue)
  unmatched = desk.waiting.sum(it => it.unmatched.receipt.unapplied)
  held = desk.board.count(it => it.unmatched > 0)
  broken = desk.board.count(it => it.promise is some(:broken(_, _)))

  <section class="totals" aria-label="Totals">
    <dl class="lead">
      <dt>"Overdue"</dt>
      <dd class="figure">{money(overdue)}</dd>
      <dd>{desk.board.size.with_noun("customer", "customers")}</dd>
    </dl>
    <Aging/>
    <dl>
      <dt>"Unmatched receipts"</dt>
      <dd class="figure">{money(unmatched)}</dd>
      <dd class.warning={held > 0}>"{held.with_noun("customer", "customers")} on hold"</dd>
    </dl>
    <dl>
      <dt>"Credit left"</dt>
      <dd class="figure">{money(@credit.sum())}</dd>
      <dd>{@credit.size.with_noun("customer", "customers")}</dd>
    </dl>
    <dl>
      <dt>"Promised"</dt>
      <dd class="figure">{money(desk.board.sum(it => it.expected()))}</dd>
      <dd class.danger={broken > 0}>{broken.with_noun("broken promise", "broken promises")}</dd>
    </dl>
    <dl>
      <dt>"In dispute"</dt>
      <dd class="figure">{money(@disputed.sum(it => it.balance()))}</dd>
      <dd>"{@disputed.size.with_noun("invoice", "invoices")} set aside"</dd>
    </dl>
  </section>
}

view Aging() {
  live ages = aging(desk.books, desk.today)

  total = @ages.sum(it => it.1.units)

  <div class="aging">
    <div class="bar" aria-hidden="true">
      for (age, sum) in @ages key age {
        if sum > 0 {
          <span class="age-{Int(age)}" style.width="{sum.units * 100 / total}%"></span>
        }
      }
    </div>
    <ul aria-label="Overdue by age">
      for (age, sum) in @ages key age {
        <li class="age-{Int(age)}"><span>{age.label}</span> " " <b>{money(sum)}</b></li>
      }
    </ul>
  </div>
}
