import icons { Icon }
import locale
import widgets/menus
import ../desk { money }
import ../rules/amounts { Money }
import ../rules/credits { Credit, apply_credit }
import ../rules/matching { Confidence, Proposal, Waiting, accept_short }
import ../rules/receipt { Receipt, ReceiptId, Share }
import ../rules/write_off { Reason, WriteOff }
import ../screen
import ./credit_menu { CreditMenu, title_of }
import ./receipt_menu { ReceiptMenu }

table tone(confidence: Confidence) -> Literal {
  :sure   => "success"
  :likely => "hue-1"
  :guess  => "warning"
}

// An unmatched receipt, beside what it probably pays.
pub view MatchCard(waiting: Waiting) {
  receipt = waiting.unmatched.receipt
  payment = receipt.payment
  held = desk.board.filter(it => waiting.unmatched.may_be_from(it.customer)).map(it => it.name)

  <article class="match" aria-label="Receipt from {payment.payer_name()}">
    <Slip left={receipt.unapplied} whole={payment.amount} title={payment.payer_name()}>
      <p class="muted">
        {locale.date(payment.date)}
        if payment.reference != "" { " · “{payment.reference}”" }
      </p>
    </Slip>
    <div class="proposal">
      if waiting.proposal is some(proposal) {
        <Proposed proposal={proposal} receipt={receipt}/>
        if proposal.shortfall(desk.books.ledger) is some(short) {
          <ShortMenu id={waiting.unmatched.id} proposal={proposal} short={short}/>
        }
      } else {
        <p><b>"No match to propose"</b></p>
        <p class="muted">"Nothing on it points to one customer with an invoice to pay."</p>
      }
    </div>
    <Footer
      held={held}
      can_accept={waiting.proposal is not none}
      on.by_hand={screen.open(:matching(waiting))}
      on.accept={accept([waiting])}
    >
      <ReceiptMenu id={waiting.unmatched.id} receipt={receipt}/>
    </Footer>
  </article>
}

pub fn accept(chosen: [Waiting]) {
  desk.change_ledger("Accepted {chosen.size.with_noun("match", "matches")}.", ledger => {
    for waiting in chosen {
      for share in waiting.proposal?.shares else [] { ledger.apply(waiting.unmatched.id, share) }
    }
  })
}

view ShortMenu(id: ReceiptId, proposal: Proposal, short: Share) {
  fn accept_as(reason: Reason) {
    rest = WriteOff { invoice: short.invoice, amount: short.amount, reason, date: desk.today }
    desk.change_ledger(
      "Accepted the match, and wrote off {money(short.amount)}.",
      it => accept_short(edit it, id, proposal, rest),
    )
  }

  <menus.Menu class="small short-menu">
    view label() {
      "Accept and write off {money(short.amount)}"<Icon name={icons.chevron_down}/>
    }
    for reason in Reason.all {
      <menus.MenuItem on.click={accept_as(reason)}>"As a {reason.label}"</menus.MenuItem>
    }
  </menus.Menu>
}

// Credit that holds a customer, beside the invoices that it could go to.
pub view CreditCard(credit: Credit) {
  live shares = credit.proposal(desk.books.ledger)

  fn apply() {
    desk.change_ledger("Applied the credit.", it => apply_credit(edit it, credit.id, @shares))
  }

  name = desk.books.ledger.name_of(credit.customer)

  <article class="match" aria-label={title_of(credit)}>
    <Slip left={credit.left} whole={credit.amount()} title={title_of(credit)}/>
    <div class="proposal">
      <p><b>"{name} "</b><span class="badge">"Credit"</span></p>
      <p class="muted">"This goes to their undisputed invoices, earliest due first."</p>
      <Shares shares={@shares} available={credit.left} surplus="Stays as credit"/>
    </div>
    <Footer held={[name]} on.by_hand={screen.open(:credit(credit))} on.accept={apply()}>
      <CreditMenu credit={credit}/>
    </Footer>
  </article>
}

view Slip(left: Money, whole: Money, title: Str, children: view()) {
  <div class="slip">
    <p class="figure">{money(left)}</p>
    if left < whole { <p class="muted">"left of {money(whole)}"</p> }
    <p><b>{title}</b></p>
    children()
  </div>
}

// `held` has the names of those who are on hold for it, and `children` is its menu.
view Footer(held: [Text], can_accept: Bool = true, on.by_hand, on.accept, children: view()) {
  <footer class="row">
    if not held.is_empty() {
      <p class="holds warning"><Icon name={icons.hand}/>" Holding {locale.list(held)}"</p>
    }
    <div class="row end">
      children()
      <button on.click={on.by_hand()}>"Match by hand"</button>
      if can_accept {
        <button class="accept green" on.click={on.accept()}>
          <Icon name={icons.check}/>"Accept"
        </button>
      }
    </div>
  </footer>
}

view Proposed(proposal: Proposal, receipt: Receipt) {
  <p>
    <b>"{desk.books.ledger.name_of(proposal.customer)} "</b>
    <span class="badge {tone(proposal.confidence())}">{proposal.confidence().label}</span>
  </p>
  <p class="muted">{proposal.basis.reason}</p>
  for doubt in proposal.doubts { <p class="warning">{doubt.warning}</p> }
  <Shares shares={proposal.shares} available={receipt.unapplied} surplus="Stays unapplied"/>
}

view Shares(shares: [Share], available: Money, surplus: Str) {
  left = available - shares.sum(it => it.amount)

  <ul>
    for share in shares key share.invoice {
      invoice = desk.books.ledger.invoices.get(share.invoice) else continue
      rest = invoice.balance() - share.amount
      <li>
        <span>"{invoice.number} "</span>
        <span class="muted">
          if rest == 0 { "in full " } else { "leaving {money(rest)} " }
        </span>
        <b>{money(share.amount)}</b>
      </li>
    }
    if left > 0 {
      <li class="warning"><span>"{surplus} "</span><b>{money(left)}</b></li>
    }
  </ul>
}
