import icons { Icon }
import locale
import widgets/menus
import ../desk { money }
import ../rules/cards { Card, Standing, age_of }
import ../rules/stage { Stage }
import ../screen

pub view CustomerCard(card: Card) {
  <article
    class="customer-card age-{Int(age_of(card.days_late))}"
    class.held={card.is_held()}
    aria-label={card.name}
  >
    <header>
      <h3>
        <button class="plain name" on.click={screen.open_account(card.customer)}>
          {card.name}
        </button>
      </h3>
      <StageMenu card={card}/>
    </header>
    <p class="figure">{money(card.overdue)}</p>
    <p class="lateness">
      "{card.days_late.with_noun("day", "days")} late · {card.invoice_count.with_noun("invoice", "invoices")}"
    </p>
    if card.promise is some(standing) { <PromiseFlag standing={standing}/> }
    if card.is_held() {
      <button class="plain flag amber" on.click={screen.open_account(card.customer)}>
        <Icon name={icons.hand}/>"On hold: {why_held(card)}"
      </button>
    } else if card.letter_sent_on is some(date) {
      <p class="flag">
        <Icon name={icons.mail_check}/>"Letter sent {locale.date(date, :month_and_day)}"
      </p>
    } else if card.stage != :attention {
      <p class="flag green"><Icon name={icons.mail}/>"Letter ready to send"</p>
    }
  </article>
}

fn why_held(card: Card) -> Text {
  var reasons = List<Text>()
  if card.unmatched > 0 { reasons.push("may have paid {money(card.unmatched)}") }
  if card.credit > 0 { reasons.push("has {money(card.credit)} of credit") }
  reasons.join(", and ")
}

view StageMenu(card: Card) {
  <menus.Menu class="ghost icon small stage-menu" aria-label="Choose a stage for {card.name}">
    view label() { <Icon name={icons.circle_arrow_right}/> }
    for stage in Stage.all.filter(it => it != card.stage) {
      <menus.MenuItem on.click={screen.ask_to_move(card.customer, stage)}>
        {stage.label}
        if card.is_barred_from(stage) { <Icon name={icons.lock}/> }
      </menus.MenuItem>
    }
  </menus.Menu>
}

view PromiseFlag(standing: Standing) {
  match standing {
    :waiting(promise, unpaid) => <p class="flag green">
      <Icon name={icons.handshake}/>
      "{money(unpaid)} by {locale.date(promise.pay_by, :month_and_day)}"
    </p>
    :broken(promise, unpaid) => <p class="flag red">
      <Icon name={icons.calendar_x}/>
      "Broken promise: {money(unpaid)} was due {locale.date(promise.pay_by, :month_and_day)}"
    </p>
    :kept(promise) => <p class="flag green">
      <Icon name={icons.check}/>"Paid the {money(promise.amount)} promised"
    </p>
  }
}
