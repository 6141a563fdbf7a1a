import icons { Icon }
import widgets/menus
import ../desk { change_ledger, money }
import ../rules/credits { Credit, refund_credit }
import ../screen

pub fn title_of(credit: Credit) -> Text {
  match credit.source {
    :note(number) => "Credit note {number}"
    :receipt(payment) => "Money on account from {payment.payer_name()}"
  }
}

pub view CreditMenu(credit: Credit) {
  fn refund() {
    change_ledger("Accounted for {money(credit.left)}.", it => refund_credit(edit it, credit.id))
  }

  <menus.Menu class="ghost icon" aria-label="More for {title_of(credit)}">
    view label() { <Icon name={icons.ellipsis}/> }
    if credit.left > 0 {
      <menus.MenuItem on.click={screen.open(:credit(credit))}>"Apply by hand"</menus.MenuItem>
      <menus.MenuItem on.click={refund()}>"We refunded {money(credit.left)}"</menus.MenuItem>
    }
    match credit.id {
      :note(id) => {
        if credit.left < credit.amount() {
          <menus.MenuItem
            on.click={change_ledger("Took the credit back.", it => it.take_back_credit_note(id))}
          >
            "Take it back"
          </menus.MenuItem>
        }
        <menus.MenuItem
          on.click={change_ledger("Deleted the credit note.", it => it.remove_credit_note(id))}
        >
          "Delete"
        </menus.MenuItem>
      }
      :receipt(id) => <menus.MenuItem
        on.click={change_ledger("It's waiting to be matched again.", it => it.unmatch(id))}
      >
        "Unmatch the receipt"
      </menus.MenuItem>
    }
  </menus.Menu>
}
