import icons { Icon }
import widgets/menus
import ../desk { change_ledger, money }
import ../rules/receipt { Closing, Receipt, ReceiptId }
import ../screen

pub view ReceiptMenu(id: ReceiptId, receipt: Receipt) {
  fn close(closing: Closing) {
    change_ledger("Accounted for {money(receipt.unapplied)}.", it => it.close_receipt(id, closing))
  }

  is_unused = receipt.shares.is_empty()

  <menus.Menu
    class="ghost icon"
    aria-label="More for the receipt from {receipt.payment.payer_name()}"
  >
    view label() { <Icon name={icons.ellipsis}/> }
    if receipt.is_unmatched() and is_unused {
      <menus.MenuItem on.click={close(:unrelated)}>"It isn't for an invoice"</menus.MenuItem>
    }
    if receipt.is_unmatched() {
      <menus.MenuItem on.click={screen.open(:on_account(id, receipt))}>
        "Keep {money(receipt.unapplied)} on account"
      </menus.MenuItem>
    }
    if receipt.is_unmatched() or receipt.is_credit() {
      <menus.MenuItem on.click={close(:refunded)}>
        "We refunded {money(receipt.unapplied)}"
      </menus.MenuItem>
    }
    if not is_unused or not receipt.is_unmatched() {
      <menus.MenuItem
        on.click={change_ledger("It's waiting to be matched again.", it => it.unmatch(id))}
      >
        "Unmatch"
      </menus.MenuItem>
    }
    if is_unused {
      <menus.MenuItem on.click={change_ledger("Deleted the receipt.", it => it.remove_receipt(id))}>
        "Delete"
      </menus.MenuItem>
    }
  </menus.Menu>
}
