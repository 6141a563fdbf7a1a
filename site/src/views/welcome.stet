import icons { Icon }
import ../desk
import ../rules/sample { emptied, sample }
import ../screen

// Stands in for the board while there are no invoices and no credit.
pub view Welcome() {
  <section class="welcome">
    <h2>"Never chase someone who has paid."</h2>
    <ol>
      <li>
        <Icon name={icons.clipboard_paste}/><b>"Paste"</b>
        "Copy your unpaid invoices from a spreadsheet, and your receipts from the bank."
      </li>
      <li>
        <Icon name={icons.check_check}/><b>"Match"</b>
        "Accept the matches that are proposed. Anyone who may have paid is on hold until you do."
      </li>
      <li>
        <Icon name={icons.mail}/><b>"Chase"</b>
        "Move a customer's card, and a letter is drafted for just what's overdue."
      </li>
    </ol>
    <div class="row">
      <button class="primary" on.click={screen.open(:paste(:invoices))}>
        "Paste your invoices"
      </button>
      if desk.books.ledger.receipts.is_empty() {
        <button
          on.click={desk.change("Loaded the sample.", it => it = sample(desk.today, it.letterhead))}
        >
          "Try the sample"
        </button>
      }
    </div>
    <p class="muted">"Nothing that you paste leaves this browser."</p>
  </section>
}

pub view Notices() {
  if desk.is_unreadable {
    <p class="alert danger" role="alert">
      "Your saved books can't be read. Restore a backup from Settings, or paste them again."
    </p>
  }
  if desk.is_unsaved {
    <p class="alert danger" role="alert">
      "This browser couldn't save your last change. Take a backup from Settings before you leave."
    </p>
  }
  if desk.books.is_sample {
    <p class="sample green">
      "These are a made-up print shop's books. Drag a card to draft its letter, or "
      <button class="link" on.click={desk.change("Cleared the sample.", it => it = emptied(it))}>
        "start your own"
      </button>
      "."
    </p>
  }
}
