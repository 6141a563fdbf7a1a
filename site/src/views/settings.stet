import browser
import icons { Icon }
import json
import uploads
import widgets/dialog
import widgets/toasts
import ../desk
import ../rules/book { Book }
import ../rules/letterhead { Currency, Letterhead }
import ../rules/sample { emptied }
import ../screen
import ./form_dialog { FormDialog }

pub view Settings(first_letterhead: Letterhead) {
  var from = first_letterhead

  fn save() {
    screen.submit("Saved your details.", it => it.letterhead = @from)
  }

  <FormDialog title="Settings" submit="Save" on.submit={save()}>
    <label>"Your business" <input value={edit @from.business}/></label>
    <label>"Letters are signed by" <input value={edit @from.sender}/></label>
    <label>"How to pay you" <textarea value={edit @from.how_to_pay}></textarea></label>
    <label>
      "Show amounts as"
      <select value={edit @from.currency}>
        for currency in Currency.all { <option value={currency.name}>{currency.code}</option> }
      </select>
    </label>
    <p class="muted">"Your books are kept only in this browser, so take a backup now and then."</p>
    <div class="row">
      <button type="button" on.click={back_up()}><Icon name={icons.download}/>"Back up"</button>
      <uploads.FileButton
        accept=".json"
        multiple={false}
        on.files={for file in value { restore(file) }}
      >
        <Icon name={icons.upload}/>"Restore"
      </uploads.FileButton>
      <button type="button" class="ghost danger end" on.click={erase()}>"Erase the books"</button>
    </div>
  </FormDialog>
}

fn back_up() {
  Files.download(File([json.encode(desk.books)], "invoice-board-{desk.today}.json"))
}

action restore(file: File) {
  skip if running

  text = await Files.read_text(file) else ""
  restored = json.try_decode<Book>(text) else {
    toasts.show("That file isn't a backup from this page, or it's damaged.", kind: :error)
    return
  }

  await replace_books(
    "Replace your books with this backup?",
    "Replace",
    "Restored the backup.",
    restored,
  )
}

action erase() {
  skip if running

  await replace_books(
    "Erase every invoice, receipt and note?",
    "Erase",
    "Erased the books.",
    emptied(desk.books),
  )
}

fn replace_books(question: Str, verb: Str, done: Str, replacement: Book) {
  if await dialog.confirm(question, accept: verb, is_destructive: true) {
    desk.change(done, it => it = replacement)
    screen.close_form()
    screen.show(:board)
  }
}
