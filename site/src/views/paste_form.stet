import icons { Icon }
import locale
import uploads
import widgets/toasts
import ../desk
import ../paste/cells { DateOrder }
import ../paste/intake { add_all, judge }
import ../paste/reading { Picks, Reading }
import ../paste/sheet { Field, Kind, Sheet, read_sheet }
import ../rules/book { Book }
import ../rules/sample { make_own }
import ../screen
import ./form_dialog { FormDialog }
import ./paste_preview { Preview, additions }

table example(kind: Kind) -> Str {
  :invoices => "Invoice, Customer, Due date, Amount\nINV-1042, Acme Tools, 2027-01-15, 1250.00"
  :receipts => "Date, Payer, Reference, Amount\n2027-02-03, ACME TOOLS, INV-1042, 1250.00"
}

fn usual_order() -> DateOrder {
  if locale.is_month_first() { :month_first } else { :day_first }
}

pub view PasteForm(first_kind: Kind) {
  var kind = first_kind
  var text = ""
  var clears_sample = true

  // Each header has its own, so that editing the lines under it loses none of them.
  var all_picks = Map<(Kind, List<Text>), Picks>()

  live pasted: Sheet? = read_sheet(@text) catch _ { none }
  live layout = (@kind, @pasted?.header else List<Text>())
  live picks = @all_picks.get(@layout) else Picks {}
  live reading = @pasted.map(it => Reading(it, @kind, @picks, usual_order()))
  live starts_afresh = desk.books.is_sample and @clears_sample
  live target = if @starts_afresh { Book() } else { desk.books }
  live outcomes =
    @reading.map(it => judge(it, @kind, @target.ledger, desk.books.letterhead.currency)) else []
  live what = additions(@kind, @outcomes)

  action open_file(file: File) {
    restart if running

    @text = await Files.read_text(file) else {
      toasts.show("That file isn't plain text. Save it as CSV in UTF-8.", kind: :error)
      return
    }
  }

  // The form stays open while there are lines to mend.
  fn add() {
    accepted = copy @outcomes
    is_done = desk.change("Added {@what}.", it => {
      make_own(edit it, @clears_sample)
      it.change_ledger(desk.today, ledger => add_all(edit ledger, accepted))
    })

    if not is_done { return }
    screen.show(if desk.to_match_count == 0 { :board } else { :to_match })
    if not accepted.any(it => it is :problem(_)) { screen.close_form() }
  }

  <FormDialog
    title="Paste from a spreadsheet or your bank"
    submit="Add {@what}"
    is_ready={@outcomes.any(it => it.is_new())}
    is_wide={true}
    on.submit={add()}
  >
    <div class="row">
      <div class="segmented" role="group" aria-label="What this is">
        for kind in Kind.all {
          <button type="button" aria-pressed={kind == @kind} on.click={@kind = kind}>
            "These are {kind.name}"
          </button>
        }
      </div>
      <uploads.FileButton
        class="ghost end"
        accept=".csv,.tsv,.txt"
        multiple={false}
        on.files={for file in value { open_file(file) }}
      >
        <Icon name={icons.file_up}/>"Open a CSV file"
      </uploads.FileButton>
    </div>
    <textarea
      aria-label="Rows"
      autofocus
      spellcheck="false"
      placeholder={example(@kind)}
      value={edit @text}
    ></textarea>
    if @reading is some(reading) and not @outcomes.is_empty() {
      <Choices
        kind={@kind}
        reading={reading}
        on.column={@all_picks.get_or_insert(@layout, Picks {}).columns[value.0] = value.1}
        on.order={@all_picks.get_or_insert(@layout, Picks {}).order = value}
      />
      <StatusWarning kind={@kind} reading={reading}/>
      <PayerWarning kind={@kind} reading={reading}/>
      <Preview reading={reading} outcomes={@outcomes}/>
    } else if @pasted is none {
      <p class="alert danger">
        "That can't be split into rows. Look for a quotation mark that isn't closed."
      </p>
    } else {
      <p class="muted">
        "Include the header row if there is one. Whatever's already in the books is skipped."
        if @kind == :invoices { " A negative amount is a credit note." }
      </p>
    }
    if desk.books.is_sample {
      <label><input type="checkbox" checked={edit @clears_sample}/>"Clear the sample first"</label>
    }
  </FormDialog>
}

view Choices(kind: Kind, reading: Reading, on.column: (Field, Int?), on.order: DateOrder) {
  <div class="choices">
    for field in kind.fields() {
      <label>
        {field.label}
        <select
          aria-label="{field.label} column"
          value={reading.columns.get(field)}
          on.change={on.column((field, value))}
        >
          <option value="">"None"</option>
          for index, name in reading.sheet.column_names() key index {
            <option value="{index}">{name}</option>
          }
        </select>
      </label>
    }
    <label>
      "Dates are"
      <select value={reading.order} on.change={on.order(value)}>
        for order in DateOrder.all { <option value={order.name}>{order.label}</option> }
      </select>
    </label>
  </div>
}

view StatusWarning(kind: Kind, reading: Reading) {
  headings = reading.sheet.unread_statuses(kind, reading.columns)
  quoted = locale.list(headings.map(it => "“{it.trim()}”"))
  verb = if headings.size == 1 { "isn't" } else { "aren't" }

  if not headings.is_empty() {
    <p class="alert warning" role="alert">
      "{quoted} {verb} being read. "
      "Paid or disputed invoices may be chased. Choose a column for Status if it has words such as "
      "Paid or Open. Otherwise, leave out what's been paid, and dispute invoices once they're added."
    </p>
  }
}

view PayerWarning(kind: Kind, reading: Reading) {
  if kind == :receipts and not (reading.columns.has(:payer) or reading.columns.has(:reference)) {
    <p class="alert warning" role="alert">
      "Neither Payer nor Reference is being read. Someone who has paid may be chased. "
      "Choose a column that says who paid, or what for."
    </p>
  }
}
