import ../rules/book { Book }
import ../rules/cards { cards }
import ../rules/helpers { bill, day, pasted_note }
import ../rules/ledger { Ledger }
import ../rules/twins { correct_customer }
import ./sheet { Kind }
import ./steps { add_reading, guessed_reading }

// Unicode's spaces, those with no width, and runs of them.
const gaps: List<Text> = [
  " ", "\u{a0}", "\u{1680}", "\u{2000}", "\u{2001}", "\u{2002}", "\u{2003}", "\u{2004}", "\u{2005}",
  "\u{2006}", "\u{2007}", "\u{2008}", "\u{2009}", "\u{200a}", "\u{202f}", "\u{205f}", "\u{3000}",
  "\u{200b}", "\u{2060}", "\u{feff}", "  ", " \u{a0}", "\u{a0}\u{202f} ",
]

type Gap = Int where 0 <= it <= 22
type Number = Int where 1 <= it <= 3

table Firm | written: Str {
  oak      | "Oak~Joinery"
  padded   | "~Oak~Joinery~"
  elm      | "Elm~Farm"
  blank    | "~"
}

type Step = invoice(Number, Firm) | note(Number, Firm) | receipt(Firm) | give(Number, Firm)

fn paste_line(edit ledger: Ledger, kind: Kind, line: Str) -> Text {
  match add_reading(edit ledger, kind, guessed_reading(kind, [line]))[0] {
    :skipped(why) | :problem(why) => why
    else => "New"
  }
}

// Says what came of the step.
fn take_step(edit ledger: Ledger, step: Step, gap: Str) -> Text {
  match step {
    :invoice(number, firm) =>
      paste_line(edit ledger, :invoices, "A~{number},{firm.written},1/2/27,10".replace("~", gap))
    :note(number, firm) =>
      paste_line(edit ledger, :invoices, "CN~{number},{firm.written},,-5".replace("~", gap))
    :receipt(firm) =>
      paste_line(edit ledger, :receipts, "1/2/27,{firm.written},,7".replace("~", gap))
    :give(number, firm) => {
      id = ledger.invoices.keys().get(number - 1) else return "No such invoice"
      name = firm.written.replace("~", gap)
      correct_customer(edit ledger, id, name) catch refusal { return refusal.message }

      "Saved"
    }
  }
}

// An earlier version kept a name and a number with the spaces that they were pasted with.
fn earlier_books(gap: Str) -> Ledger {
  var ledger = Ledger()
  ledger.add_invoice(bill("A{gap}1", "Oak{gap}Joinery", -28, 10))
  ledger.add_invoice(bill("B{gap}1", "Oak{gap}Joinery", -28, 20))
  ledger.add_credit_note(pasted_note("CN{gap}1", "Elm{gap}Farm", 5))
  ledger
}

fn summary(ledger: Ledger) -> List<Text> {
  var books = Book()
  books.set_ledger(ledger, day(0))
  cards(books, day(0)).map(it => "{it.overdue} {it.invoice_count} {it.credit} {it.unmatched}")
    + ["{ledger.customers.size} {ledger.invoices.size} {ledger.credit_notes.size}"]
}

test "whatever spaces are pasted or typed, the books come out as they do with plain ones" (
  earlier: Gap?,
  steps: List<(Step, Gap)>,
) {
  var spaced = if earlier is some(gap) { earlier_books(gaps[gap]) } else { Ledger() }
  var plain = if earlier is none { Ledger() } else { earlier_books(" ") }
  for (step, gap) in steps {
    expect take_step(edit spaced, step, gaps[gap]) == take_step(edit plain, step, " ")
    expect summary(spaced) == summary(plain)
  }
}
