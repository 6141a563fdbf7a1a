import json
import ../rules/ledger { Ledger }
import ../rules/receipt { Payment, ReceiptId }
import ./cells { DateOrder }
import ./outcome { Outcome }
import ./reading { Reading }
import ./sheet { Columns, read_sheet }
import ./steps { add_reading, guessed_reading }

// Each has a date that reads both ways, three cells of words and two sums. They're different
// payments, though their dates and sums overlap.
table Entry | cells: Str {
  elm       | "03/02/2027|Elm|TX1|A-101|100.00|90.00"
  oak       | "03/02/2027|Oak|TX2|B-201|100.00|90.00"
  ash       | "02/03/2027|Ash|TX3|C-301|90.00|100.00"
}

type Words = Int where 1 <= it <= 3
type Sum = Int where 4 <= it <= 5
type Separator = comma | padded | tab
data Way { order: DateOrder, payer: Words?, reference: Words?, amount: Sum, separator: Separator }
type Entries = List<Entry> where it.size <= 5
type Step = paste(Entries, Way) | delete(Entry)

fn paste_entries(edit books: Ledger, entries: [Entry], way: Way) -> List<Outcome> {
  lines = entries.map(it => match way.separator {
    :comma => it.cells.replace("|", ",")
    :padded => it.cells.replace("|", " , ")
    :tab => "{it.cells}|".replace("|", "\t")
  })

  var columns = Columns()
  columns[:date] = 0
  if way.payer is some(at) { columns[:payer] = at }
  if way.reference is some(at) { columns[:reference] = at }
  columns[:received] = way.amount
  reading = Reading { sheet: read_sheet(lines.join("\n")), columns, order: way.order }
  add_reading(edit books, :receipts, reading)
}

test "however it's read, a statement adds just the lines that have no receipt yet" (
  steps: List<Step>,
) {
  var books = Ledger(), made = List<(Entry, ReceiptId)>(), next_id = 1
  for step in steps {
    match step {
      :paste(entries, way) => {
        outcomes = paste_entries(edit books, entries, way)
        for at, entry in entries {
          is_new = entries[..at].count(it => it == entry) >= made.count(it => it.0 == entry)
          expect outcomes[at].is_new() == is_new
          if is_new {
            made.push((entry, next_id))
            next_id += 1
          }
        }
      }
      :delete(entry) => if made.find_where(it => it.0 == entry) is some(at) {
        books.remove_receipt(made.remove(at).1)
      }
    }

    books = json.decode<Ledger>(json.encode(books))
    expect books.receipts.size == made.size
  }
}

test "a line that's pasted again is flagged just when its date or amount reads differently" (
  entry: Entry,
  first: Way,
  second: Way,
) {
  var books = Ledger()
  _ = paste_entries(edit books, [entry], first)
  again = paste_entries(edit books, [entry], second)[0]
  if (first.order, first.amount) == (second.order, second.amount) {
    expect again is :skipped(_)
  } else {
    expect again is :problem(_)
  }
}

// Those with one `meaning` agree, and a meaning of 0 says nothing. The last three rows let a payer
// and a reference run together as another pair does.
table Cell | text: Str     | meaning: Int {
  blank    | ""            | 0
  dash     | "-"           | 0
  elm      | "Elm"         | 1
  capitals | "ELM."        | 1
  oak      | "Oak"         | 2
  joinery  | "Joinery"     | 3
  both     | "Oak Joinery" | 4
}

test "a different line is skipped just when it has a receipt's payer and reference" {
  cells = List.filled_by(4, _ => Cell.all[each(0..Cell.all.size)])
  var books = Ledger(), outcomes = List<Outcome>()
  for at in [0, 2] {
    line = "2027-02-20,{cells[at].text},{cells[at + 1].text},100.00,90{at}.00"
    reading = guessed_reading(:receipts, ["Date,Payer,Reference,Amount,Balance", line])
    outcomes = add_reading(edit books, :receipts, reading)
  }

  meanings = cells.map(it => it.meaning)
  is_repeat = meanings[..2] == meanings[2..] and meanings.sum() > 0
  expect (outcomes[0] is :skipped(_)) == is_repeat
  if meanings.sum() == 0 { expect outcomes[0].is_new() }
}

// An earlier version kept what a line was read as, and not its cells.
fn paste_in_earlier_version(entries: [Entry], way: Way) -> Ledger {
  var today = Ledger(), earlier = Ledger()
  _ = paste_entries(edit today, entries, way)
  for _, it in today.receipts { earlier.add_receipt(Payment { ..it.payment, cells: none }) }

  earlier
}

test "an earlier version's line isn't added again, and no other is skipped for it" (
  had: Entries,
  first: Way,
  entries: Entries,
  second: Way,
) {
  var books = paste_in_earlier_version(had, first)
  outcomes = paste_entries(edit books, entries, Way { ..second, amount: first.amount })
  for entry in Entry.all {
    told = List
      .filled_by(entries.size, at => at)
      .filter(at => entries[at] == entry)
      .map(at => outcomes[at])
    known = min(had.count(it => it == entry), told.size)
    expect told.count(it => it.is_new()) <= told.size - known
    expect told.count(it => it is :skipped(_)) <= known

    // A receipt with any words is only ever taken for its own line.
    if first.payer is not none or first.reference is not none {
      expect told.count(it => it.is_new()) == told.size - known
    }
  }
}
