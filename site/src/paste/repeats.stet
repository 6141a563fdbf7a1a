// Finds the lines of a statement that are already in the books. Two equal lines may be two real
// payments, so each receipt accounts for just one.
import time { Date }
import ../rules/amounts { Amount }
import ../rules/ledger { Ledger }
import ../rules/receipt { Payment }
import ../rules/spelling { tokens }

// How a line is like a receipt, with the surest first.
pub type Likeness = same_line | read_otherwise | same_details

// What a line and a receipt have in common, if they're alike.
type Key =
  | line(cells: List<Text>, Date, Amount)
  | cells(List<Text>)
  | details(Date, Amount, words: List<Text>)

fn Likeness.key(self, payment: Payment) -> Key? {
  match self {
    :same_line => :line(try payment.cells, payment.date, payment.amount)
    :read_otherwise => :cells(try payment.cells)
    :same_details =>
      :details(payment.date, payment.amount, tokens("{payment.payer} {payment.reference}"))
  }
}

// Gives none for each line that's new. `lines` has none for a line that isn't a payment.
pub fn find_repeats(lines: [Payment?], ledger: Ledger) -> List<Likeness?> {
  var found = List<Likeness?>.filled(lines.size, none)
  var spare = ledger.receipts.map((_, it) => it.payment)

  // A receipt goes to its own line, wherever that is, before one that's only like it.
  for likeness in Likeness.all { spare = pair_off(likeness, lines, spare, edit found) }

  found
}

// Gives each receipt the first line like it that has none yet, and returns those that are left.
fn pair_off(
  likeness: Likeness,
  lines: [Payment?],
  take receipts: List<Payment>,
  edit found: List<Likeness?>,
) -> List<Payment> {
  var waiting = Map<Key, List<Int>>()
  for at, line in reverse lines {
    if found[at] is none and line is some(payment) and likeness.key(payment) is some(key) {
      waiting.get_or_insert(key, []).push(at)
    }
  }

  if waiting.is_empty() { return receipts }
  var spare = List<Payment>()
  for receipt in take receipts {
    if likeness.key(receipt) is some(key)
        and edit waiting.get(key) is some(alike)
        and alike.pop() is some(at) {
      found[at] = likeness
    } else {
      spare.push(receipt)
    }
  }

  spare
}
