// Finds the lines of a statement that are already in the books. Two equal lines may be two real
// payments, so each receipt accounts for just one.
import time { Date }
import ../rules/amounts { Amount }
import ../rules/ledger { Ledger }
import ../rules/receipt { Payment }
import ../rules/spelling { tokens }
import ./cells { DateOrder, read_date }

// A line with a sum above zero. A bank that gives no minus signs may mark it as money going out.
pub data BankLine { payment: Payment, debit_mark: Text? }

// How a line is like a receipt, with the surest first.
pub type Likeness = same_line | read_otherwise | same_details | doubtful

// What a line and a receipt have in common, if they're alike.
type Key =
  | line(cells: List<Text>, Date, Amount)
  | cells(List<Text>)
  | details(Date, Amount, payer: Text, reference: Text)

fn plain_words(text: Str) -> Text { tokens(text).join(" ") }

fn Likeness.key(self, payment: Payment) -> Key? {
  match self {
    :same_line => :line(try payment.cells, payment.date, payment.amount)
    :read_otherwise => :cells(try payment.cells)
    :same_details => details(payment, plain_words(payment.payer), plain_words(payment.reference))

    // "Oak Joinery" may be "Oak" with the reference "Joinery" in another layout, or another payer.
    :doubtful => details(payment, plain_words("{payment.payer} {payment.reference}"), "")
  }
}

// A date and an amount alone are no likeness.
fn details(payment: Payment, take payer: Text, take reference: Text) -> Key? {
  if payer == "" and reference == "" { return none }
  :details(payment.date, payment.amount, payer, reference)
}

// Whether a line may be skipped for this receipt. A date and an amount alone are never enough.
spec fn is_repeat(line: Payment, receipt: Payment) -> Bool {
  (payer, reference) = (plain_words(line.payer), plain_words(line.reference))
  has_its_words = (payer != "" or reference != "")
    and (payer, reference) == (plain_words(receipt.payer), plain_words(receipt.reference))
  has_its_cells = line.cells is not none and line.cells == receipt.cells
  (line.date, line.amount) == (receipt.date, receipt.amount) and (has_its_cells or has_its_words)
}

spec fn skips_only_repeats(found: [Likeness?], lines: [BankLine?], ledger: Ledger) -> Bool {
  found.size == lines.size and every at, line in lines {
    if found[at] is some(:same_line) | some(:same_details) {
      line is some(known) and any _, it in ledger.receipts { is_repeat(known.payment, it.payment) }
    }
  }
}

// Gives none for each line that's new. `lines` has none where no money came in, or it can't be
// read.
pub fn find_repeats(lines: [BankLine?], ledger: Ledger) -> List<Likeness?> {
  claim skips_only_repeats(result, lines, ledger)

  var found = List<Likeness?>.filled(lines.size, none)
  var spare = ledger.receipts.values().map(it => it.payment)

  // A receipt goes to its own line, wherever that is, before one that's only like it.
  for likeness in Likeness.all {
    invariant skips_only_repeats(found, lines, ledger)
    invariant every payment in spare {
      any _, it in ledger.receipts { it.payment == payment }
    }

    spare = pair_off(likeness, lines, spare, edit found)
  }

  doubt_by_older(lines, spare.filter(it => it.cells is none), edit found)
  found
}

spec fn is_like_one(likeness: Likeness, line: BankLine?, receipts: [Payment]) -> Bool {
  line is some(known)
    and likeness.key(known.payment) is some(key)
    and any it in receipts { likeness.key(it) == key }
}

// Gives each receipt the next line that's waiting for one like it, and returns those that are left.
fn pair_off(
  likeness: Likeness,
  lines: [BankLine?],
  receipts: [Payment],
  edit found: List<Likeness?>,
) -> List<Payment> {
  require found.size == lines.size
  claim found.size == lines.size
  claim every it in result { receipts.has(it) }
  claim every at, line in lines {
    found[at] == (old found)[at]
      or (found[at] == likeness and is_like_one(likeness, line, receipts))
  }

  var waiting = queues(likeness, lines, found)
  if waiting.is_empty() { return receipts }
  var spare = List<Payment>()
  for receipt in receipts {
    invariant has_keys_of(waiting, likeness, lines)

    if likeness.key(receipt) is some(key)
        and edit waiting.get(key) is some(alike)
        and alike.pop() is some(at) {
      found[at] = likeness
    } else {
      spare.push(receipt)
    }
  }

  spare
}

// The places of the lines that have no receipt yet, with the next to be given one last. A debit
// waits behind the others, or it could take a payment's receipt, and that would be added again.
fn queues(likeness: Likeness, lines: [BankLine?], found: [Likeness?]) -> Map<Key, List<Int>> {
  require found.size == lines.size
  claim has_keys_of(result, likeness, lines)

  var waiting = Map<Key, List<Int>>()
  for are_debits in [true, false] {
    for at, line in reverse lines {
      if found[at] is none
          and line is some(it)
          and (it.debit_mark is not none) == are_debits
          and likeness.key(it.payment) is some(key) {
        waiting.get_or_insert(key, []).push(at)
      }
    }
  }

  waiting
}

spec fn has_keys_of(waiting: Map<Key, List<Int>>, likeness: Likeness, lines: [BankLine?]) -> Bool {
  every key, places in waiting {
    every at in places {
      0 <= at < lines.size and lines[at] is some(it) and likeness.key(it.payment) == key
    }
  }
}

// An earlier version kept no cells, so its receipt may have come from any line that has its amount,
// and its date, payer and reference somewhere. It casts doubt on each different one, since picking
// the wrong line would both lose a payment and count another twice.
fn doubt_by_older(lines: [BankLine?], older: [Payment], edit found: List<Likeness?>) {
  require found.size == lines.size
  claim found.size == lines.size
  claim every at, it in found { it == (old found)[at] or it == :doubtful }

  if older.is_empty() { return }
  var references = Map<(Date, Amount, Text), List<Text>>()
  for it in older {
    key = (it.date, it.amount, plain_words(it.payer))
    references.get_or_insert(key, []).push(plain_words(it.reference))
  }

  var doubted = Map<List<Text>, Int>()
  for at, line in lines {
    if found[at] is not none { continue }
    payment = (line else continue).payment
    cells = payment.cells else continue
    written = Set.of(cells.map(it => plain_words(it)) + [""])
    var fitting = 0
    for date in dates_in(cells) {
      for payer in written {
        alike = references.get((date, payment.amount, payer)) else continue
        fitting += alike.count(it => written.has(it))
      }
    }

    edit equal_lines = doubted.get_or_insert(cells, 0)
    if equal_lines < fitting {
      equal_lines += 1
      found[at] = :doubtful
    }
  }
}

fn dates_in(cells: [Text]) -> Set<Date> {
  Set.of(cells.flat_map(cell => DateOrder.all.filter_map(order => read_date(cell, order))))
}
