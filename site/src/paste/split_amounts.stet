// Spots an amount that a comma has split, so that 1,250.00 isn't read as 1.
import ./cells { read_money }
import ./sheet { Columns, Row, Sheet }

pub fn has_split_cell(sheet: Sheet, columns: Columns, row: Row, amount_at: Int) -> Bool {
  spare = row.cells[min(sheet.header?.size else row.cells.size, row.cells.size)..]
  if spare.any(it => not it.is_blank()) { return true }
  if not sheet.is_split_at_commas { return false }

  (amount, next) = (row.cells[amount_at], (row.cells.get(amount_at + 1) else "").trim())
  is_number_next = next.get(0)?.is_digit() == true or read_money(next) is not none
  may_go_on = is_number_next and not amount.has('.')
  if sheet.header is none { return may_go_on }

  // The split may have pushed an empty cell past the end of the header.
  if not spare.is_empty() {
    return may_go_on or (amount_at > 0 and is_one_amount(row.cells[amount_at - 1], amount))
  }

  // In a line that fits, the next cell may be a sum of its own, unless it's read as something else.
  columns.values().has(amount_at + 1) and next.has('.') and is_one_amount(amount, next)
}

fn is_one_amount(left: Str, right: Str) -> Bool { read_money("{left},{right}") is not none }
