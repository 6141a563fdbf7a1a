// Which column each field of a paste is read from, and what a line has there.
import time { Date }
import ../rules/amounts { Amount, Money }
import ../rules/spacing { tidy }
import ./cells { DateOrder, guess_order, read_date, read_money }
import ./sheet { Columns, Field, Kind, Row, Sheet }
import ./split_amounts { has_split_cell }

pub data Reading { sheet: Sheet, columns: Columns, order: DateOrder }

// The guesses that the bookkeeper has overruled.
pub data Picks { columns: Map<Field, Int?> = Map(), order: DateOrder? = none }

pub data Unreadable { why: Text }

// Guesses the columns and the order of dates, except for those that have been picked. `usual` is
// the order in which the bookkeeper writes dates.
pub fn Reading.new(sheet: Sheet, kind: Kind, picks: Picks, usual: DateOrder) -> Reading {
  var columns = sheet.guess_columns(kind)
  for field, index in picks.columns {
    if index is some(chosen) { columns[field] = chosen } else { _ = columns.swap_remove(field) }
  }

  var reading = Reading { sheet, columns, order: usual }
  dates = sheet.rows.map(row => reading.cell(row, if columns.has(:due) { :due } else { :date }))
  reading.order = picks.order else guess_order(dates, usual)
  reading
}

pub fn Reading.cell(self, row: Row, field: Field) -> Text {
  index = @columns.get(field) else return ""
  tidy(row.cells.get(index) else return "")
}

pub fn Reading.required(self, row: Row, field: Field) -> Text {
  text = @cell(row, field)
  if text.is_empty() {
    fail Unreadable { why: "The {field.label.lower_ascii()} is missing" }
  }

  text
}

pub fn Reading.date(self, row: Row, field: Field) -> Date {
  read_date(@required(row, field), @order) else fail Unreadable { why: "The date can't be read" }
}

pub fn Reading.money(self, row: Row, field: Field) -> Money {
  text = @required(row, field)
  if has_split_cell(@sheet, @columns, row, @columns[field]) {
    fail Unreadable { why: "A cell seems to be split in two. Put it in quotes" }
  }

  read_money(text) else fail Unreadable { why: "The amount can't be read" }
}

pub fn as_amount(money: Money) -> Amount {
  Amount.of(money) else fail Unreadable { why: "The amount is too large" }
}

// A spreadsheet doesn't escape quotation marks, so two stray ones swallow the lines between them.
pub fn require_one_line(row: Row) {
  if row.cells.any(it => it.has('\t') and it.has('\n')) {
    fail Unreadable { why: "A quotation mark has joined this line to the next. Remove it" }
  }
}
