// Reads what a list's Status column says of an invoice.
import unicode

pub type Status = nothing_to_pay | disputed | to_be_paid

// The whole text has to be known, since "Paid?" and "Paid 3 Feb" may or may not leave a debt.
pub fn read_status(cell: Str) -> Status? { status_named(closed_up(cell)) }

// A cell with only a dash in it is a blank.
pub fn is_status_word(cell: Str) -> Bool { closed_up(cell) != "" and read_status(cell) is not none }

fn closed_up(cell: Str) -> Text {
  unicode.split_where(cell, is_space_or_hyphen).join("").lower_ascii()
}

// A spreadsheet may have put a soft hyphen or a dash in place of a plain hyphen.
fn is_space_or_hyphen(character: Char) -> Bool {
  character.is_space() or character is '-' | '\u{ad}' | '\u{2010}'..='\u{2015}'
}

// README.md lists these too.
table status_named(without_gaps: Str) -> Status? {
  "paid" or "paidinfull" or "fullypaid"      => :nothing_to_pay
  "settled" or "closed" or "writtenoff"      => :nothing_to_pay
  "void" or "voided" or "draft"              => :nothing_to_pay
  "cancelled" or "canceled"                  => :nothing_to_pay
  "disputed" or "indispute"                  => :disputed
  "" or "open" or "unpaid" or "notpaid"      => :to_be_paid
  "outstanding" or "due" or "notdue"         => :to_be_paid
  "overdue" or "pastdue" or "late"           => :to_be_paid
  "sent" or "viewed" or "approved"           => :to_be_paid
  "authorised" or "authorized"               => :to_be_paid
  "awaitingpayment"                          => :to_be_paid
  "partial" or "partpaid" or "partiallypaid" => :to_be_paid
  else                                       => none
}
