import fields
import locale
import extra/data_table { column }
import ../desk { money }
import ../paste/outcome { Outcome }
import ../paste/reading { Reading }
import ../paste/sheet { Kind, Row }
import ../rules/amounts { Money }

// Problems sort first, so that none is hidden on a later page.
table Verdict | tone: Literal {
  problem     | "danger"
  added       | "success"
  skipped     | "muted"
}

data Line {
  number: Int,
  read_as: Text,
  amount: Money? = none,
  verdict: Verdict,
  remark: Text = "New",
}

Line is fields.Fields

fn line_for(row: Row, outcome: Outcome) -> Line {
  line = Line { number: row.line, read_as: joined(row.cells), verdict: :added }
  match outcome {
    :invoice(it) => Line {
      ..line,
      read_as: joined([it.number, it.customer, "due {locale.date(it.due)}"]),
      amount: it.amount,
      remark: if it.dispute is none { "New" } else { "New, set aside as disputed" },
    }
    :credit_note(it) => Line {
      ..line,
      read_as: joined([it.number, it.customer]),
      amount: Money.units(-it.amount.units),
      remark: "New credit note",
    }
    :receipt(it) => Line {
      ..line,
      read_as: joined([locale.date(it.date), it.payer, it.reference]),
      amount: it.amount,
    }
    :skipped(remark) => Line { ..line, verdict: :skipped, remark }
    :problem(remark) => Line { ..line, verdict: :problem, remark }
  }
}

fn joined(parts: [Text]) -> Text { parts.filter(it => not it.is_blank()).join(" · ") }

// What the lines would add, as in "2 invoices and 1 credit note".
pub fn additions(kind: Kind, outcomes: [Outcome]) -> Text {
  notes = outcomes.count(it => it is :credit_note(_))
  others = outcomes.count(it => it.is_new()) - notes
  (of_kind, of_notes) = (
    others.with_noun(kind.name.trim_suffix("s"), kind.name),
    notes.with_noun("credit note", "credit notes"),
  )
  if notes == 0 { of_kind } else if others == 0 { of_notes } else { "{of_kind} and {of_notes}" }
}

pub view Preview(reading: Reading, outcomes: [Outcome]) {
  live lines = List
    .filled_by(outcomes.size, it => line_for(reading.sheet.rows[it], outcomes[it]))
    .sorted_by(it => Int(it.verdict))
  live columns = [
    column("number", "Line", width: 80),
    column("read_as", "Read as", width: 380, cell_class: "wrap"),
    column("amount", "Amount", width: 130),
    column("remark", "Result", cell_class: "wrap"),
  ]
  live table = data_table.table(@lines, line => "{line.number}", @columns, is_paged: false)

  sums = @lines.filter_map(it => it.amount)
  (others, notes) = (sums.filter(it => it > 0), sums.filter(it => it < 0))
  [problems, _, skipped] =
    Verdict.all.map(kind => @lines.count(it => it.verdict == kind)) else return

  <data_table.Table table={@table} label="Preview" style.max-height="15rem">
    view cell(line, field) {
      match field {
        "amount" => if line.amount is some(amount) { {money(amount)} }
        "remark" => <span class={line.verdict.tone}>{line.remark}</span>
        else => "{@table.cell_text(line, field)}"
      }
    }
  </data_table.Table>
  <p class="paste-summary" role="status">
    if notes.is_empty() {
      "{others.size} new, totaling {money(others.sum())}."
    } else {
      "{others.size.with_noun("new invoice", "new invoices")}, totaling {money(others.sum())}. "
      "{notes.size.with_noun("credit note", "credit notes")}, totaling {money(notes.sum().abs())}."
    }
    if skipped > 0 { " {skipped} skipped." }
    if problems > 0 { <b class="danger">" {problems} can't be added."</b> }
  </p>
}
