// Makes every kind of space count as a plain one.
//
// An earlier version kept names and numbers with their unusual spaces, and made their ids from
// that. They stay as they were saved, since joining twins would change their sums. So what's pasted
// or typed is tidied, and then spelled as the books already spell it, before it's made an id.
import unicode
import ./invoice { CustomerId, InvoiceId, customer_id, invoice_id }
import ./ledger { Ledger }

// The last three have no width.
pub fn is_any_space(character: Char) -> Bool {
  character.is_space() or character is '\u{200b}' | '\u{2060}' | '\u{feff}'
}

// Leaves one plain space between words, and none around them.
pub fn tidy(text: Str) -> Text {
  unicode.split_where(text, is_any_space).filter(it => not it.is_empty()).join(" ")
}

// What the books have with unusual spaces, under the id that it would have with plain ones.
pub type Spellings { names: Map<CustomerId, Text>, numbers: Map<InvoiceId, Text> }

pub fn Spellings.new(ledger: Ledger) -> Spellings {
  Spellings { names: unusual_names(ledger), numbers: unusual_numbers(ledger) }
}

pub fn Spellings.name(self, tidied: Str) -> Text { @names.get(customer_id(tidied)) else tidied }
pub fn Spellings.number(self, tidied: Str) -> Text { @numbers.get(invoice_id(tidied)) else tidied }

// A name that's just as the books have it is taken as it is, so that either twin can be chosen.
pub fn spelled_as_in(ledger: Ledger, typed: Str) -> Text {
  if ledger.customers.get(customer_id(typed))?.name == typed { return typed }
  unusual_names(ledger).get(customer_id(tidy(typed))) else tidy(typed)
}

// Whether this is the customer's name, or their twin's.
pub fn is_name_of(ledger: Ledger, customer: CustomerId, name: Str) -> Bool {
  customer == customer_id(name)
    or customer_id(tidy(ledger.name_of(customer))) == customer_id(tidy(name))
}

// Of twins, it's one who has something to pay, so that no second card appears. The plain one comes
// first.
fn unusual_names(ledger: Ledger) -> Map<CustomerId, Text> {
  var twins = Map<CustomerId, List<CustomerId>>(), names = Map<CustomerId, Text>()
  for id, it in ledger.customers {
    if tidy(Text(id)) != Text(id) { twins.get_or_insert(customer_id(tidy(it.name)), []).push(id) }
  }

  if twins.is_empty() { return names }
  owing = Set.of(ledger.invoices.values().filter(it => it.is_open()).map(it => it.customer))
  for plain, unusual in twins {
    known = ([plain] + unusual).filter(it => ledger.customers.has(it))
    chosen = known.first_where(it => owing.has(it)) else known[0]
    if chosen != plain { names[plain] = ledger.name_of(chosen) }
  }

  names
}

fn unusual_numbers(ledger: Ledger) -> Map<InvoiceId, Text> {
  all = ledger.invoices.map((_, it) => it.number) + ledger.credit_notes.map((_, it) => it.number)
  var numbers = Map<InvoiceId, Text>()
  for number in all {
    if tidy(number) == number { continue }
    plain = invoice_id(tidy(number))
    if not ledger.has_number(plain) { numbers[plain] = number }
  }

  numbers
}
