// Finds the name or the number in the books that pasted or typed text stands for.
//
// An earlier version kept names and numbers with their unusual spaces, and made their ids from
// that, so one may have a twin that looks just like it. Twins stay as they were saved, since
// joining them would change their sums. Looking text up here makes sure that there are no new ones.
import ./invoice { CustomerId, InvoiceId, customer_id, invoice_id, key_of }
import ./ledger { Ledger }
import ./spacing { tidy }

// What the books have with unusual spaces, under the key that it would have with plain ones.
pub type Twins { kept: Map<Text, Text> = Map() }

// The text as the books have it, or else with plain spaces.
pub fn Twins.find(self, written: Str) -> Text {
  plain = tidy(written)
  if @kept.is_empty() { plain } else { @kept.get(key_of(plain)) else plain }
}

// Of twins, this finds one who has something to pay, so that no second card appears. The plain one
// comes first.
pub fn Twins.of_names(ledger: Ledger) -> Twins {
  var unusual = Map<CustomerId, List<CustomerId>>(), twins = Twins {}
  for id, it in ledger.customers {
    if tidy(Text(id)) != Text(id) {
      unusual.get_or_insert(customer_id(tidy(it.name)), []).push(id)
    }
  }

  if unusual.is_empty() { return twins }
  owing = Set.of(ledger.invoices.values().filter(it => it.is_open()).map(it => it.customer))
  for plain, others in unusual {
    known = ([plain] + others).filter(it => ledger.customers.has(it))
    chosen = known.first_where(it => owing.has(it)) else known[0]
    if chosen != plain { twins.kept[Text(plain)] = ledger.name_of(chosen) }
  }

  twins
}

pub fn Twins.of_numbers(ledger: Ledger) -> Twins {
  all = ledger.invoices.map((_, it) => it.number) + ledger.credit_notes.map((_, it) => it.number)
  var twins = Twins {}
  for number in all {
    if tidy(number) == number { continue }
    plain = invoice_id(tidy(number))
    if not ledger.has_number(plain) { twins.kept[Text(plain)] = number }
  }

  twins
}

// Whom a name in a form stands for, whether or not they're in the books yet.
pub fn customer_named(ledger: Ledger, typed: Str) -> CustomerId {
  customer_id(chosen_name(ledger, typed))
}

// Gives an invoice to the customer whom a name in a form stands for.
pub fn correct_customer(edit ledger: Ledger, id: InvoiceId, typed: Str) {
  ledger.reassign_invoice(id, chosen_name(ledger, typed))
}

// A name that's just as the books have it is taken as it is, so that either twin can be chosen.
fn chosen_name(ledger: Ledger, typed: Str) -> Text {
  if ledger.customers.get(customer_id(typed))?.name == typed { return typed }
  Twins.of_names(ledger).find(typed)
}

// Whether this is the customer's name, or their twin's.
pub fn is_name_of(ledger: Ledger, customer: CustomerId, name: Str) -> Bool {
  customer == customer_id(name)
    or customer_id(tidy(ledger.name_of(customer))) == customer_id(tidy(name))
}
