// Finds the invoices that a bank's text quotes.
import ./invoice { Invoice }
import ./ledger { Ledger }
import ./spelling { tokens, ways_to_quote }

// The ledger's invoices, under each run of tokens that would quote them.
pub type Numbers { invoices: Map<List<Text>, List<Invoice>> = Map(), longest: Int = 1 }

pub fn Numbers.new(ledger: Ledger) -> Numbers {
  var numbers = Numbers {}
  for _, invoice in ledger.invoices { numbers.add(invoice) }

  numbers
}

fn Numbers.add(edit self, invoice: Invoice) {
  for way in ways_to_quote(invoice.number) {
    @invoices.get_or_insert(way, []).push(invoice)
    @longest = max(@longest, way.size)
  }
}

// Reads the longest number at each place, so that "INV-101" doesn't also quote "CN-101".
pub fn Numbers.find_quoted(self, text: Str, edit quoted: List<Invoice>) {
  parts = tokens(text)
  var start = 0
  while start < parts.size {
    end = @end_of_number(parts, start)
    add_missing(edit quoted, @invoices.get(parts[start..end]) else [])
    start = end
  }
}

// Where the longest number that starts here ends. If there's none, this passes over one part.
fn Numbers.end_of_number(self, parts: [Text], start: Int) -> Int {
  var end = min(start + @longest, parts.size)
  while end > start + 1 and not @invoices.has(parts[start..end]) { end -= 1 }
  end
}

fn add_missing(edit quoted: List<Invoice>, more: [Invoice]) {
  for invoice in more {
    if not quoted.has(invoice) { quoted.push(invoice) }
  }
}
