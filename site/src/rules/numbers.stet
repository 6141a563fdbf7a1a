// Finds the invoices that a bank's text quotes.
import ./invoice { Invoice }
import ./ledger { Ledger }
import ./spelling { spells, tokens, ways_to_quote }

// The rule: the text has this invoice's number, at some place where it isn't part of another one.
pub spec fn quotes(ledger: Ledger, text: Str, invoice: Invoice) -> Bool {
  parts = tokens(text)
  any start in 0..parts.size {
    any end in start + 1..=parts.size {
      spells(parts[start..end], invoice.number) and not is_overlapped(ledger, parts, start, end)
    }
  }
}

// Whether some invoice's number runs into these parts from before, or starts with them and goes on.
spec fn is_overlapped(ledger: Ledger, parts: [Text], start: Int, end: Int) -> Bool {
  any from in 0..=start {
    any to in start + 1..=parts.size {
      (from < start or to > end) and is_number(ledger, parts[from..to])
    }
  }
}

spec fn is_number(ledger: Ledger, run: [Text]) -> Bool {
  any _, it in ledger.invoices { spells(run, it.number) }
}

// However the other invoices are numbered, a reference that's just this one's number quotes it.
pub proof fn a_number_alone_is_a_quote(ledger: Ledger, text: Str, invoice: Invoice) {
  claim if tokens(text) == tokens(invoice.number) and tokens(text).size > 0 {
    quotes(ledger, text, invoice)
  }
}

// The ledger's invoices, under each run of tokens that would quote them.
pub type Numbers { invoices: Map<List<Text>, List<Invoice>> = Map(), longest: Int = 1 }
  claim @longest >= 1 and every run, _ in @invoices { run.size <= @longest }

spec fn Numbers.lists(self, invoice: Invoice) -> Bool {
  every run: List<Text> {
    if spells(run, invoice.number) { @invoices.get(run) is some(found) and found.has(invoice) }
  }
}

// It has each of the ledger's invoices, and no other number.
pub spec fn Numbers.is_of(self, ledger: Ledger) -> Bool {
  (every _, it in ledger.invoices { @lists(it) })
    and (every run, _ in @invoices { is_number(ledger, run) })
}

pub fn Numbers.new(ledger: Ledger) -> Numbers {
  claim result.is_of(ledger)

  var numbers = Numbers {}
  for _, invoice in ledger.invoices { numbers.add(invoice) }

  numbers
}

fn Numbers.add(edit self, invoice: Invoice) {
  claim @lists(invoice)
  claim every it: Invoice {
    if old @lists(it) { @lists(it) }
  }

  claim every run, _ in @invoices { (old @invoices).has(run) or spells(run, invoice.number) }

  for way in ways_to_quote(invoice.number) {
    @invoices.get_or_insert(way, []).push(invoice)
    @longest = max(@longest, way.size)
  }
}

// Reads the longest number at each place, so that "INV-101" doesn't also quote "CN-101". The ledger
// is only here for the claims.
pub fn Numbers.find_quoted(self, ledger: Ledger, text: Str, edit quoted: Set<Invoice>) {
  proved require @is_of(ledger)
  claim every it in old quoted { quoted.has(it) }
  claim every _, it in ledger.invoices {
    if quotes(ledger, text, it) { quoted.has(it) }
  }

  parts = tokens(text)
  var start = 0
  while start < parts.size {
    invariant has_all_before(start, ledger, parts, quoted)

    end = @end_of_number(parts, start)
    quoted.extend(@invoices.get(parts[start..end]) else [])

    // Every other run that starts in what's passed over is overlapped by this one.
    prove every from in start..end {
      every to in from + 1..=parts.size {
        if from > start or to < end { is_overlapped(ledger, parts, from, to) }
      }
    }

    start = end
  }
}

spec fn has_all_before(limit: Int, ledger: Ledger, parts: [Text], quoted: Set<Invoice>) -> Bool {
  every start in 0..limit {
    every end in start + 1..=parts.size {
      is_overlapped(ledger, parts, start, end) or every _, it in ledger.invoices {
        if spells(parts[start..end], it.number) { quoted.has(it) }
      }
    }
  }
}

// Where the longest number that starts here ends. If there's none, this passes over one part.
fn Numbers.end_of_number(self, parts: [Text], start: Int) -> Int {
  require 0 <= start < parts.size
  claim start < result <= parts.size
  claim result == start + 1 or @invoices.has(parts[start..result])
  claim every end in result + 1..=parts.size { not @invoices.has(parts[start..end]) }

  var end = min(start + @longest, parts.size)
  while end > start + 1 and not @invoices.has(parts[start..end]) { end -= 1 }
  end
}
