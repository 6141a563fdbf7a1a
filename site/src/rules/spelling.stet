// Recognizes names and invoice numbers after a payer, and then a bank, have mangled them.
import text_search

// Words that say nothing about which business is meant.
const filler: List<Text> = [
  "the", "and", "co", "company", "corp", "gmbh", "inc", "limited", "llc", "llp", "ltd", "plc",
  "pty",
]

// Shorter numbers and beginnings of names turn up too often by chance.
const shortest_bare_number = 3
const shortest_name_start = 4

type Kind = letter | digit | gap

fn kind_of(character: Char) -> Kind {
  match character {
    '0'..='9' => :digit
    '\u{2000}'..='\u{206f}' => :gap  // These are Unicode's dashes, quotes and spaces.
    'a'..='z' | '\u{c0}'..='\u{10ffff}' => :letter
    else => :gap
  }
}

// Splits text into its runs of letters and of digits, without case, accents or leading zeros.
pub fn tokens(text: Str) -> List<Text> {
  var runs = List<Text>(), previous = Kind.gap
  for character in text_search.fold(text).chars {
    kind = kind_of(character)
    if kind != :gap {
      if kind != previous { runs.push("") }
      runs[runs.size - 1].push_char(character)
    }

    previous = kind
  }

  runs.map(run => if run.parse_digits(10) is some(number) { "{number}" } else { run })
}

// Whether these tokens are all of an invoice's number, or the three or more digits that end it.
pub spec fn spells(run: [Text], number: Str) -> Bool {
  whole = tokens(number)
  (run.size > 0 and run == whole)
    or (run.size == 1 and whole.last() == run[0] and run[0].size >= 3 and run[0][0].is_digit())
}

// The ways in which a reference may quote an invoice: INV-1042 as "inv 1042", or just as "1042".
pub fn ways_to_quote(number: Str) -> List<List<Text>> {
  claim every run: List<Text> { result.has(run) == spells(run, number) }

  parts = tokens(number)
  last = parts.last() else return []
  is_enough_alone = last.size >= shortest_bare_number and last[0].is_digit()
  if is_enough_alone and parts.size > 1 { [parts, [last]] } else { [parts] }
}

pub type Name { words: List<Text>, joined: Text }

// A name that's all filler, such as "The Limited", has nothing else to be known by.
pub fn Name.new(text: Str) -> Name {
  all = tokens(text)
  telling = all.filter(word => not filler.has(word))
  words = if telling.is_empty() { all } else { telling }
  Name { joined: words.join(""), words }
}

pub fn Name.is_same(self, other: Name) -> Bool { @joined != "" and @joined == other.joined }

// Whether a bank's text has this name in it, or its first word, or is the name cut short.
pub fn Name.shows_in(self, text: Name) -> Bool {
  first = @words.first() else return false
  @words.all(word => text.words.has(word))
    or (first.size >= shortest_name_start and text.words.has(first))
    or (text.joined.size >= shortest_name_start and @joined.starts_with(text.joined))
}

expect tokens("INV–001042/43, Café") == ["inv", "1042", "43", "cafe"]
expect ways_to_quote("INV-1042") == [["inv", "1042"], ["1042"]]
expect ways_to_quote("A-07") == [["a", "7"]]
expect ways_to_quote("--") == []
expect Name("The Birch Café Ltd.").is_same(Name("BIRCHCAFE"))
expect not Name("The Company").is_same(Name(""))
expect Name("Acme Tools").shows_in(Name("BACS ACME 0042"))
expect Name("Northwind Traders").shows_in(Name("NORTHW"))
expect not Name("Al Fresco").shows_in(Name("AL JONES"))
