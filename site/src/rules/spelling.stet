// Recognizes names and invoice numbers after a payer, and then a bank, have mangled them.
import text_search
import ./spacing { is_any_space }

// Words that say nothing about which business is meant.
const filler: List<Text> = [
  "the", "and", "co", "company", "corp", "corporation", "gmbh", "inc", "incorporated", "limited",
  "llc", "llp", "ltd", "plc", "pty",
]

// Each filler word doubles a name's spellings, so any after the sixth is always left out.
const most_spellings = 64

// Shorter numbers and beginnings of names turn up too often by chance.
const shortest_bare_number = 3
const shortest_name_start = 4

type Kind = letter | digit | gap

fn kind_of(character: Char) -> Kind {
  match character {
    '0'..='9' => :digit
    '\u{2000}'..='\u{206f}' => :gap  // These are Unicode's dashes, quotes and spaces.
    'a'..='z' => :letter
    '\u{c0}'..='\u{10ffff}' if not is_any_space(character) => :letter
    else => :gap
  }
}

// Splits text into its runs of letters and of digits, without case, accents or leading zeros.
pub fn tokens(text: Str) -> List<Text> {
  runs_of(text).map(run => if run.parse_digits(10) is some(number) { "{number}" } else { run })
}

// Many banks allow no punctuation in a reference.
fn without_gaps(text: Str) -> Text { runs_of(text).join("") }

fn runs_of(text: Str) -> List<Text> {
  var runs = List<Text>(), previous = Kind.gap

  // Folding would turn the sign into the letters "tm".
  for character in text_search.fold(text.replace("™", " ")).chars {
    kind = kind_of(character)
    if kind != :gap {
      if kind != previous { runs.push("") }
      runs[runs.size - 1].push_char(character)
    }

    previous = kind
  }

  runs
}

// Whether these tokens quote an invoice's number, with its punctuation or without.
pub spec fn spells(run: [Text], number: Str) -> Bool {
  opaque
  is_all_or_end(run, tokens(number)) or is_all_or_end(run, tokens(without_gaps(number)))
}

// Whether a run is all of a number, or the three or more digits that end it.
spec fn is_all_or_end(run: [Text], whole: [Text]) -> Bool {
  (run.size > 0 and run == whole)
    or (run.size == 1 and whole.last() == run[0] and run[0].size >= 3 and run[0][0].is_digit())
}

// The ways in which a reference may quote an invoice: INV-1042 as "inv 1042", or just as "1042".
pub fn ways_to_quote(number: Str) -> List<List<Text>> {
  claim every run: List<Text> { result.has(run) == spells(run, number) }

  (parts, closed_up) = (tokens(number), tokens(without_gaps(number)))
  if parts == closed_up { all_and_end(parts) } else { all_and_end(parts) + all_and_end(closed_up) }
}

fn all_and_end(parts: [Text]) -> List<List<Text>> {
  last = parts.last() else return []
  is_enough_alone = last.size >= shortest_bare_number and last[0].is_digit()
  if is_enough_alone and parts.size > 1 { [parts, [last]] } else { [parts] }
}

pub type Name {
  // The words that aren't filler, apart and then run together.
  words: List<Text>,
  joined: Text,
  // Its letters, with each filler word either kept or left out, since "Co-op" may be "COOP".
  spellings: List<Text>,
}

// A name that's all filler, such as "The Limited", has nothing else to be known by.
pub fn Name.new(text: Str) -> Name {
  all = name_words(text)
  keeps_all = all.all(word => filler.has(word))
  var words = List<Text>(), spellings: List<Text> = [""]
  for word in all {
    longer = spellings.map(it => it + word)
    if keeps_all or not filler.has(word) {
      words.push(word)
      spellings = longer
    } else if spellings.size < most_spellings {
      spellings.append(longer)
    }
  }

  Name { joined: words.join(""), words, spellings }
}

// The text's tokens, but with initials such as "L.L.C." as the filler word that they spell.
fn name_words(text: Str) -> List<Text> {
  var words = List<Text>()
  for token in tokens(text) {
    words.push(token)
    for count in 3..=min(4, words.size) {
      initials = words[words.size - count..].join("")
      if initials.size == count and filler.has(initials) {
        words.truncate(words.size - count)
        words.push(initials)
        break
      }
    }
  }

  words
}

pub fn Name.is_same(self, other: Name) -> Bool {
  @joined != "" and @spellings.any(it => other.spellings.has(it))
}

// Whether a bank's text has this name in it, or its first word, or is the name cut short.
pub fn Name.shows_in(self, text: Name) -> Bool {
  first = @words.first() else return false
  @words.all(word => text.words.has(word))
    or (first.size >= shortest_name_start and text.words.has(first))
    or (text.joined.size >= shortest_name_start and @joined.starts_with(text.joined))
}

expect tokens("INV–001042/43, Café") == ["inv", "1042", "43", "cafe"]
expect ways_to_quote("INV-1042") == [["inv", "1042"], ["1042"]]
expect ways_to_quote("A-07") == [["a", "7"]]
expect ways_to_quote("--") == []
expect Name("The Birch Café Ltd.").is_same(Name("BIRCHCAFE"))
expect Name("A.B.C., L.L.C.").is_same(Name("ABC"))
expect not Name("The Company").is_same(Name(""))
expect Name("Acme Tools").shows_in(Name("BACS ACME 0042"))
expect Name("Northwind Traders").shows_in(Name("NORTHW"))
expect not Name("Al Fresco").shows_in(Name("AL JONES"))
