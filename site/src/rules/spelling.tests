type Stem = abc | sun | op | birch | x | l
type Extra = the | co | corp | corporation | inc | incorporated | limited | llc | ltd | gmbh
type Extras = List<Extra> where it.size <= 2

table Gap | mark: Str {
  nothing | ""
  space   | " "
  point   | "."
  hyphen  | "-"
  comma   | ", "
  sign    | "™ "
  wide    | "\u{3000}"
}

fn written(before: [Extra], stem: Stem, after: [Extra]) -> Text {
  (before.map(it => it.name) + [stem.name] + after.map(it => it.name)).join(" ")
}

// Takes out the spaces, and puts these gaps after the first letters.
fn respaced(name: Str, gaps: [Gap]) -> Text {
  var text = ""
  for at, letter in name.replace(" ", "").bytes {
    text.add("{Char(letter)}{gaps.get(at)?.mark else ""}")
  }

  text
}

test "no spaces or punctuation make a name into another" (
  before: Extras,
  stem: Stem,
  after: Extras,
  ours: [Gap],
  theirs: [Gap],
) {
  name = written(before, stem, after)
  payer = Name(respaced(name, theirs).upper_ascii())
  expect Name(name).is_same(payer) and Name(respaced(name, ours)).is_same(payer)
}

test "filler words neither tell two names apart, nor make them the same" (
  ours: (Extras, Stem, Extras),
  theirs: (Extras, Stem, Extras),
) {
  (name, payer) = (written(ours.0, ours.1, ours.2), written(theirs.0, theirs.1, theirs.2))
  expect Name(name).is_same(Name(payer)) == (ours.1 == theirs.1)
}

table Part | written: Str {
  prefix   | "INV"
  series   | "B"
  year     | "2027"
  padded   | "001"
  short    | "15"
}

test "a number is quoted whatever stands for its hyphens" (first: Part, rest: [Part], gap: Gap) {
  parts = ([first] + rest).map(it => it.written)
  expect ways_to_quote(parts.join("-")).has(tokens(parts.join(gap.mark)))
}
