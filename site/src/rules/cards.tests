import ./helpers { day }
import ./sample { sample }

test "the sample's cards leave out what's paid, disputed or not yet due" {
  all = cards(sample(day(0)), day(0))
  expect all.map(it => "{it.name} {it.stage.name} {it.overdue} {it.days_late} {it.unmatched}") == [
    "Harbor Light Hotel attention 3155.75 71 0.00",
    "Granite Peak Outfitters final_notice 4125.50 104 0.00",
    "Bluebird Brewing called 2714.40 47 2184.40",
    "Tidewater Realty promised 2210.00 41 0.00",
    "Okafor & Reed Law called 1875.00 58 0.00",
    "Copperline Coffee attention 1148.90 22 0.00",
    "Northgate Cycles attention 1034.60 6 0.00",
    "Marlowe Books reminded 826.35 26 548.00",
    "Fieldstone Nursery attention 725.00 9 725.00",
    "Juniper Dental reminded 701.20 38 0.00",
  ]
}

test "a kept promise stops showing if its payment bounces, or once the debt is a new one" {
  var books = helpers.small_book()
  promise = Promise { amount: 100, pay_by: day(5) }
  books.move(helpers.acme(), :promised, day(0), promise)
  helpers.pay(edit books, "INV-101", 100)
  expect cards(books, day(0))[0].promise == :kept(promise)

  var bounced = copy books
  bounced.change_ledger(day(1), it => it.unmatch(1))
  expect cards(bounced, day(1))[0].promise is none

  helpers.pay(edit books, "INV-102", 250.50)
  helpers.pay(edit books, "INV-103", 75.25)
  expect cards(books, day(11))[0].promise is none
}
