import ./helpers { day }
import ./sample { sample }

test "the sample's cards leave out what's paid, disputed or not yet due" {
  all = cards(sample(day(0)), day(0))
  expect all.map(it => "{it.name} {it.stage.name} {it.overdue} {it.days_late} {it.unmatched}") == [
    "Harbor Light Hotel attention 3155.75 71 0.00",
    "Granite Peak Outfitters final_notice 4125.50 104 0.00",
    "Bluebird Brewing called 2714.40 47 2184.40",
    "Tidewater Realty promised 2210.00 41 0.00",
    "Okafor & Reed Law called 1875.00 58 0.00",
    "Copperline Coffee attention 1148.90 22 0.00",
    "Northgate Cycles attention 1034.60 6 0.00",
    "Marlowe Books reminded 826.35 26 548.00",
    "Fieldstone Nursery attention 725.00 9 725.00",
    "Juniper Dental reminded 701.20 38 0.00",
  ]
}
