// Ways to divide a lump sum among invoices.
import ./invoice { Invoice }
import ./amounts { Amount, Money }
import ./receipt { Share }

// Every combination of this many invoices can be tried without the page pausing.
const most_to_combine = 14

// Pays each invoice in turn, until the money runs out.
pub fn spread(sum: Money, invoices: [Invoice]) -> List<Share> {
  var shares = List<Share>(), left = sum
  for invoice in invoices {
    amount = Amount.of(min(left, invoice.balance())) else continue
    shares.push(Share { invoice: invoice.id, amount })
    left -= amount
  }

  shares
}

// Finds sets of invoices whose balances make up the sum exactly, with the likeliest first. It finds
// enough of them to tell one answer from several, and not all that there are.
pub fn exact_sets(sum: Money, oldest_first: [Invoice]) -> List<List<Invoice>> {
  cents = oldest_first.map(it => it.balance().units)
  var sets = Set<List<Int>>(), running_total = 0
  for index, balance in cents {
    running_total += balance
    if balance == sum.units { sets.add([index]) }
    if running_total == sum.units { sets.add(List.filled_by(index + 1, it => it)) }
  }

  for set in combinations(cents[..min(cents.size, most_to_combine)], sum.units) { sets.add(set) }

  var found = List<List<Invoice>>()
  for set in sets { found.push(set.map(index => oldest_first[index])) }

  found
}

// Up to two lists of positions whose numbers add up to the target. The numbers are all positive.
fn combinations(numbers: [Int], target: Int) -> List<List<Int>> {
  if target == 0 { return [[]] }
  if target < 0 or numbers.sum() < target { return [] }

  last = numbers.size - 1
  var found = combinations(numbers[..last], target)
  if found.size < 2 {
    for rest in combinations(numbers[..last], target - numbers[last]) { found.push(rest + [last]) }
  }

  found.truncate(2)
  found
}

type Small = Int where 1 <= it <= 20

test "combinations agrees with trying every subset" (numbers: [Small; 7], target: u8) {
  all = numbers.map(it => Int(it))
  var ways = 0
  for mask in 0..128 {
    var total = 0
    for bit, number in all { total += number * ((mask >> bit) & 1) }
    if total == target { ways += 1 }
  }

  found = combinations(all, target)
  expect Set.of(found).size == min(ways, 2)
  expect found.all(set => set.sum(index => all[index]) == target)
}
