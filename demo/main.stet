// A program that uses the package. A session pool has a bug that only some orders of calls reach.
// Four workers share out every order, and the first bad one is reproduced from its number alone.
import arrangements { Kinds, Range, Space }
import big { Nat }
import parallel

// The bug: a flush is lost if it comes when exactly four sessions are open.
fn loses_a_flush(calls: [Text]) -> Bool {
  var open = 0
  for call in calls {
    if call == "flush" and open == 4 { return true }
    if call == "open" { open += 1 }
    if call == "close" and open > 0 { open -= 1 }
  }

  false
}

// Returns the index of the first order in this range that shows the bug.
fn search(orders: Space, calls: Kinds<Text>, range: Range) -> Nat? {
  var walk = orders.walk(range)
  while walk.advance() {
    if loses_a_flush(calls.items(walk.current)) { return orders.rank(walk.current) }
  }

  none
}

fn main() {
  calls = Kinds<Text>.of(
    "open open open open flush flush close close close close".words().map(word => "{word}")
  )
  orders = arrangements.orderings_with_repeats(calls.counts)
  Console.print("The ten calls have {orders.total} different orders.")

  ranges = orders.split(4)
  findings = parallel.map(ranges, range => search(orders, calls, range))
  for worker, range in ranges {
    outcome = if findings[worker] is some(index) { "order {index} fails" } else { "all pass" }
    Console.print("Worker {worker} has {range.size()} from {range.start}: {outcome}")
  }

  if findings.filter_map(finding => finding).first() is some(index) {
    Console.print("Order {index} is: {calls.items(orders.unrank(index)).join(" ")}")
  }

  // The same calls work when there are far too many arrangements to list.
  test_orders = arrangements.orderings(1_000)
  Console.print(
    "The number of ways to order 1000 tests has {test_orders.total.decimal().size} digits."
  )
  start = test_orders.unrank(test_orders.share(5, 1_009).start)
  Console.print("Machine 5 of 1009 starts with the tests {start[..6]}.")
}
