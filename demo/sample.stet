// A program that uses a shuffle. A suite of 52 tests has a bug that only some orders reach. Four
// workers share out a sample of the orders, and a bad one is reproduced from its index alone.
import arrangements { Range, Shuffle }
import big { Nat }
import parallel

data Finding { position: Nat, index: Nat }

// The bug: test 7 fails if it runs directly after test 31.
fn suite_fails(order: [Int]) -> Bool {
  any at in 1..order.size { order[at - 1] == 31 and order[at] == 7 }
}

fn search(shuffle: Shuffle, share: Range) -> Finding? {
  var walk = shuffle.walk(share)
  while walk.advance() {
    if suite_fails(walk.current) {
      return Finding { position: walk.position, index: walk.index }
    }
  }

  none
}

fn main() {
  orders = arrangements.orderings(52)
  shuffle = orders.shuffle(2027)
  shares = shuffle.sample(Nat.from_u64(200)).split(4)
  findings = parallel.map(shares, share => search(shuffle, share))
  for worker, finding in findings {
    outcome = if finding is some(found) { "position {found.position} fails" } else { "all pass" }
    Console.print("Worker {worker}: {outcome}")
  }

  // This needs neither the seed nor the shuffle.
  if findings.filter_map(finding => finding).first() is some(found) {
    Console.print("Order {found.index}")
    Console.print("Fails again: {suite_fails(orders.unrank(found.index))}")
  }
}
