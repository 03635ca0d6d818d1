import arrangements { Range }
import big { Nat }
import json { Json }
import ./checks
import ./plain { nat }

// All that it takes to resume a shuffled walk.
data Progress { seed: u64, listed: List<Nat>, rest: Range }

Progress is Json

fn save(progress: Progress) -> Text { json.encode(progress) }

fn load(text: Str) -> Progress { json.decode<Progress>(text) }

test "a long walk is saved and resumed" {
  (size, digits) = each((1_775, 4_999), (1_776, 5_002), (2_000, 5_736))
  orders = arrangements.orderings(size)
  expect orders.total.decimal().size == digits

  shuffle = orders.shuffle_starting_with(1, [try orders.total.checked_sub(nat(1))])
  var walk = shuffle.walk(orders.share(1, 4))
  expect walk.advance()
  progress = Progress { seed: shuffle.seed, listed: shuffle.listed, rest: walk.rest() }
  loaded = load(save(progress))
  expect loaded == progress

  again = orders.shuffle_starting_with(loaded.seed, loaded.listed)
  var resumed = again.walk(loaded.rest)
  expect resumed.advance() and walk.advance()
  expect resumed.position == plain.quotient(orders.total, nat(4)).add(nat(1))
  expect resumed.current == walk.current
}

// Returns a number of up to 65,535 bits, which is nearly 20,000 digits.
fn some_number(bits: u16, seed: u64) -> Nat { checks.some_index(nat(1).shl(bits), Int(seed >> 1)) }

test "whatever is saved reads back exactly" (seed: u64, bits: [u16; 4], count: u8) {
  listed = bits[..count % 3].map(length => some_number(length, seed))
  start = some_number(bits[2], seed)
  rest = Range { start, end: start.add(some_number(bits[3], seed)) }
  progress = Progress { seed, listed, rest }
  expect load(save(progress)) == progress
}
