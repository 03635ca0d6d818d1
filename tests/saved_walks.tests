import arrangements { LongRange, Range }
import big { Nat }
import json { Json }
import ../test/helpers/nats { nat }
import ../test/helpers/saving { Progress, load, save }
import ./checks

test "a long walk is saved and resumed" {
  (size, digits) = each((1_775, 4_999), (1_776, 5_002), (2_000, 5_736))
  orders = arrangements.orderings(size)
  expect orders.total.decimal().size == digits
  expect saving.mismatch_on_resuming(orders) is none
}

data LongRest is Json { rest: LongRange }

test "a walk in dictionary order is resumed from just its rest" {
  hands = arrangements.selections(52, 5)
  var walk = hands.walk(hands.share(2, 8))
  for _ in 0..1_000 { expect walk.advance() }
  expect walk.current == [2, 18, 37, 41, 44]

  text = json.encode(LongRest { rest: LongRange(walk.rest()) })
  expect text == `{"rest":{"start":"650740","end":"974610"}}`
  var resumed = hands.walk(json.decode<LongRest>(text).rest.range())
  expect resumed.advance() and resumed.current == [2, 18, 37, 41, 45]
}

// Returns a number of up to 65,535 bits, which is nearly 20,000 digits.
fn some_number(bits: u16, seed: u64) -> Nat { checks.some_index(nat(1).shl(bits), Int(seed >> 1)) }

test "whatever is saved reads back exactly" (seed: u64, bits: [u16; 4], count: u8) {
  listed = bits[..count % 3].map(length => some_number(length, seed))
  start = some_number(bits[2], seed)
  rest = Range { start, end: start.add(some_number(bits[3], seed)) }
  progress = Progress { seed, listed, rest }
  expect load(save(progress)) == progress
}

data JustRest is Json { rest: Range }

expect json.decode<JustRest>(`{"rest":{"start":"2","end":"9"}}`).rest == checks.range(2, 9)

test "a plain number stops being readable after 5,000 digits, and its text can still be loaded" {
  digits = each(1, 5_000, 5_001)
  long = try nat(10).pow(digits).checked_sub(nat(1))
  progress = Progress { seed: 1, listed: [long], rest: Range { start: nat(2), end: long } }
  text = json.encode(progress)
  expect text == save(progress) and load(text) == progress
  expect json.try_decode<Progress>(text) == if digits <= 5_000 { some(progress) } else { none }
}

test "numbers without quotes are loaded too, as plain ones are" {
  text = `{"seed":1,"listed":[5],"rest":{"start":2,"end":9}}`
  expect load(text) == json.decode<Progress>(text)
}

fn saved_with_digits(digits: Int) -> Text {
  start = nat(10).pow(digits - 1)
  save(Progress { seed: 123, listed: [start], rest: Range { start, end: start.add(start) } })
}

test "saved text that's cut short gives an error" {
  text = saved_with_digits(each(3, 6_000))
  for end in 0..text.size by 1 + text.size / 100 {
    expect load(text[..end]) fails json.Error { .. }
  }

  expect load(text[..text.size - 1]) fails json.Error { .. }
}

test "saved text with something else for a digit gives an error" {
  text = saved_with_digits(each(3, 6_000))
  other = each("x", "e", "E", "O", "_", ".", "é")
  for at in 0..text.size by 1 + text.size / 100 {
    if text[at].is_digit() {
      expect load("{text[..at]}{other}{text[at + 1..]}") fails json.Error { .. }
    }
  }
}

test "a saved range that ends before it starts, or has no number at one end, gives an error" {
  start = each("10", "9".repeat(6_000), "", "-1", "+1", " 1")
  text = `{"seed":1,"listed":[],"rest":{"start":"START","end":"9"}}`.replace("START", start)
  expect load(text) fails json.Error { .. }
}
