// Numbers and ranges for saving. JSON writes a Nat of any length, but only reads back 5,000 digits.
// These are written just as a Nat and a Range are, and have no such limit.
import big { Nat }
import ./ranges { Range }

// A Nat that reads back from JSON at any length.
pub data LongNat { number: Nat }

pub fn LongNat.new(take number: Nat) -> LongNat { LongNat { number } }

pub LongNat is Shown, FromText {
  is_number = true
  misfit = "must be a whole number, 0 or more"

  fn text(self) -> Text { @number.decimal() }

  spec fn printed(self) -> List<u8> {
    claim is_utf8(result)

    decimal(@number.value())
  }

  fn read(text: Str) -> LongNat? {
    claim every long: LongNat {
      if text == long.printed() { result == some(long) }
    }

    LongNat(try Nat.parse_decimal(text, text.size))
  }
}

// A Range that reads back from JSON at any length.
pub data LongRange { start: LongNat, end: LongNat } where start.number.compare(end.number) <= 0

pub fn LongRange.new(range: Range) -> LongRange {
  LongRange { start: LongNat(range.start), end: LongNat(range.end) }
}

pub fn LongRange.range(self) -> Range { Range { start: @start.number, end: @end.number } }
