// Converts between an index and the choices that lead to its arrangement.
//
// Neighboring choices' fractions are multiplied together for as long as they fit in a word, so one
// pass over the long numbers serves several choices.
import big { Nat, limbs_value }
import ../rules/numbers
import ../rules/order
import ./choices { Choice, Chooser, Progress }
import ./digits { to_int }
import ./words { Factor, Word }

part proofs/steps

// One choice, or several in a row. If the arrangements that were possible are cut into `whole`
// equal parts, it passes over the first `below` of them, and keeps the next `weight`.
pub data Step { below: Word, weight: Factor, whole: Factor } where below + weight <= whole

// True if the step can lead to this many arrangements, from a whole number of them.
pub spec fn Step.divides(self, kept: Int) -> Bool {
  kept * @whole % @weight == 0 and kept * @below % @weight == 0
}

const no_choice = Step { below: 0, weight: 1, whole: 1 }

inline fn Step.of(choice: Choice, left: Factor) -> Step {
  Step { below: to_int(choice.below), weight: to_int(choice.weight), whole: left }
}

// Returns the step that has the effect of this one and then `next`, if it fits in a word.
inline fn Step.then(self, next: Step) -> Step? {
  claim if result is some(both) { both.joins(self, next) }

  whole = try words.joined(@whole, next.whole)
  Step { below: @below * next.whole + @weight * next.below, weight: @weight * next.weight, whole }
}

// Ranks an arrangement from its last choice back to its first, so the numbers start short and grow.
// `count` is how many ways there were to make the choices seen so far, and `index` is the position
// of this way among them. Neither includes `pending` yet.
pub type Ranker { index: List<u64> = [0], count: List<u64> = [1], pending: Step = no_choice }

// The count and the index, once they include `pending`.
pub spec fn Ranker.ways(self) -> Int { limbs_value(@count) * @pending.whole / @pending.weight }

pub spec fn Ranker.position(self) -> Int {
  limbs_value(@index) + limbs_value(@count) * @pending.below / @pending.weight
}

pub spec fn Ranker.is_exact(self) -> Bool {
  @index.size == @count.size
    and limbs_value(@index) < limbs_value(@count)
    and @pending.divides(limbs_value(@count))
}

pub fn Ranker.new() -> Ranker {
  claim result.is_exact() and result.ways() == 1 and result.position() == 0

  Ranker {}
}

pub inline fn Ranker.prepend(edit self, step: Step) {
  spec before = old self
  claim if before.is_exact() and step.divides(before.ways()) {
    @is_exact()
      and @ways() == before.ways() * step.whole / step.weight
      and @position() == before.position() + before.ways() * step.below / step.weight
  }

  if step.then(@pending) is some(both) {
    proof if before.is_exact() and step.divides(before.ways()) {
      joined_step_divides(step, @pending, both, limbs_value(@count))
    }

    @pending = both
  } else {
    @flush()
    @pending = step
  }
}

fn Ranker.flush(edit self) {
  spec before = old self
  claim if before.is_exact() {
    @index.size == @count.size
      and before.position() < before.ways()
      and limbs_value(@count) == before.ways()
      and limbs_value(@index) == before.position()
  }

  Step { below, weight, whole } = replace(edit @pending, no_choice)
  if @count.last() != 0 {
    proof big.value_after_push(@count, 0)
    proof big.value_after_push(@index, 0)
    @count.push(0)
    @index.push(0)
  }

  proof if before.is_exact() { step_fits(before.pending, @count, limbs_value(@index)) }
  words.rescale(edit @count, whole, edit @index, below, weight, :add)
}

pub fn Ranker.index(take self) -> Nat {
  claim if (old self).is_exact() { result.value() == (old self).position() }

  @flush()
  Nat.from_limbs(@index)
}

// Returns the number of arrangements, which is the same whichever one was ranked.
pub fn Ranker.total(take self) -> Nat {
  claim if (old self).is_exact() { result.value() == (old self).ways() }

  @flush()
  Nat.from_limbs(@count)
}

pub simd fn rank<C: Chooser>(take chooser: C, choices: Size, arrangement: [Int]) -> Nat {
  spec shape = (old chooser).shape()
  spec is_valid = (old chooser).is_start(choices) and shape.has(arrangement)
  claim if is_valid { result.value() == shape.index_of(arrangement) }

  proof if is_valid { order.every_index_is_below_the_count(shape, arrangement) }
  var batches = List<Step>(), batch = no_choice
  spec var now = Progress { left: choices, passed: 0, ways: shape.count([]) }
  spec var marks: [Progress] = [now]
  for made in 0..choices {
    invariant marks.size == batches.size + 1 and marks[0].passed == 0 and chooser.shape() == shape
    invariant if is_valid {
      chooser.progress(arrangement) == now
        and now.left == choices - made
        and chooser.can_follow(arrangement)
        and lead_through(batches, marks)
        and batch.leads(marks[batches.size], now)
    }

    step = Step.of(chooser.follow(arrangement), choices - made)
    spec next = chooser.progress(arrangement) else now
    if batch.then(step) is some(longer) {
      proof if is_valid {
        joined_step_leads(batch, step, longer, marks[batches.size], now, next)
      }

      batch = longer
    } else {
      batches.push(batch)
      spec marks = marks + [now]
      batch = step
    }

    spec now = next
  }

  var ranker = Ranker()
  proof if is_valid { leads_back(batch, marks[batches.size], now) }
  ranker.prepend(batch)
  for at, earlier in reverse batches {
    invariant if is_valid {
      ranker.is_exact()
        and ranker.ways() == marks[at].ways
        and ranker.position() == now.passed - marks[at].passed
    }

    proof if is_valid { leads_back(earlier, marks[at], marks[at + 1]) }
    ranker.prepend(earlier)
  }

  ranker.index()
}

// Makes the choices that lead to the arrangement at `index`.
pub simd fn unrank<C: Chooser>(
  take chooser: C,
  choices: Size,
  total: Nat,
  index: Nat,
  edit arrangement: [Int],
) {
  spec shape = (old chooser).shape()
  spec is_valid = (old chooser).is_start(choices)
    and 0 <= shape.length() <= old arrangement.size
    and index.value() < total.value()
    and total.value() == shape.count([])
  claim if is_valid { shape.is_at(arrangement[..shape.length()], index.value()) }

  var count = copy total.limbs, offset = index.low_limbs(total.limbs.size), left = choices
  proof big.limb_place_value(count.size)
  spec var now = Progress { left: choices, passed: 0, ways: total.value() }
  while left > 0 {
    invariant chooser.shape() == shape and offset.size == count.size
    invariant if is_valid {
      chooser.progress(arrangement) == now
        and now.left == left
        and limbs_value(count) == now.ways
        and limbs_value(offset) == index.value() - now.passed
        and limbs_value(offset) < now.ways
    }

    // The wholes don't depend on the choices, so a batch's product is known before it's chosen.
    (whole, end) = words.falling_batch(left)

    // Every boundary in this batch is a multiple of 1/whole, so one word decides all its choices.
    part = part_of(offset, count, whole)
    var below = 0, weight = whole
    spec from = now
    spec var kept = 1

    while left > end {
      invariant chooser.shape() == shape
        and left >= end
        and weight == kept * words.falling(left, end)
      invariant if is_valid {
        chooser.progress(arrangement) == now
          and now.left == left
          and 0 <= below <= part < below + weight <= whole
          and from.narrows_to(now, below, weight, whole)
      }

      unit = weight / left
      proof numbers.exact_quotient(weight, kept * words.falling(left - 1, end), left)
      proof if is_valid { part_is_in_range(part - below, unit, left) }
      step = Step.of(chooser.choose((part - below) / unit, edit arrangement), left)
      spec next = chooser.progress(arrangement) else now
      proof if is_valid {
        narrows_further(from, now, next, step, below, unit, whole, part)
      }

      below += step.below * unit
      weight = step.weight * unit
      left -= 1
      spec kept *= step.weight
      spec now = next
    }

    proof big.value_upper_bound(count)
    proof if is_valid {
      offset_stays_inside(from, now, below, weight, whole, part, limbs_value(offset))
    }

    words.rescale(edit count, weight, edit offset, below, whole, :subtract)
    words.trim(edit count)
    proof big.value_upper_bound(count)
    proof if is_valid { words.low_limbs_are_enough(offset, count.size) }
    offset.truncate(count.size)
  }
}

// Returns offset * whole / count, rounded down. The offset is below the count, and has as many
// limbs.
fn part_of(offset: [u64], count: [u64], whole: Factor) -> Word {
  proved require offset.size == count.size
  claim result * limbs_value(count)
    <= limbs_value(offset) * whole
    < (result + 1) * limbs_value(count)

  // This guess rounds the offset down and the count up, so it's never too high.
  shift = count[count.size - 1].leading_zeros()
  (top_offset, top_count) = (words.top_bits(offset, shift), words.top_bits(count, shift))
  var (guess, _) = top_offset.mul_high(u64(whole)).div_wide(top_offset *% u64(whole), top_count + 1)
  proof guess_is_low(offset, count, shift, top_offset, top_count, whole, guess)
  while not words.is_product_less(offset, whole, count, Int(guess) + 1) { guess += 1 }

  Int(guess)
}
