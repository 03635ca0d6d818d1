// Lemmas about steps.
part of steps

spec fn Step.joins(self, first: Step, next: Step) -> Bool {
  @below == first.below * next.whole + first.weight * next.below
    and @weight == first.weight * next.weight
    and @whole == first.whole * next.whole
}

proof fn joined_step_divides(first: Step, next: Step, both: Step, kept: Int) {
  spec between = kept * next.whole / next.weight

  require both.joins(first, next), next.divides(kept), first.divides(between)

  claim both.divides(kept)
    and kept * both.whole / both.weight == between * first.whole / first.weight
  claim kept * both.below / both.weight
    == kept * next.below / next.weight + between * first.below / first.weight

  all = between * first.whole / first.weight
  (near, far) = (kept * next.below / next.weight, between * first.below / first.weight)
  prove between * next.weight == kept * next.whole and near * next.weight == kept * next.below
  prove all * first.weight == between * first.whole and far * first.weight == between * first.below
  numbers.exact_quotient(kept * both.whole, all, both.weight)
}

// One spare limb has room for a step's effect on the count, and the index stays below that.
proof fn step_fits(step: Step, count: [u64], index: Int) {
  spec kept = limbs_value(count)

  require count.last() == 0, 0 <= index < kept, step.divides(kept)

  claim 0
    <= index + kept * step.below / step.weight
    < kept * step.whole / step.weight
    < words.place(count.size)

  big.prefix_value_step(count, count.size - 1)
  words.spare_limb_is_enough(count[..count.size - 1], step.whole, step.weight)
}

spec fn Step.leads(self, from: Progress, to: Progress) -> Bool {
  from.narrows_to(to, @below, @weight, @whole)
}

// True if each step leads from one mark to the next.
spec fn lead_through(steps: [Step], marks: [Progress]) -> Bool {
  marks.size == steps.size + 1 and every at, step in steps { step.leads(marks[at], marks[at + 1]) }
}

proof fn joined_step_leads(
  first: Step,
  next: Step,
  both: Step,
  from: Progress,
  between: Progress,
  to: Progress,
) {
  require both.joins(first, next), first.leads(from, between), next.leads(between, to)
  claim both.leads(from, to)

  prove to.ways * next.whole * first.whole == between.ways * first.whole * next.weight
}

proof fn leads_back(step: Step, from: Progress, to: Progress) {
  require step.leads(from, to)
  claim step.divides(to.ways) and to.ways * step.whole / step.weight == from.ways
  claim to.ways * step.below / step.weight == to.passed - from.passed
}

proof fn part_is_in_range(part: Int, unit: Int, left: Int) {
  require left >= 1, 0 <= part < unit * left
  claim unit >= 1 and 0 <= part / unit < left
}

proof fn narrows_further(
  from: Progress,
  now: Progress,
  next: Progress,
  step: Step,
  below: Int,
  unit: Int,
  whole: Int,
  part: Int,
) {
  require unit >= 1,
    part >= below,
    from.narrows_to(now, below, unit * step.whole, whole),
    step.leads(now, next)
  require step.below <= (part - below) / unit < step.below + step.weight
  claim from.narrows_to(next, below + step.below * unit, step.weight * unit, whole)
  claim below + step.below * unit
    <= part
    < below + step.below * unit + step.weight * unit
    <= below + unit * step.whole
}

proof fn offset_stays_inside(
  from: Progress,
  to: Progress,
  below: Int,
  weight: Int,
  whole: Int,
  part: Int,
  offset: Int,
) {
  require whole >= 1,
    from.ways >= 1,
    from.narrows_to(to, below, weight, whole),
    0 <= below <= part < below + weight <= whole
  require part * from.ways <= offset * whole < (part + 1) * from.ways

  spec passed = to.passed - from.passed
  claim 0 <= passed and 0 <= offset - passed < to.ways <= from.ways
  claim from.ways * weight % whole == 0 and from.ways * weight / whole == to.ways
  claim from.ways * below % whole == 0 and from.ways * below / whole == passed
}

proof fn guess_is_low(
  offset: [u64],
  count: [u64],
  shift: Int,
  top_offset: Int,
  top_count: Int,
  whole: Int,
  guess: Int,
) {
  require offset.size == count.size,
    words.is_top_of(top_offset, offset, shift),
    words.is_top_of(top_count, count, shift)
  require guess >= 0, whole >= 0, guess * (top_count + 1) <= top_offset * whole
  claim guess * limbs_value(count) <= limbs_value(offset) * whole

  (scale, end) = (words.two_to(shift) * (1 << 63), words.place(count.size))
  scaling_keeps_order(limbs_value(count) * scale, (top_count + 1) * end, guess)
  scaling_keeps_order(guess * (top_count + 1), top_offset * whole, end)
}
