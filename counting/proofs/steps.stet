// Lemmas about steps.
part of steps

spec fn Step.joins(self, first: Step, next: Step) -> Bool {
  @below == first.below * next.whole + first.weight * next.below
    and @weight == first.weight * next.weight
    and @whole == first.whole * next.whole
}

proof fn joined_step_divides(first: Step, next: Step, both: Step, kept: Int) {
  spec between = kept * next.whole / next.weight

  require both.joins(first, next), next.divides(kept), first.divides(between)

  claim both.divides(kept)
    and kept * both.whole / both.weight == between * first.whole / first.weight
  claim kept * both.below / both.weight
    == kept * next.below / next.weight + between * first.below / first.weight

  all = between * first.whole / first.weight
  (near, far) = (kept * next.below / next.weight, between * first.below / first.weight)
  prove between * next.weight == kept * next.whole and near * next.weight == kept * next.below
  prove all * first.weight == between * first.whole and far * first.weight == between * first.below
  numbers.exact_quotient(kept * both.whole, all, both.weight)
  numbers.exact_quotient(kept * both.below, near + far, both.weight)
}

// One spare limb has room for a step's effect on the count, and the index stays below that.
proof fn step_fits(step: Step, count: [u64], index: Int) {
  spec kept = limbs_value(count)

  require count.last() == 0, 0 <= index < kept, step.divides(kept)

  claim 0
    <= index + kept * step.below / step.weight
    < kept * step.whole / step.weight
    < words.place(count.size)

  big.prefix_value_step(count, count.size - 1)
  words.spare_limb_is_enough(count[..count.size - 1], step.whole, step.weight)
  scaling_keeps_order(step.below + step.weight, step.whole, kept)
  scaling_keeps_order(
    kept + kept * step.below / step.weight,
    kept * step.whole / step.weight,
    step.weight,
  )
}
