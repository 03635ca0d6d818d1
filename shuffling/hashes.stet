// The hash behind a shuffle. README.md gives it to users as part of the recipe, so it can't change.
import big { Nat, limbs_value }
import ../counting/words
import ../rules/recipe

// Returns output number `n`, counting from 0, of SplitMix64 with this seed.
pub inline fn mix(seed: u64, n: u64) -> u64 {
  a = seed +% (n +% 1) *% 0x9e37_79b9_7f4a_7c15
  b = (a ^ (a >> 30)) *% 0xbf58_476d_1ce4_e5b9
  c = (b ^ (b >> 27)) *% 0x94d0_49bb_1331_11eb
  c ^ (c >> 31)
}

// Mixes each of the number's words into the seed, from the lowest up.
pub fn hash(seed: u64, number: Nat) -> u64 {
  claim result == recipe.hash(seed, number.value())

  var state = seed
  for at, word in number.limbs {
    invariant recipe.hash(state, limbs_value(number.limbs[at..]))
      == recipe.hash(seed, number.value())

    proof words.trimmed_is_positive(number.limbs[at..])
    state = mix(state, word)
  }

  state
}

// Returns the number whose words, from the lowest up, are the seed's first outputs.
pub fn noise(seed: u64, size: Size) -> Nat {
  claim result.value() == recipe.noise(seed, size)

  limbs = List.filled_by(size, at => mix(seed, u64(at)))
  proof recipe.outputs_are_noise(seed, limbs)
  Nat.from_limbs(limbs)
}
