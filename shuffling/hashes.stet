// The hash behind a shuffle. README.md gives it to users as part of the recipe, so it can't change.
import big { Nat }

// Returns output number `n`, counting from 0, of SplitMix64 with this seed.
pub inline fn mix(seed: u64, n: u64) -> u64 {
  a = seed +% (n +% 1) *% 0x9e37_79b9_7f4a_7c15
  b = (a ^ (a >> 30)) *% 0xbf58_476d_1ce4_e5b9
  c = (b ^ (b >> 27)) *% 0x94d0_49bb_1331_11eb
  c ^ (c >> 31)
}

// Mixes each of the number's words into the seed, from the lowest up.
pub fn hash(seed: u64, number: Nat) -> u64 {
  var state = seed
  for word in number.limbs { state = mix(state, word) }
  state
}

// Returns the number whose words, from the lowest up, are the seed's first outputs.
pub fn noise(seed: u64, words: Size) -> Nat {
  Nat.from_limbs(List.filled_by(words, at => mix(seed, u64(at))))
}
