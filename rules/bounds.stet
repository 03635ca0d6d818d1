// Where the proofs of `rank` and `unrank` end, because a shortcut that's in floats may begin.
//
// Both numbers follow from how the code is tuned. They're written out because README.md promises
// them, so tuning that would leave less proved makes a proof fail.
import ../counting/words

// This is 15 limbs of 64 bits, one limb fewer than `fewest_limbs_for_landmarks` in
// counting/paths.stet.
pub const short_total_bits = 960

// This is twice the `height` in families/selections/by_tiles.stet.
const fewest_chosen_for_tiles = 32

// A total like this never has landmarks.
pub spec fn is_short(total: Int) -> Bool { total < words.two_to(short_total_bits) }

// A selection like this has neither landmarks nor tiles. Each item adds at most a bit to the total,
// and tiles need at least 32 items for each of the 32 or more that are chosen.
pub spec fn is_modest(size: Int, chosen: Int) -> Bool {
  size <= short_total_bits or chosen < fewest_chosen_for_tiles
}
