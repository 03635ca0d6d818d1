// Saves and resumes a shuffled walk in README.md's way.
import arrangements { LongNat, LongRange, Range, Space }
import big { Nat }
import json { Json }
import ./nats { last_index, nat }

// All that it takes to resume. Its own JSON has plain numbers, as a caller may have saved before.
pub data Progress is Json { seed: u64, listed: List<Nat>, rest: Range }

data Saved is Json { seed: u64, listed: List<LongNat>, rest: LongRange }

pub fn save(progress: Progress) -> Text {
  listed = progress.listed.map(index => LongNat(index))
  json.encode(Saved { seed: progress.seed, listed, rest: LongRange(progress.rest) })
}

pub fn load(text: Str) -> Progress {
  saved = json.decode<Saved>(text)
  listed = saved.listed.map(index => index.number)
  Progress { seed: saved.seed, listed, rest: saved.rest.range() }
}

// Stops a walk after one step, and resumes it from JSON. Returns what's wrong, if anything.
pub fn mismatch_on_resuming(space: Space) -> Text? {
  last = last_index(space.total)
  shuffle = space.shuffle_starting_with(1, [last])
  var walk = shuffle.walk(space.share(1, 4))
  if not walk.advance() { return "the first step" }
  progress = Progress { seed: shuffle.seed, listed: shuffle.listed, rest: walk.rest() }
  loaded = load(save(progress))
  if loaded != progress or loaded.seed != 1 or loaded.listed != [last] { return "what was saved" }

  again = space.shuffle_starting_with(loaded.seed, loaded.listed)
  var resumed = again.walk(loaded.rest)
  if not (resumed.advance() and walk.advance()) { return "the next step" }
  if resumed.position != space.total.shr(2).add(nat(1)) { return "the resumed position" }
  if resumed.current != walk.current { return "the resumed arrangement" }
  none
}
