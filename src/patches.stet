// Patches between two texts. The same form is sent both ways, as JSON.
import ./changes { Change }
import ./terms { Comparison }

// How many bytes of the base to keep, how many to drop after those, and what to write in their
// place. Each hunk starts where the one before it ended, and the rest of the base is kept.
pub type Hunk = (Size, Size, Text)

// What a patch means. The code below is proved against this, and doesn't call it.
pub spec fn turns_into(base: [u8], patch: [Hunk], target: [u8]) -> Bool {
  consumed(patch) <= base.size and written(base, patch) + base[consumed(patch)..] == target
}

spec fn consumed(patch: [Hunk]) -> Int {
  claim result >= 0

  (keep, drop, _) = patch.last() else return 0
  consumed(patch[..patch.size - 1]) + keep + drop
}

spec fn written(base: [u8], patch: [Hunk]) -> [u8] {
  (keep, _, insert) = patch.last() else return []
  earlier = patch[..patch.size - 1]
  at = consumed(earlier)
  if at + keep > base.size { return [] }
  written(base, earlier) + base[at..at + keep] + insert.bytes
}

// Returns none if the patch runs past the end of the base, or leaves a character broken.
pub fn apply(base: Str, patch: [Hunk]) -> Text? {
  claim if result is some(text) { turns_into(base.bytes, patch, text.bytes) }
  claim every target: Text {
    if turns_into(base.bytes, patch, target.bytes) { result == target }
  }

  var out = List<u8>(), at = 0
  for (keep, drop, insert) in patch {
    if keep + drop > base.size - at { return none }
    out.extend(base.bytes[at..at + keep])
    out.extend(insert)
    at += keep + drop
  }

  out.extend(base.bytes[at..])
  out.into_text()
}

pub fn between(base: Str, target: Str, comparison: Comparison) -> List<Hunk> {
  claim turns_into(base.bytes, result, target.bytes)

  from_changes(base, target, changes.find(base, target, comparison))
}

// The changes are only proposals. One that's wrong makes the patch longer, but can't make it wrong.
fn from_changes(base: Str, target: Str, proposed: [Change]) -> List<Hunk> {
  claim turns_into(base.bytes, result, target.bytes)

  var patch = List<Hunk>(), at = 0, done = 0
  for change in proposed {
    invariant at == consumed(patch) and 0 <= at <= base.size and target.is_boundary(done)
    invariant written(base.bytes, patch) == target.bytes[..done]

    kept = base.slice(at, change.at) else break
    insert = target.slice(done + kept.size, done + kept.size + change.added) else break
    if change.dropped > base.size - change.at
        or kept.bytes != target.bytes[done..done + kept.size] {
      break
    }

    patch.push((kept.size, change.dropped, insert))
    at = change.at + change.dropped
    done += kept.size + insert.size
  }

  if base.bytes[at..] != target.bytes[done..] { patch.push((0, base.size - at, target[done..])) }
  patch
}
