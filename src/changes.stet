// Finds where two texts differ: by lines, then by words within the lines that changed, and then by
// the characters at each end of those words. `:by_runs` then looks for runs of bytes that the two
// sides of a change still share, as they do inside a long dump of hex digits.
import diff
import ./terms { Comparison }

// At the offset `at` of the old text, `dropped` bytes give way to `added` bytes of the new one.
pub data Change { at: Size, dropped: Size, added: Size }

// What one more hunk costs in JSON, as in `[5,1,""],`. A shorter run is cheaper to send again.
const hunk_bytes = 9

pub fn find(before: Str, after: Str, comparison: Comparison) -> List<Change> {
  coarse = changed_words(before, after)
  match comparison {
    :by_words => coarse
    :by_runs => {
      // Long runs go first, since short ones match by chance in a text of few letters.
      apart = refine(before, after, coarse, (was, now) => around_runs(was, now, 64))
      refine(before, after, apart, (was, now) => around_runs(was, now, 16))
    }
  }
}

fn changed_words(before: Str, after: Str) -> List<Change> {
  lines = diff.lines(before, after, 0).map(row => (row.kind, row.text.size))
  by_words = refine(before, after, changes_in(lines), (old_lines, new_lines) => {
    changes_in(diff.words(old_lines, new_lines).map(run => (run.kind, run.text.size)))
  })

  join_close(refine(before, after, by_words, (old_words, new_words) => {
    [without_shared_ends(old_words, new_words)]
  }))
}

fn changes_in(runs: [(diff.ChangeKind, Int)]) -> List<Change> {
  var found = List<Change>(), at = 0
  for (kind, size) in runs {
    match kind {
      :same | :collapsed => {}
      :removed => push_joined(edit found, Change { at, dropped: size, added: 0 }, 0)
      :added => push_joined(edit found, Change { at, dropped: 0, added: size }, 0)
    }

    if kind is not :added { at += size }
  }

  found
}

// Replaces each change with the smaller ones that `split` finds between its two sides.
fn refine(
  before: Str,
  after: Str,
  coarse: [Change],
  split: fn(Str, Str) -> List<Change>,
) -> List<Change> {
  var fine = List<Change>(), growth = 0
  for change in coarse {
    old_side = before[change.at..change.at + change.dropped]
    new_side = after[change.at + growth..change.at + growth + change.added]
    for part in split(old_side, new_side) { fine.push(Change { ..part, at: change.at + part.at }) }
    growth += change.added - change.dropped
  }

  fine
}

fn without_shared_ends(before: Str, after: Str) -> Change {
  start = before.common_prefix(after).size
  end = before[start..].common_suffix(after[start..]).size
  Change { at: start, dropped: before.size - start - end, added: after.size - start - end }
}

// Returns the changes that lie between shared runs of at least `run_bytes`.
fn around_runs(before: Str, after: Str, run_bytes: Size) -> List<Change> {
  var found = List<Change>(), at = 0, done = 0
  while at < before.size or done < after.size {
    (dropped, added) =
      nearest_run(before[at..], after[done..], run_bytes) else (before.size - at, after.size - done)
    if dropped + added > 0 { found.push(Change { at, dropped, added }) }
    kept = before[at + dropped..].common_prefix(after[done + added..]).size
    at += dropped + kept
    done += added + kept
  }

  found
}

// Returns where a shared run starts in each text. It reads the two in step, so its time grows only
// with the size of the change that comes before the run.
fn nearest_run(before: Str, after: Str, run_bytes: Size) -> (Int, Int)? {
  if min(before.size, after.size) < run_bytes { return none }
  var old_runs = Map<[u8], Size>(), new_runs = Map<[u8], Size>()
  for at in 0..max(before.size, after.size) {
    if run_at(before, at, run_bytes) is some(run) {
      if run_at(after, at, run_bytes) == run { return (at, at) }
      if new_runs.get(run) is some(earlier) { return (at, earlier) }
      if at < after.size { _ = old_runs.get_or_insert(run, at) }
    }

    if run_at(after, at, run_bytes) is some(run) {
      if old_runs.get(run) is some(earlier) { return (earlier, at) }
      if at < before.size { _ = new_runs.get_or_insert(run, at) }
    }
  }

  none
}

fn run_at(text: Str, at: Size, run_bytes: Size) -> [u8]? {
  if text.is_boundary(at) { text.bytes.slice(at, at + run_bytes) } else { none }
}

fn join_close(apart: [Change]) -> List<Change> {
  var joined = List<Change>()
  for change in apart { push_joined(edit joined, change, hunk_bytes) }
  joined
}

// Adds a change, as part of the last one if at most `max_gap` bytes lie between them.
fn push_joined(edit found: List<Change>, change: Change, max_gap: Size) {
  if edit found.last() is some(last) and change.at - (last.at + last.dropped) <= max_gap {
    gap = change.at - (last.at + last.dropped)
    last.dropped += gap + change.dropped
    last.added += gap + change.added
  } else {
    found.push(change)
  }
}
