// Finds where two texts differ: by lines, then by words within the lines that changed, and then by
// the characters at each end of those words.
import diff

// At the offset `at` of the old text, `dropped` bytes give way to `added` bytes of the new one.
pub data Change { at: Size, dropped: Size, added: Size }

// What one more hunk costs in JSON, as in `[5,1,""],`. A shorter run is cheaper to send again.
const hunk_bytes = 9

pub fn find(before: Str, after: Str) -> List<Change> {
  lines = diff.lines(before, after, 0).map(row => (row.kind, row.text.size))
  by_words = refine(before, after, changes_in(lines), (old_lines, new_lines) => {
    changes_in(diff.words(old_lines, new_lines).map(run => (run.kind, run.text.size)))
  })

  join_close(refine(before, after, by_words, (old_words, new_words) => {
    [without_shared_ends(old_words, new_words)]
  }))
}

fn changes_in(runs: [(diff.ChangeKind, Int)]) -> List<Change> {
  var found = List<Change>(), at = 0
  for (kind, size) in runs {
    match kind {
      :same | :collapsed => {}
      :removed => push_joined(edit found, Change { at, dropped: size, added: 0 }, 0)
      :added => push_joined(edit found, Change { at, dropped: 0, added: size }, 0)
    }

    if kind is not :added { at += size }
  }

  found
}

// Replaces each change with the smaller ones that `split` finds between its two sides.
fn refine(
  before: Str,
  after: Str,
  coarse: [Change],
  split: fn(Str, Str) -> List<Change>,
) -> List<Change> {
  var fine = List<Change>(), growth = 0
  for change in coarse {
    old_side = before[change.at..change.at + change.dropped]
    new_side = after[change.at + growth..change.at + growth + change.added]
    for part in split(old_side, new_side) { fine.push(Change { ..part, at: change.at + part.at }) }
    growth += change.added - change.dropped
  }

  fine
}

fn without_shared_ends(before: Str, after: Str) -> Change {
  start = before.common_prefix(after).size
  end = before[start..].common_suffix(after[start..]).size
  Change { at: start, dropped: before.size - start - end, added: after.size - start - end }
}

fn join_close(apart: [Change]) -> List<Change> {
  var joined = List<Change>()
  for change in apart { push_joined(edit joined, change, hunk_bytes) }
  joined
}

// Adds a change, as part of the last one if at most `max_gap` bytes lie between them.
fn push_joined(edit found: List<Change>, change: Change, max_gap: Size) {
  if edit found.last() is some(last) and change.at - (last.at + last.dropped) <= max_gap {
    gap = change.at - (last.at + last.dropped)
    last.dropped += gap + change.dropped
    last.added += gap + change.added
  } else {
    found.push(change)
  }
}
