// What a sync promises, written from README.md and NOTES.md. sync.stet is proved against this, and
// doesn't call it.
part of sync

// ## Which updates are due

// A version that the server doesn't have counts as no copy.
spec fn held_version(wishes: Wishes, name: Name, latest: Version) -> Int {
  listed = wishes.held.get(name) else 0
  if listed > latest { 0 } else { listed }
}

spec fn is_behind(state: State, wishes: Wishes, name: Name) -> Bool {
  state.articles.row(name) is some(article)
    and held_version(wishes, name, article.latest) < article.latest
}

// Whether an update is one that the member lacks, with the right importance and wait.
spec fn is_due(update: Update, state: State, member_id: Str, wishes: Wishes) -> Bool {
  state.articles.row(update.name)?.latest == update.latest
    and update.held == held_version(wishes, update.name, update.latest)
    and update.held < update.latest
    and state.revisions.row((update.name, update.held + 1))?.sequence == update.waiting_since
    and has_importance(update, state, member_id, wishes)
}

spec fn has_importance(update: Update, state: State, member_id: Str, wishes: Wishes) -> Bool {
  topic = state.revisions.row((update.name, update.latest))?.topic else return false
  if update.held < (state.urgent.row(update.name) else 0) {
    update.reason is :urgent and update.rank == 0
  } else if wishes.editing.has(update.name)
      or update.held < (state.conflicts.row((member_id, update.name)) else 0) {
    update.reason is :conflict and update.rank == 0
  } else if wishes.topics.has(topic) {
    update.reason is :wanted and wishes.topics.find(topic) == update.rank
  } else {
    update.reason is :routine and update.rank == 0
  }
}

// Whether there's just one update for each article that the member lacks.
spec fn are_all_due(updates: [Update], state: State, member_id: Str, wishes: Wishes) -> Bool {
  every update in updates { is_due(update, state, member_id, wishes) } and every name: Name {
    updates.count(update => update.name == name)
      == if is_behind(state, wishes, name) { 1 } else { 0 }
  }
}
