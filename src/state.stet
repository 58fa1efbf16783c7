// The stored data, and the rules that every change to it has to follow.
import server/saved_state { Tx }
import server/store
import ./terms { ArticleText, Name, Version }

pub data Revision { author_id: Text, topic: Name, text: ArticleText }

pub data Invitation { moderator_id: Text, expires: Moment }

pub type State {
  // Every version is kept, since a member may come back holding any of them.
  pub revisions: store.Table<(Text, Int), Revision, store.OnDisk> = store.Table(),
  pub invitations: store.Table<[u8; 32], Invitation> = store.Table(),  // by their codes' hashes
}

pub State is store.Tables

pub const database = saved_state.Database<State>.new()

pub State is saved_state.Stored {
  keeps_members = true

  fn rules(before: State, after: State, edit tx: Tx) {
    // A new table won't compile until it's listed here.
    State { revisions, invitations: _ } = after

    history_is_fixed = revisions.all_old_rows(before.revisions, _ => false)
    tx.guard_rule("a saved version never changes", history_is_fixed)

    true_author =
      revisions.all_new_values(before.revisions, row => row.author_id, id => id == tx.user_id)
    tx.guard_rule("a version names the member who saved it", true_author)
  }
}
