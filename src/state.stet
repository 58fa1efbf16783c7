// The stored data, and the rules that every change to it has to follow.
import server/saved_state { Tx }
import server/store
import ./holdings { Holdings }
import ./terms {
  ArticleText, Bookmark, Comparison, Name, Version, Warning, admin_role, max_articles, max_devices,
  moderator_role,
}

pub data Article { latest: Version }

// `sequence` orders the edits of the whole handbook. A time wouldn't, as clocks tie and step back.
pub data Revision {
  author_id: Text,
  topic: Name,
  sequence: Int,
  text_size: Size,
  comparison: Comparison = :by_words,  // The default is for rows that were saved without one.
}

// A moderator's word that everyone who lacks `version` needs it urgently, and perhaps why.
pub data Mark { version: Version, warning: Warning? = none }

// Earlier releases saved only the version.
pub Mark is store.Row {
  version = 2
  fn upgrade(take old: Version) -> Mark { Mark { version: old } }
}

pub data Invitation { moderator_id: Text, expires: Moment }

// `given` is the bookmark that a device was last given, and `sent` is the one that the same sync
// sent, which it needs again if that reply was lost.
pub data Device { name: Name, given: Bookmark, sent: Bookmark? }

pub fn Device.bookmarks(self) -> List<Bookmark> {
  if @sent is some(sent) and sent != @given { [sent, @given] } else { [@given] }
}

// The first is the one that has gone longest without being given a bookmark.
pub type Devices = List<Device> where it.size <= max_devices

// Every version is kept, since a member may come back holding any of them. Revisions and their
// texts have the same keys: an article's name and a version.
pub type State {
  pub articles: store.Table<Name, Article> = store.Table(),
  pub revisions: store.Table<(Name, Version), Revision> = store.Table(),
  pub texts: store.Table<(Name, Version), ArticleText, store.OnDisk> = store.Table(),
  // By article, the mark on the latest version that has been marked.
  pub urgent: store.Table<Name, Mark> = store.Table(),
  // By member and article, the version that made the server refuse that member's last edit.
  pub conflicts: store.Table<(Text, Name), Version> = store.Table(),
  pub invitations: store.Table<[u8; 32], Invitation> = store.Table(),  // by their codes' hashes
  pub devices: store.Table<Text, Devices> = store.Table(),             // by member
  // By member, device and bookmark, what each bookmark in `devices` stands for. Its versions need
  // no CRCs, since any backup that has the bookmark has those versions too.
  pub bookmarks: store.Table<(Text, Name, Bookmark), Holdings, store.OnDisk> = store.Table(),
}

pub State is store.Tables

pub const database = saved_state.Database<State>.new()

// Returns 0 if there's no such article.
pub fn State.latest(self, name: Name) -> Version { @articles.get(name)?.latest else 0 }

pub fn State.revision(self, name: Name, version: Version) -> Revision {
  @revisions.get((name, version)) else panic("each version up to the latest has a revision")
}

// Version 0, which is what there was before the article, is empty.
pub fn State.text(self, name: Name, version: Version) -> ArticleText {
  if version == 0 { return "" }
  @texts.get((name, version)) else panic("each version up to the latest has a text")
}

// What a sync takes for granted. It's true of a new handbook, and every change keeps it true.
spec fn State.is_valid(self) -> Bool {
  @articles.count_in(:all) <= max_articles and every name: Name {
    every version: Version {
      exists = 1 <= version <= (@articles.row(name)?.latest else 0)
      if @revisions.row((name, version)) is some(revision) {
        exists
          and revision.sequence < @revisions.count_in(:all)
          and @texts.row((name, version))?.size == revision.text_size
      } else {
        not exists
      }
    }
  }
}

pub proof fn new_state_is_valid() { claim State {}.is_valid() }

// Whether each edit that's new in `after` has a higher sequence than every edit before it.
spec fn is_later(after: State, before: State) -> Bool {
  every key: (Name, Version) {
    every earlier_key: (Name, Version) {
      if before.revisions.row(key) is none
          and after.revisions.row(key) is some(added)
          and before.revisions.row(earlier_key) is some(earlier) {
        earlier.sequence < added.sequence
      }
    }
  }
}

pub State is saved_state.Stored {
  keeps_members = true

  fn rules(before: State, after: State, edit tx: Tx) {
    // A new table won't compile until it's listed here.
    State { articles, revisions, texts, urgent, devices, bookmarks, conflicts: _, invitations: _ } =
      after

    history_is_fixed = revisions.all_old_rows(before.revisions, _ => false)
      and texts.all_old_rows(before.texts, _ => false)
    kept_history = tx.keeps_rule("a saved version never changes", history_is_fixed)
    proved require kept_history

    no_gaps = articles.all_changes(before.articles, (name, was, now) => {
      now is some(article)
        and article.latest == (was?.latest else 0) + 1
        and revisions.has((name, article.latest))
        and texts.has((name, article.latest))
    })

    kept_no_gaps = tx.keeps_rule("an article moves on by one saved version at a time", no_gaps)
    proved require kept_no_gaps

    in_sequence = revisions.size() <= before.revisions.size() + 1
      and revisions.all_changes(before.revisions, (_, _, now) => {
        now?.sequence == before.revisions.size()
      })

    kept_sequence = tx.keeps_rule("an edit's sequence counts the edits before it", in_sequence)
    proved require kept_sequence

    no_strays = revisions.all_changes(before.revisions, ((name, version), _, _) => {
      version == after.latest(name) and version == before.latest(name) + 1
    })

    kept_no_strays = tx.keeps_rule("a new version becomes its article's latest", no_strays)
    proved require kept_no_strays

    true_author =
      revisions.all_new_values(before.revisions, row => row.author_id, id => id == tx.user_id)
    kept_author = tx.keeps_rule("a version names the member who saved it", true_author)
    proved require kept_author

    by_moderator = urgent.all_changes(before.urgent, (_, _, _) => tx.role >= moderator_role)
    kept_urgent = tx.keeps_rule("only a moderator decides what's urgent", by_moderator)
    proved require kept_urgent

    same_meaning =
      bookmarks.all_changes(before.bookmarks, (_, was, now) => was is none or now is none)
    kept_meaning = tx.keeps_rule("a bookmark never changes its meaning", same_meaning)
    proved require kept_meaning

    by_owner = devices.all_changes(before.devices, (id, _, _) => id == tx.user_id)
      and bookmarks.all_changes(before.bookmarks, ((id, _, _), _, _) => id == tx.user_id)
    kept_owner = tx.keeps_rule("nobody adds or drops another member's bookmark", by_owner)
    proved require kept_owner

    // A proof doesn't know that `new_roles` starts out empty, so `give_role` has this rule's proof.
    by_admin =
      tx.role >= admin_role or tx.members.new_roles().all(given => given.role < moderator_role)
    tx.guard_rule("only the admin makes a moderator", by_admin)

    if not tx.skips_proof {
      proved require if before.is_valid() { after.is_valid() and is_later(after, before) }
    }
  }
}
