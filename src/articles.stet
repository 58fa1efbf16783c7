// The routes that show an article, edit it, and mark a correction to it as urgent.
import error
import json { Json }
import server/http { Request, Response, SignedIn, Staff }
import server/rate
import server/verbs { Verbs }
import ./patches { Hunk }
import ./references { Reference }
import ./state { database, Article, Mark, Revision, State }
import ./terms { ArticleText, Name, Version, Warning, max_articles, moderator_role }

// Every version is kept, so this limits how fast one member can fill the disk.
const edit_rate = rate.Rate { name: "edits", n: max_articles, per: 24h }

pub fn add_routes(edit router: http.Router<Text>) {
  router.read("GET /articles/:name", show)
  router.write("PUT /articles/:name/urgent", mark_urgent)
  router.write("DELETE /articles/:name/urgent", clear_urgent)

  // JSON can take six bytes for each byte of an article.
  router.with(http.Options { max_body: 2_000_000 }, group => {
    group.write("PUT /articles/:name", save)
  })
}

data Wanted is http.Query { version: Version? }
data Shown is Json { version: Version, topic: Name, author: Text, text: ArticleText }

fn show(_: SignedIn<Text>, request: Request, name: Name, wanted: Wanted) -> Shown {
  (version, revision, text) = database.read(request, state => {
    found = wanted.version else state.latest(name)
    (found, error.found(state.revisions.get((name, found))), state.text(name, found))
  })

  author = database.members().get(revision.author_id) else panic("members are never removed")
  Shown { version, topic: revision.topic, author: author.name, text }
}

// `Staff` depends on the server's settings, which the proof of `State.rules` can't see.
fn check_moderator(role: Int) {
  if role < moderator_role { fail error.forbidden() }
}

data Correction { version: Version, warning: Warning? = none }
Correction is Json { null_is_none = false }

fn mark_urgent(caller: Staff<Text>, request: Request, name: Name, sent: Correction) -> Response {
  claim before put_mark(_, marked, mark) {
    marked == name and mark.version == sent.version and mark.warning == sent.warning
  }

  database.write(request, caller, (state, tx) => {
    check_moderator(tx.role)
    _ = error.found(state.revisions.get((name, sent.version)))
    put_mark(edit state, name, Mark { version: sent.version, warning: sent.warning })
    http.empty(204)
  })
}

// Everyone who lacks an earlier correction lacks a later one too, so only the latest mark is kept.
fn put_mark(edit state: State, name: Name, mark: Mark) {
  spec was = (old state).urgent.row(name)
  claim state.urgent.row(name)
    == if mark.version < (was?.version else 0) { was } else { some(mark) }

  if mark.version >= (state.urgent.get(name)?.version else 0) { state.urgent.put(name, mark) }
}

fn clear_urgent(caller: Staff<Text>, request: Request, name: Name) -> Response {
  database.write(request, caller, (state, tx) => {
    check_moderator(tx.role)
    _ = error.found(state.articles.get(name))
    state.urgent.remove(name)
    http.empty(204)
  })
}

// An edit has either the whole `text` or a `patch` to the base. It keeps the base's topic, unless
// it names one.
data Submission is Json { base: Reference, topic: Name?, text: ArticleText?, patch: List<Hunk>? }

data Saved is Json { version: Version }

data Refused is Json {
  error: Text = "conflict",
  message: Text = "The article has changed.",
  latest: Version,
}

// This uses `change`, since `write` would discard the record of a conflict along with its 409. It
// needs no idempotency key, as `submit` recognizes a repeat.
fn save(caller: SignedIn<Text>, name: Name, sent: Submission) -> Response {
  rate.enforce(edit_rate, caller.id)
  outcome = database.change(caller, (state, tx) => {
    submit(edit state, name, draft_of(state, name, tx.user_id, sent))
  })

  match outcome {
    :saved(version) => http.json_of(200, Saved { version })
    :conflict(latest) => http.json(409, json.encode(Refused { latest }))
  }
}

// What a member wants an article to say, and the version that they started from.
data Draft { author_id: Text, base: Version, topic: Name, text: ArticleText }

// Whether a draft has the base, the topic and the text that its author asked for.
spec fn is_meant(draft: Draft, sent: Submission, state: State, name: Name) -> Bool {
  base = if draft.base == 0 { "" } else { state.texts.row((name, draft.base)) else "" }
  references.is_known(sent.base, state, name)
    and draft.base == sent.base.number()
    and draft.topic == (sent.topic else state.revisions.row((name, draft.base))?.topic)
    and if sent.patch is some(patch) {
      patches.turns_into(base.bytes, patch, draft.text.bytes)
    } else {
      sent.text == draft.text
    }
}

fn draft_of(state: State, name: Name, author_id: Str, sent: Submission) -> Draft {
  claim if succeeds {
    result.author_id == author_id and is_meant(result, sent, state, name)
  }

  base = references.look_up(sent.base, state, name)
    else fail error.conflict("The article has no such version.", code: "unknown_base")

  text = match (sent.text, sent.patch) {
    (some(whole), none) => whole
    (none, some(patch)) => patched(state.text(name, base), patch)
    else => fail error.bad_request("Send either a text or a patch.")
  }

  topic = sent.topic else state.revisions.get((name, base))?.topic
  Draft {
    author_id,
    base,
    topic: error.check_field("topic", topic, "is needed for a new article"),
    text,
  }
}

fn patched(base: Str, patch: [Hunk]) -> ArticleText {
  text = error.check_field("patch", patches.apply(base, patch), "doesn't fit the base")
  error.check_field("patch", ArticleText.of(text), "makes the article too long")
}

type Outcome = saved(Version) | conflict(latest: Version)

fn submit(edit state: State, name: Name, draft: Draft) -> Outcome {
  // An edit never replaces one that its author hadn't seen, and is there if they're told so.
  claim if state.articles.row(name) != (old state).articles.row(name) {
    draft.base == ((old state).articles.row(name)?.latest else 0)
  }

  claim if succeeds and result is :saved(saved) {
    state.texts.row((name, saved)) == draft.text
      and state.revisions.row((name, saved))?.topic == draft.topic
  }

  // An edit to the latest version is saved if there's room, and a refused one becomes a conflict.
  spec was = (old state).articles.row(name)?.latest else 0
  claim if draft.base == was
      and was < 999_999_999
      and (was > 0 or (old state).articles.count_in(:all) < 5_000) {
    succeeds
      and result is :saved(saved)
      and saved == was + 1
      and state.articles.row(name)?.latest == saved
      and state.conflicts.row((draft.author_id, name)) is none
  }

  claim if succeeds and result is :conflict(winner) {
    winner == was and state.conflicts.row((draft.author_id, name)) == winner
  }

  latest = state.latest(name)
  if draft.base < latest and is_already_saved(state, name, draft) { return :saved(draft.base + 1) }
  if draft.base != latest {
    state.conflicts.put((draft.author_id, name), latest)
    return :conflict(latest)
  }

  if latest == 0 and state.articles.size() >= max_articles {
    fail error.conflict("The handbook has no room for another article.", code: "handbook_full")
  }

  version = Version.of(latest + 1)
    else fail error.conflict("The article has no room for another version.", code: "article_full")
  sequence = state.revisions.size()
  revision = Revision {
    author_id: draft.author_id,
    topic: draft.topic,
    sequence,
    text_size: draft.text.size,
    comparison: :by_runs,
  }

  state.revisions.insert((name, version), revision)
  state.texts.insert((name, version), draft.text)
  state.articles.put(name, Article { latest: version })
  state.conflicts.remove((draft.author_id, name))
  :saved(version)
}

// A member whose connection dropped before the reply sends the same edit again, perhaps weeks
// later. That's no conflict.
fn is_already_saved(state: State, name: Name, draft: Draft) -> Bool {
  next = state.revision(name, draft.base + 1)
  next.author_id == draft.author_id
    and next.topic == draft.topic
    and state.text(name, draft.base + 1) == draft.text
}
