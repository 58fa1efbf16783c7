// The routes that edit and show one article.
import error
import json { Json }
import server/http { Request, Response, SignedIn }
import server/verbs { Verbs }
import ./state { database, Revision }
import ./terms { ArticleText, Name, Version }

pub fn add_routes(edit router: http.Router<Text>) {
  // JSON can take six bytes for each byte of an article.
  router.with(http.Options { max_body: 2_000_000 }, group => {
    group.write("PUT /articles/:name", save)
  })
}

data Submission is Json { base: Version, topic: Name, text: ArticleText }
data Saved is Json { version: Version }

fn save(caller: SignedIn<Text>, request: Request, name: Name, sent: Submission) -> Response {
  database.write(request, caller, (state, tx) => {
    latest = state.revisions.count_under(name)
    if sent.base != latest {
      fail error.conflict("The article has changed.", code: "conflict")
    }

    revision = Revision { author_id: tx.user_id, topic: sent.topic, text: sent.text }
    state.revisions.insert((name, latest + 1), revision)
    http.json_of(200, Saved { version: latest + 1 })
  })
}
