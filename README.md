# Handbook Sync by the Byte

An HTTP service that syncs a club's shared repair handbook over brief, costly connections. A member says how many bytes they can afford, which versions they hold and which topics they want most. The reply has patches, whole articles, pieces of large ones and notices of stale copies, most important first, and never goes over that budget.

## Running it

    stet build
    ADMIN_NAME=admin ADMIN_PASSWORD='a long password' tmp/main

It listens on `HOST`:`PORT` (127.0.0.1:8080) and keeps its data in `DATA` (data/). In another shell:

    TOKEN=$(curl -s 127.0.0.1:8080/login --json '{"name":"admin","password":"a long password"}' | sed 's/.*"token":"\([^"]*\)".*/\1/')
    api() { curl -s -H "Authorization: Bearer $TOKEN" -X "$1" "127.0.0.1:8080$2" --json "$3"; }

    api PUT /articles/fan-motor '{"base":0,"topic":"fans","text":"Unplug the fan. Fit a 2 uF capacitor."}'
    api POST /sync '{"budget":500}'
    api PUT /articles/fan-motor '{"base":1,"patch":[[22,1,"4"]]}'
    api PUT /articles/fan-motor/urgent '{"version":2}'
    api POST /sync '{"budget":500,"held":{"fan-motor":1}}'

The last reply is:

    patch fan-motor 1 2 fans urgent 037070ba 12
    [[22,1,"4"]]
    end 0 500

## Routes
Requests are JSON. All but `/join`, `/login` and `/healthz` need a bearer token. A refusal is `{"error", "message"}`.

| Route | Who | Body, and what it does |
|-|-|-|
| `POST /sync` | member | See below |
| `PUT /articles/NAME` | member | `{base, text}` or `{base, patch}`, with a `topic` to set or change it. `base` is the version that was edited, or 0 for a new article. Returns `{version}`, or 409 `conflict` with `latest` if someone else got there first. It's safe to send again |
| `GET /articles/NAME?version=N` | member | Returns `{version, topic, author, text}`, by default the latest, with no budget |
| `PUT /articles/NAME/urgent` | moderator | `{version}` makes the article urgent for everyone who lacks that version. `DELETE` undoes it |
| `POST /invitations` | moderator | Returns `{invitation}`, which works once, within 30 days |
| `POST /join` | anyone | `{name, password, invitation}`, and returns a `token` |
| `POST /login`, `POST /logout` | member | `{name, password}` to log in, which returns a `token` |
| `PUT /members/NAME` | moderator | `{standing}`, which is `moderator`, `member` or `barred`. Only the admin can change another moderator's |

Names of articles and topics are 1 to 48 of `a-z`, `0-9` and `-`. The handbook holds 5,000 articles of up to 256 KiB each.

A **patch** is a list of `[keep, drop, "insert"]`. Starting at the top of the old text, each keeps so many bytes of UTF-8, drops so many, and writes its text. The rest is kept.

## A sync

| Field | Meaning |
|-|-|
| `budget` | The most bytes that the reply's body may have, and the only field that's required. Under 256 is refused, and over 1,048,576 is accepted as that |
| `held` | `{"fan-motor": 1}`: the versions that you have |
| `topics` | `["fans", "radios"]`: the most wanted first |
| `editing` | `["fan-motor"]`: articles that you have unsent changes to |
| `partial` | `{"radio": {"from": 0, "version": 3, "offset": 900}}`: payloads of which you have the first `offset` bytes |
| `noticed` | `{"pump": 4}`: notices that you've had, and needn't pay for again |

Each article that you lack is one update, however many edits it has had. They're served in this order of REASON, and within each level, the longest waiting first:

1. `urgent`: you lack a correction that a moderator has marked.
2. `conflict`: you're editing it, or your last edit was refused because of a version that you lack.
3. `wanted`: it's in one of your topics. Each topic is a level of its own.
4. `routine`: everything else.

The reply is frames, then notices, and then one last line:

    whole NAME 0 VERSION TOPIC REASON CRC RANGE [LATEST]       then the bytes of the text, and a newline
    patch NAME FROM VERSION TOPIC REASON CRC RANGE [LATEST]    then the bytes of a patch to FROM, and a newline
    stale NAME VERSION REASON                                  there's a newer version, which didn't fit
    end LEFT BUDGET                                            how many articles you still lack, and the accepted budget

- RANGE is `SIZE` for a complete payload, or `START+COUNT/SIZE` for a piece, which may end inside a character. Keep the pieces, and list them in `partial` until you have SIZE bytes. Do the same with a frame that a dropped connection cut short. A frame that starts at 0 replaces any pieces that you have of that article.
- CRC is the CRC-32 of the finished text, in hex. If yours differs, drop your copy and its pieces, and sync again.
- LATEST is there if the article has been edited since its transfer began. The transfer is finished, and the next frame for that article brings it up to date.

test/club.py has a small client.

## What's proved, and what's tested
**Proved,** for every input, given that the store and the other libraries work as they say:
- The body that's built for a sync is no larger than the accepted budget, which is no larger than the one requested.
- The payload that's chosen for an update is the saved text, or a patch that turns the saved text of the member's version into exactly that. Reading that version from the request, cutting the payload into pieces and writing its header are only tested.
- A transfer that starts afresh is the smaller of the whole copy and the patch that was found, headers included. That the patch is short is only tested.
- The queue keeps every update, and has them by importance, and then by the longest wait. Working out each one's importance and wait, and filling the reply in the queue's order, are only tested.
- An uploaded patch that's accepted is applied as described above. An edit makes a new version only if it started from the latest. No route can change a saved version, skip one, or save one under another member's name.

**Checked on every write:** only a moderator changes what's urgent.

**Only tested,** besides those: that every sync makes progress and that pieces resume; notices; that a refusal fits the smallest budget; who may call each route; and crashes, disk faults and simultaneous edits. Long stories of edits and syncs are compared with a plain model, and the scripts in test/ run the built server at its largest sizes.
