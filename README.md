# Handbook Sync by the Byte

An HTTP service that syncs a club's shared repair handbook over brief, costly connections. A member says how many bytes they can afford, which versions they hold and which topics they want most. The reply has patches, whole articles, pieces of large ones and notices of stale copies, most important first, and never goes over that budget.

## Try it
Build the server, and start it with a name and a password for its first admin:

    stet build
    ADMIN_NAME=admin ADMIN_PASSWORD='a long password' tmp/main

In another shell, define two helpers. `api` sends a request with a token, and `field` picks one field out of a reply.

    api() { curl -s -H "Authorization: Bearer $1" -X "$2" "127.0.0.1:8080$3" --json "$4"; }
    field() { sed 's/.*"'$1'":"\([^"]*\)".*/\1/'; }

The admin logs in, writes an article and makes an invitation. Ana joins with it, and syncs with a budget of 500 bytes:

    ADMIN=$(curl -s 127.0.0.1:8080/login --json '{"name":"admin","password":"a long password"}' | field token)
    api $ADMIN PUT /articles/fan-motor '{"base":0,"topic":"fans","text":"Unplug the fan. Fit a 2 uF capacitor."}'; echo
    CODE=$(api $ADMIN POST /invitations | field invitation)
    ANA=$(curl -s 127.0.0.1:8080/join --json '{"name":"ana","password":"another long one","invitation":"'$CODE'"}' | field token)
    api $ANA POST /sync '{"budget":500}'

She gets all of version 1. `218aa448` is its checksum, or CRC, and `end 0` says that she lacks nothing more:

    whole fan-motor 0 1 fans routine 218aa448 37
    Unplug the fan. Fit a 2 uF capacitor.
    end 0 500

The admin corrects the article, and marks the correction as urgent. Ana syncs again, and says which version she holds:

    api $ADMIN PUT /articles/fan-motor '{"base":"1:218aa448","text":"Unplug the fan. Fit a 4 uF capacitor."}'; echo
    api $ADMIN PUT /articles/fan-motor/urgent '{"version":2,"warning":"A 2 uF capacitor burns the motor."}'
    api $ANA POST /sync '{"budget":500,"held":{"fan-motor":"1:218aa448"}}'

This time she gets the warning, and a patch that changes one byte:

    warn fan-motor 2 A 2 uF capacitor burns the motor.
    patch fan-motor 1 2 fans urgent 037070ba 12
    [[22,1,"4"]]
    end 0 500

test/client.py is a small client that keeps a copy of the handbook in this way.

## A sync
A member sends `POST /sync` with these fields:

| Field | Meaning |
|-|-|
| `budget` | The most bytes that the reply's body may have, and the only field that's required. HTTP headers and the request don't count. Under 256 is refused, and over 1,048,576 is accepted as that |
| `held` | `{"fan-motor": "1:218aa448"}`: the versions that you have |
| `topics` | `["fans", "radios"]`: the most wanted first |
| `editing` | `["fan-motor"]`: articles that you have unsent changes to |
| `partial` | `{"radio": {"from": 0, "version": "3:9007ddb2", "offset": 900}}`: payloads of which you have the first `offset` bytes |
| `noticed` | `{"pump": 4}`: notices that you've had, and needn't pay for again |
| `device` | `"phone"`: any name of the same form as an article's. It asks for a bookmark |
| `bookmark` | `"5c1e07a9b3d2f864"`: 16 lowercase hex digits from an earlier reply. It needs `device` |

Each article that you lack is one update, however many edits it has had. Updates are served in this order of REASON:

1. `urgent`: you lack a correction that a moderator has marked.
2. `conflict`: you're editing it, or your last edit was refused because of a version that you lack.
3. `wanted`: it's in one of your topics. Each topic is a level of its own, in the order that you list them.
4. `routine`: everything else.

Within a level, the update that has waited longest comes first. It has waited since the first edit that you lack, so another edit never sends an article to the back.

### The reply
The reply is warnings, then frames that carry the updates, then notices of stale copies, and then one last line:

    warn NAME VERSION TEXT                                     why a moderator marked VERSION, which you lack
    whole NAME 0 VERSION TOPIC REASON CRC RANGE [LATEST]       then the bytes of the text, and a newline
    patch NAME FROM VERSION TOPIC REASON CRC RANGE [LATEST]    then the bytes of a patch to FROM, and a newline
    stale NAME VERSION REASON                                  there's a newer version, which didn't fit
    end LEFT BUDGET [BOOKMARK]                                 how many articles you still lack, and the accepted budget

- RANGE is `SIZE` for a complete payload, or `START+COUNT/SIZE` for a piece, which may end inside a character. Keep the pieces, and list them in `partial` until you have SIZE bytes. Do the same with a frame that a dropped connection cut short. A frame that starts at 0 replaces any pieces that you have of that article.
- CRC is the CRC-32 of the finished text, in hex. If yours differs, drop your copy and its pieces, and sync again.
- LATEST is there if the article has been edited since its transfer began.

A **patch** is a list of `[keep, drop, "insert"]`. Starting at the top of the old text, each keeps so many bytes of UTF-8, drops so many, and writes its text. The rest is kept.

### Versions and CRCs
**Give a version with its text's CRC,** as in `"2:74763446"`: a version of 1 or more, a colon, and eight lowercase hex digits, both written as in a frame. That works for a value in `held`, a `partial`'s `version` and an edit's `base`, and any other string there gets 400. If the server has no such version with that CRC, a held copy counts as no copy, a `partial` starts again, and an edit gets `unknown_base`, with nothing saved or recorded.

A bare number works in those places too, and the two forms may be mixed. But **bare numbers aren't safe across a restore from a backup,** since the server then uses its numbers again for other texts. You could miss a correction, or garble an article with a patch.

### When a transfer starts again
A transfer that you've begun is normally finished, even if the article has been rewritten since, so that one which keeps changing still arrives. The next frame for that article then brings it up to date. The server starts again, with a fresh payload for the latest version, for just three reasons:

1. **A shortcut.** The fresh payload is no larger than what's left of the begun one.
2. **An undo.** The latest version would cost more after the begun one than from your own copy, and the fresh payload is at most half the size of the begun one, or at most 2 bytes, like the empty patch.
3. **A correction.** The begun version is older than the article's urgent mark, and one fresh frame is smaller than its rest and that next frame together. Each frame counts whole, with its header and newline, as if the budget were ample. A tie finishes the transfer.

So an edit that's simply undone never costs you your copy, and restarts for undos at most double what you fetch before a newer version arrives. The limit is an undo that comes with a larger edit. You then finish the version that was undone, and pay to get back from it, which can cost the whole article.

A `partial` that doesn't follow from what you hold, or that has nothing left to fetch, doesn't count as begun.

### Warnings
A moderator who marks a correction as urgent can say why. A `warning` is 1 to 200 bytes of UTF-8, with no character below U+0020 and no U+007F. Any other value, including null, gets 400. An article has at most one mark, and the warning belongs to it. So marking the same version or a later one replaces the warning, or removes it if none is given. Marking an earlier version changes nothing.

- A reply begins with a `warn` line for each article that's urgent for you and has a warning, in the order in which they're served. TEXT is unquoted, and runs to the newline. If a dropped connection cuts a line short, don't show it.
- The line is repeated in every sync that starts without the correction, including the one that delivers it, whatever `noticed` or a bookmark says.
- These lines come out of the budget, so the frames and notices are those for that many bytes less. If they leave only just enough room, the rest of the reply is the first frame, finished or with 32 bytes, and the last line.
- **A small budget may not get every warning.** Lines are taken in order. One that doesn't fit is left out whole, a later one that fits is still sent, and nothing says that one was left out. A line fits if both of these hold, counted to the byte:
  - The reply has room for it, with its first frame finished or carrying 32 bytes.
  - It's the first that's sent, or the later lines together take at most a quarter of the budget, or the first frame is still finished beside it and the lines before it. The quarter is of the accepted budget, less any bookmark's 17 bytes, rounded down. Lines count whole, with their newlines.
- **You get every warning** if your budget is at least 256 more than their size, and at least 17 more than four times the size of all but the first. You get the first if it's at least 520.

### Bookmarks
A bookmark saves you from listing every article. Name your `device`, and the last line ends with one. Send that next time, in place of `held` and `noticed`:

    BOOKMARK=$(api $ANA POST /sync '{"budget":500,"device":"phone"}' | tail -n 1 | cut -d ' ' -f 4)
    api $ANA POST /sync '{"budget":500,"device":"phone","bookmark":"'$BOOKMARK'"}'

Nothing is new, so the second reply is one line, such as `end 0 500 5c1e07a9b3d2f864`.

- A bookmark stands for what the device has once it has taken the whole reply: the copies and notices that the sync started from, each version whose payload the reply finishes, and the reply's notices. You still send `partial`, `topics` and `editing` each time.
- An entry in `held` or `noticed` replaces the bookmark's for that article. So list just what has changed on your side, such as an edit that you saved, or 0 for a copy that you dropped. An entry that counts as no copy is remembered as none, and a name that the server doesn't have isn't remembered.
- Its 17 bytes come out of the budget, so the frames and notices are those for 17 bytes less. But BUDGET may be a digit longer than that, which can leave out a warning that only just fitted.
- A device has two bookmarks at most: the one that it was last given, and the one that the same sync sent. They survive a crash, don't expire, and never change their meaning.
- You have four devices at most. A fifth replaces the one that has gone longest without being given a bookmark.
- A sync without `device` stores nothing.

| If | Then |
|-|-|
| The reply is lost | Send the same request again |
| The reply is cut before the newline that ends its last line | Send the same bookmark and lists again, and add what did arrive to `held`, `partial` and `noticed`, as in `{"budget":500,"device":"phone","bookmark":"5c1e07a9b3d2f864","held":{"fan-motor":"2:037070ba"}}` |
| The last line has no bookmark | The server had no room to save one. Take the frames and notices, and go on as for a cut reply |
| You get 409 `unknown_bookmark` | It has been displaced, or a restore has lost it, or it isn't this device's. Send your full lists once, with CRCs, `device` and no bookmark |

## Routes
Requests are JSON. All but `/join`, `/login` and `/healthz` need a bearer token. A refusal is `{"error", "message"}`. A member is whoever a moderator has invited, and an admin is a moderator who outranks the others.

| Route | Who | Body, and what it does |
|-|-|-|
| `POST /sync` | member | See below |
| `PUT /articles/NAME` | member | `{base, text}` or `{base, patch}`, with a `topic` to set or change it. `base` is the version that was edited, or 0 for a new article. Returns `{version}`, or 409 `conflict` with `latest` if someone else got there first, or 409 `unknown_base` if the server doesn't have that base. It's safe to send again |
| `GET /articles/NAME?version=N` | member | Returns `{version, topic, author, text}`, by default the latest, with no budget |
| `PUT /articles/NAME/urgent` | moderator | `{version}` makes the article urgent for everyone who lacks that version, and an optional `warning` tells them why. `DELETE` removes both |
| `POST /invitations` | moderator | Returns `{invitation}`, which works once, within 30 days |
| `POST /join` | anyone | `{name, password, invitation}`, and returns a `token` |
| `POST /login`, `POST /logout` | member | `{name, password}` to log in, which returns a `token` |
| `PUT /members/NAME` | moderator | `{standing}`, which is `moderator`, `member` or `barred`. Only an admin can give `moderator`, or change a moderator's standing, and only a later admin can change an admin's. Anyone else gets 403 |
| `GET /healthz` | anyone | Returns `ok` |

A member's name is up to 64 bytes with no `/`, and is percent-encoded in a path. One that looks like an email address is only a name, and nothing checks that the address is theirs.

Names of articles and topics are 1 to 48 of `a-z`, `0-9` and `-`. The handbook holds 5,000 articles of up to 256 KiB each.

## For the operator
The server listens on `HOST`:`PORT` (127.0.0.1:8080), and keeps its data in the folder `DATA` (data/). `ADMIN_NAME` and `ADMIN_PASSWORD` add an admin as it starts.

### Disk and memory
- There's no quota of disk. Every version is kept whole, so one member can add about 1.3 GB a day until they're barred.
- An article's place is never freed, and one member can fill all 5,000.
- Comparing large texts takes memory. With `STET_MEMORY=256M`, some of 12 simultaneous syncs of a 256 KiB rewrite got 500. One at a time worked.

### Members
- A `/join` that's sent again, as after a lost reply, gets 403 though the account was made. The member should log in.
- A token lasts 30 days, and a member keeps only 20 of them, so a further login ends an earlier token.
- A password can't be changed. A member whose password is lost or stolen has to be barred, and join under a new name.
- Barring someone undoes none of their work. Their edits stay, and so do a barred moderator's marks and warnings.
- A mark stays when its article is edited. So an edit that undoes a correction is sent as urgent to those who lack the marked version.

### If an admin's password is stolen or lost
1. Start the server with a new `ADMIN_PASSWORD`, and an `ADMIN_NAME` that no member has. A name that's taken adds nobody, and changes no password or standing.
2. Log in as the new admin, who outranks every earlier one.
3. Send `PUT /members/OLD-NAME` with `{"standing":"barred"}`. That ends the old admin's tokens, logins and invitations, and starting the server with their name doesn't bring them back.
4. Bar anyone whom the thief appointed or let in, and correct their edits and marks. Any moderator can let the old admin back as an ordinary member, with the same password, so bar the old name once more at the end.

Admins who were added by earlier releases all have the same rank, so it takes a new one to bar any of them.

### Backups and damage
To take a backup, stop the server and copy its data folder. To restore one, stop the server and put the copy in that folder's place.

- A restore undoes the bars that were made since the backup, and those members' tokens work again. So bar them again, and repeat the steps above if one was an admin.
- A restore also takes newer corrections back from members, without telling them. They get the backup's text as an ordinary update.
- If a saved text is damaged, each sync that needs it or gives its CRC gets 500 `damaged`, while `/healthz` still says `ok`. Saving the article again doesn't help those who hold the damaged version, so the remedy is a restore.

## What's proved, and what's tested
It's proved that a sync's reply never goes over its budget, that each patch gives exactly the saved text, that updates come in the order above, and that a member who lacks anything gets some of it. It's also proved that a saved version never changes, and that only a moderator decides what's urgent. It's only tested that a sync is answered in time, that patches are short, and that an article arrives over many syncs. Signing in, barring and surviving crashes are only tested too. The details follow.

`stet prove --thorough` checks the proofs, and `stet test --thorough --scripts` runs the tests.

### Proved
The proofs assume that the store and the other libraries work as they say, and that your text of a version is this server's if the number and any CRC that you give match. A restore can break that for a bare number. With a CRC, two texts match by chance about once in four billion. They also assume that you send a bookmark only once you've taken all of its reply, and list what has changed since.

**Proved of every sync that's answered,** from the fields of its request to the bytes of its body. src/sync_promises.stet has the exact terms for what's sent, and src/budget_promises.stet those for the layout and for which warnings fit.
- The body, with any bookmark, is no larger than the accepted budget, which is no larger than the one requested. It's warnings, frames, notices and a last line, as described above, and nothing else.
- It starts from the copies and notices that are saved for your bookmark, under your name and that device's, with each entry in `held` or `noticed` replacing the bookmark's. All that follows holds in the same way whether they were listed or remembered.
- The reply's bookmark is saved as standing for just those, the versions whose payloads the body finishes, and the body's notices. Saving it keeps the bookmark that you sent.
- A held copy or a begun transfer that's given with a CRC counts if the saved text of that version has that CRC. Otherwise the copy counts as none, and the transfer starts again.
- Each payload is the saved text, or a patch that turns the saved text of the version that you hold into exactly that. That version is the one that the sync started from, or the one that the frame before has just given you. The header has the right topic and CRC.
- Each article that you lack is one update. It has the importance and the wait described above. The frames serve the first updates in that order, skip none, and finish each before the next. LEFT counts the rest.
- If you lack anything, the reply finishes a payload or has at least 32 bytes of one. Its complete frames stop only at one that doesn't fit beside the warnings, the longest last line and any bookmark, or at the limits on a sync's work in NOTES.md, and no transfers are queued past those limits.
- A resumed payload goes on from your offset, with the same bytes as before, whatever has been edited since. This proof is about one release of the server.
- A begun transfer starts again only for the three reasons above, and always does for an undo or a correction. So having part of an uncorrected text never makes the frames of an urgent correction larger than a fresh one, if the budget is ample.
- No edit sets you back. What's left of a begun payload plus its whole size never grows in a fresh start, unless the new payload is one that any frame finishes, or the begun text is older than an urgent mark and gives way to the latest. Each piece takes from that sum.
- A transfer that starts afresh is the smaller of the whole copy and the patch that was found, headers included.
- The notices are true, and are the first of those that you're owed.
- Each warning is one line, with just the version and the text that are saved in its article's mark, and you lack that version.
- You get just the warnings that fit as described above, in order, and so all of them with the budget that's given there. Unless the reply finishes its first frame, all but the first of them take at most a quarter of the budget.

Those proofs are of one sync at a time. That they add up to an article arriving, however it's edited on the way, is only tested. It still has to wait for any update that comes before it.

**Proved of every route,** including any that's added later:
- None can change a saved version, skip one, or save one under another member's name. A later edit always counts as later for the wait.
- None can change what a bookmark stands for while it's kept, or add or drop another member's.
- Only a caller with a moderator's role can change what's urgent, or give, change or remove a warning.
- Only a caller with an admin's role can give a member a moderator's role.
- All but `/join`, `/login` and `/healthz` require a caller who has signed in.

**Proved of the code that saves an edit:** the saved text and topic are those that were asked for, and an uploaded patch is applied to its `base` as described above. An edit gets no further if its `base` has a CRC that isn't the saved text's. An edit makes a new version only if it started from the latest. Once its fields have been accepted, such an edit is always saved, unless the handbook or the article is full. One that's refused as a conflict is recorded for its author.

**Proved of the code that saves a mark:** it saves just the version and the warning that were asked for, in place of the article's mark, unless that's on a later version.

**Proved of the code that picks a new admin's role:** it's higher than that of every member in the list that it's given.

### Only tested
- That the patch which is found is short. In prose, hex dumps and five other kinds of text, it's within a tenth and 20 bytes of the edits that were made. Those texts are random. It can be several times longer if text was moved, or if most lines are identical.
- That an edit which is simply undone needs only the empty patch, and that a transfer does start again for a shortcut.
- That a patch has the same bytes after an upgrade. src/patches.tests has checksums of 1,700 patches, so a change to the comparison, or to the library under it, fails if it alters one of those.
- That a sync is answered at all, without a panic and in time, though the step that packs the reply is proved never to panic. The scripts in test/ run the built server at its largest sizes. A sync reads each text whose CRC it's given. For 5,000 of the largest articles that's 1.3 GB, which took 0.2 s from the system's cache, and would take longer from a slow disk.
- That a bookmark gets the very same bytes as listing all that it stands for.
- That a device is given a bookmark unless the disk is full, and that a sync which is refused or has no `device` stores nothing.
- Which other bookmarks and devices are kept, and that a bookmark which was displaced, or lost in a restore, stays unknown. That rests on its being 64 random bits.
- That a budget of 520 always gets the first warning.
- That as many notices are sent as there's room for, and how much a piece has beyond those 32 bytes.
- Reading a request's JSON, including a version with a CRC and which warnings are refused, the few lines that pass an edit to the proved code and word its reply, and that a refusal fits the smallest budget.
- That a valid edit's fields are accepted, whether its `base` is a bare number or has the right CRC, and that an edit which is sent again isn't taken for a conflict.
- That a moderator's request reaches the code that saves a mark, that it leaves other articles' marks alone, that `DELETE` removes one, that a mark from an earlier release has no warning, and what `GET /articles/NAME` returns.
- Who gets a token or an admin's role, who can bar or demote whom, that this works for any name, and that a stranger or a barred member can't tell which articles exist.
- Crashes, disk faults, and simultaneous edits and marks.

Long stories of edits, urgent marks, warnings, syncs, dropped connections and lost versions are also compared with a plain model, with bookmarks and without.
