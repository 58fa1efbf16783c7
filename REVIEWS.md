# Reviews

## 2027-01-07, of c73e6cc
Everything below was seen on the built server.

### Bugs, worst first
**1. An article that keeps changing may never arrive, and holds back every update behind it.**

Input:
1. Save `tv`, in topic `tv`, as `"Unplug the set first.\n"`. Save version 2 as that line and 600 `a`s, and mark it urgent.
2. Save `fan` as `Fit 4 uF.`, and mark it urgent.
3. A member syncs with `{"budget":500,"held":{"tv":1}}`, and gets `patch tv 1 2 tv urgent b21e2687 0+421/611`.
4. Save version 3 of `tv`, with 600 `b`s for the `a`s. Don't mark it.
5. The member syncs again, adding `"partial":{"tv":{"from":1,"version":2,"offset":421}}`.
6. Go on swapping the letters, once between each two syncs.

Right answer: the member gets a corrected `tv`, and then `fan`, within a few syncs. At step 5, only 190 bytes of the urgent version are left. Rule 4 in NOTES.md says that every sync brings me closer, and NOTES.md also says that an article "which keeps changing still arrives".

What it did: step 5 gets `patch tv 1 3 tv urgent 0d2ec016 0+421/611`, and every later sync starts from 0 too. After 100 syncs and 49,300 bytes, the client in test/club.py still had `tv` 1 and no `fan`. A member who began with no copies had both after 3 syncs. It was the same with no marks and a fresh hex dump for the letters. With paragraphs of prose, `fan` took 13 syncs.

NOTES.md and README.md do describe this restart, where the latest version "would cost more" after the begun one. Here it costs 613 bytes against 611. So that rule and rule 4 disagree, and rule 4 is the one that must always hold.

**2. A warning that fits is left out, if the reply would have been within a few bytes of the budget.**

Input: save the two versions of `fan` from TICKET.md, and mark version 2 with a warning of 200 `x`s. Sync with `{"budget":279,"held":{"fan":1}}`.

Right answer: the `warn` line, the patch and `end 0 279`, which are 273 bytes in all. The ticket asks for the line, and NOTES.md excuses it only "if the reply couldn't otherwise fit and bring the member closer".

What it did: it sent the patch and the last line, in 61 bytes. The member now has the correction, so they never see the warning. That happens from a budget of 273 to one of 279, and 280 gets the 273 bytes. Beside a piece of the ticket's `tv`, the same warning needs a budget of 305 for a reply of 296 bytes.

### For the owner to decide
- **Should a member be told that a warning was left out?** With a budget of 256, a member fetched four urgent articles in 135 syncs, and saw none of their three 190-byte warnings. This is the open question in NOTES.md.
- **May warnings crowd out the correction, and the urgent notices?** With a budget of 500, those warnings left 33 bytes a sync for the first article, of 20,000 bytes. Catching up took 109 syncs and 53 KB, against 54 syncs and 26 KB with no warnings. The first reply had two warnings and no notices, so it didn't name the other two urgent articles at all.
- **What if the admin's password is stolen?** README.md says to bar such a member, but nobody can bar the admin. A second admin, added through `ADMIN_NAME`, gets 403 `outranked`, and the first can still log in and change warnings.
- **Should a barred moderator's warnings stay?** They're still sent, and no route says who gave one.
- **Should README.md say what to redo after a restore?** A moderator who was barred since the backup is one again, and their old token removed a warning.
- **Should bare version numbers still be accepted?** Their known gap now hides warnings too. After a restore, a member who listed a lost version as `3` got only `end 0`, though the new version 3 had a warning. With the CRC, they got both the warning and the text.

### What else was tried, with no bug found
- Warnings with half a surrogate pair, bad UTF-8, control characters, emoji, combining marks, U+2028, spaces at the ends, and repeated or misspelled fields. Huge and malformed budgets, offsets and patches.
- Strangers, members, and demoted or barred callers, a reused idempotency key, and odd member names.
- About 16,000 syncs by six devices, with bookmarks and without, among random edits, marks, lost replies and kills. Texts, order and warnings were checked against a separate model. The names and texts resembled a reply's own lines.
- 500 marks and 2,000 syncs from 12 callers at once.
- Each data file cut short, after which the server either gave the same reply or refused to start. The data folder reached through a link.
- Full rewrites of 256 KiB in 12 kinds of text, where the slowest sync took 0.55 s, and the three `largest` scripts in test/.

## 2027-01-08, of 38afd23
The code is the same as in the review above, so its two bugs are still open. This one looked where that didn't. Everything below was seen on the built server.

### Bug
**A member whose name looks like an email address can't be barred, even by the admin.**

Input:
1. The admin saves `fan` as `Fit 4 uF.`, and makes an invitation.
2. Someone sends it to `POST /join` with the name `ana@club.example`, and gets 201 and a token.
3. The admin sends `PUT /members/ana@club.example` with `{"standing":"barred"}`.
4. That member syncs, and saves version 2 of `fan` as `Fit 2 uF.`

Right answer: step 3 gets 204 and step 4 is refused, as for a member named `ana`. Or else step 2 refuses the name. README.md says that a moderator can bar a member, and that's its only remedy for a stolen password or a member who fills the disk. NOTES.md does without a quota because members "can be barred".

What it did: step 3 gets 404 `not_found`. Both requests in step 4 get 200, so `fan` now says `Fit 2 uF.` After a restart, the member can still log in and still can't be barred. Writing `%40` for the `@`, or giving the member's id, gets 404 too. So does `{"standing":"moderator"}`, so they can't be made a moderator either.

The names `m@rio`, `ana@club` and `an@` can't be barred either, though `@ana` can. Whoever is invited chooses their own name.

### For the owner to decide
- **Should a member be told when a restore takes a correction away from them?** A member held `Fit 4 uF.`, an urgent version 2 that a restore then lost. They gave its CRC, and got `Fit 2 uF.` in `whole fan 0 1 t routine`. The client in test/club.py overwrote the correction, which the server no longer had.
- **Should an edit that undoes a correction be sent as urgent?** A moderator marked a version, and an ordinary member then put the dangerous text back. A sync that lacked the marked version got only the dangerous text, as `urgent`.
- **May an unmarked edit go ahead of another article's urgent correction?** A member had 900 of the 1,000 bytes of an urgent `radio` 1, and an unmarked version 2 added 20 KB. A budget of 5,000 finished version 1, and spent 4,765 bytes on the patch to 2, as `urgent`. A 9-byte urgent `fan` got only a notice.
- **Should a transfer that has barely begun be finished after a full rewrite?** With 436 bytes of a 20 KB article that was then rewritten, catching up took 92 syncs and 45 KB. With none of it, that took 47 syncs and 23 KB. NOTES.md has this rule, and the first bug in the review above pulls the other way.
- **Should there be a way to free an article's place?** One member filled the handbook with empty articles in under 2 seconds, within their daily limit. After they were barred, the admin's new article still got 409 `handbook_full`, and the empty ones cost another member 189 KB.
- **Should one damaged text stop a whole sync?** After one bit was flipped in a data file, 1,499 of 1,500 articles could be read. But a sync that gave all their CRCs got 500 `damaged`, in place of an urgent correction to a sound article. With bare numbers it got the correction. `/healthz` still said `ok`.
- **Should README.md say how much memory the server needs?** When 12 syncs at once lacked one rewrite of 256 KiB, five got 500 with `STET_MEMORY=256M`, and 11 did with `64M`. One at a time worked.
- **Should the documents give two more rules about signing in?** A `/join` that's sent again, as after a lost reply, gets 403 `bad_invitation`, with no hint that the account was made. And a token can end before its 30 days, since a member keeps only 20.

### What else was tried, with no bug found
- Upgrades from the data of 18521bb, 18ad643 and ba75e98, each after a clean stop and after a kill. Tokens, invitations, marks, conflicts, a half-sent patch and ba75e98's bookmark all carried over, and the replies had the same bytes. Going back was refused, and lost nothing.
- A full disk, imitated by making the server's writes fail. Edits and marks got 507, syncs came without a bookmark, and the old bookmark worked afterwards.
- A second server on the same data, which was refused. Saving 6,000 bookmarks of 1,500 articles each added only 2 MB to the folder.
- 19,200 random versions made of flags, joined emoji, combining marks, Thai, Hangul, CR and NUL, each synced and compared with what was saved.
- 34 kinds of large edit, such as new line endings, rewrapping, tables and cutting down to a stub. The slowest sync took 0.21 s.
- Up to 48 syncs at once, each comparing about 64 MB. From 24 on, some got 503, but an edit and a small sync were still answered within 0.2 s.
- An upload that took 105 s, a reply that was read over 150 s, an upload cut short, a patch of 150,000 hunks, HTTP/1.0 and odd headers. No body went over its budget.
- About 35 other member names. Each was refused, or could be barred.
