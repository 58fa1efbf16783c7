# Reviews

## 2027-01-07, of c73e6cc
Everything below was seen on the built server.

### Bugs, worst first
**1. An article that keeps changing may never arrive, and holds back every update behind it.**

Input:
1. Save `tv`, in topic `tv`, as `"Unplug the set first.\n"`. Save version 2 as that line and 600 `a`s, and mark it urgent.
2. Save `fan` as `Fit 4 uF.`, and mark it urgent.
3. A member syncs with `{"budget":500,"held":{"tv":1}}`, and gets `patch tv 1 2 tv urgent b21e2687 0+421/611`.
4. Save version 3 of `tv`, with 600 `b`s for the `a`s. Don't mark it.
5. The member syncs again, adding `"partial":{"tv":{"from":1,"version":2,"offset":421}}`.
6. Go on swapping the letters, once between each two syncs.

Right answer: the member gets a corrected `tv`, and then `fan`, within a few syncs. At step 5, only 190 bytes of the urgent version are left. Rule 4 in NOTES.md says that every sync brings me closer, and NOTES.md also says that an article "which keeps changing still arrives".

What it did: step 5 gets `patch tv 1 3 tv urgent 0d2ec016 0+421/611`, and every later sync starts from 0 too. After 100 syncs and 49,300 bytes, the client in test/club.py still had `tv` 1 and no `fan`. A member who began with no copies had both after 3 syncs. It was the same with no marks and a fresh hex dump for the letters. With paragraphs of prose, `fan` took 13 syncs.

NOTES.md and README.md do describe this restart, where the latest version "would cost more" after the begun one. Here it costs 613 bytes against 611. So that rule and rule 4 disagree, and rule 4 is the one that must always hold.

**2. A warning that fits is left out, if the reply would have been within a few bytes of the budget.**

Input: save the two versions of `fan` from TICKET.md, and mark version 2 with a warning of 200 `x`s. Sync with `{"budget":279,"held":{"fan":1}}`.

Right answer: the `warn` line, the patch and `end 0 279`, which are 273 bytes in all. The ticket asks for the line, and NOTES.md excuses it only "if the reply couldn't otherwise fit and bring the member closer".

What it did: it sent the patch and the last line, in 61 bytes. The member now has the correction, so they never see the warning. That happens from a budget of 273 to one of 279, and 280 gets the 273 bytes. Beside a piece of the ticket's `tv`, the same warning needs a budget of 305 for a reply of 296 bytes.

### For the owner to decide
- **Should a member be told that a warning was left out?** With a budget of 256, a member fetched four urgent articles in 135 syncs, and saw none of their three 190-byte warnings. This is the open question in NOTES.md.
- **May warnings crowd out the correction, and the urgent notices?** With a budget of 500, those warnings left 33 bytes a sync for the first article, of 20,000 bytes. Catching up took 109 syncs and 53 KB, against 54 syncs and 26 KB with no warnings. The first reply had two warnings and no notices, so it didn't name the other two urgent articles at all.
- **What if the admin's password is stolen?** README.md says to bar such a member, but nobody can bar the admin. A second admin, added through `ADMIN_NAME`, gets 403 `outranked`, and the first can still log in and change warnings.
- **Should a barred moderator's warnings stay?** They're still sent, and no route says who gave one.
- **Should README.md say what to redo after a restore?** A moderator who was barred since the backup is one again, and their old token removed a warning.
- **Should bare version numbers still be accepted?** Their known gap now hides warnings too. After a restore, a member who listed a lost version as `3` got only `end 0`, though the new version 3 had a warning. With the CRC, they got both the warning and the text.

### What else was tried, with no bug found
- Warnings with half a surrogate pair, bad UTF-8, control characters, emoji, combining marks, U+2028, spaces at the ends, and repeated or misspelled fields. Huge and malformed budgets, offsets and patches.
- Strangers, members, and demoted or barred callers, a reused idempotency key, and odd member names.
- About 16,000 syncs by six devices, with bookmarks and without, among random edits, marks, lost replies and kills. Texts, order and warnings were checked against a separate model. The names and texts resembled a reply's own lines.
- 500 marks and 2,000 syncs from 12 callers at once.
- Each data file cut short, after which the server either gave the same reply or refused to start. The data folder reached through a link.
- Full rewrites of 256 KiB in 12 kinds of text, where the slowest sync took 0.55 s, and the three `largest` scripts in test/.
