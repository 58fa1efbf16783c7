# Notes

## Rules that must always hold
1. A sync never sends me a body larger than the budget that it accepted, counting any warnings and bookmark.
2. A patch fits the version that I hold, and gives me exactly the text that was saved.
3. I get the more important update first, and of two that are equally important, the one that has waited longer.
4. Every sync brings me closer to having an article, however small my budget, however large the article, and whatever warnings or bookmark come with it. I can go on where I stopped. However the article is edited between my syncs, a version newer than mine arrives in the end, unless moderators keep marking newer ones.
5. I'm never sent a patch when the whole article is cheaper, or the reverse.
6. Nobody's edit replaces one that they hadn't seen, and a saved version never changes.
7. Only members can read or edit. Only a moderator can make a correction urgent, or give, change or remove a warning.
8. When I give a copy's CRC, the server never takes it for a text with another CRC, in a sync or an edit. Across a restore from a backup, the rules above depend on my giving it.
9. Having part of the uncorrected text never makes an urgent correction cost me more than starting afresh. The cost is the bytes of its frames, as if the budget were ample.
10. Nobody becomes a moderator unless an admin makes them one.
11. Anyone but the newest admin can be barred, whatever their name.
12. A bookmark gets me just the frames and notices that listing all it stands for would get. No lost reply, crash, restore or other device makes it stand for a text that I don't have.
13. A warning that I'm sent is exactly what the moderator wrote, about a correction that I lack.

## Other rules that a user would notice

### Syncs
- The first update that doesn't fit in what's left of the budget is sent in part, if at least 32 of its bytes fit. No later update passes it, however small.
- Notices never displace a complete update, and take at most a quarter of the room that a piece could have had. So some may wait for a later sync.
- An article that I don't hold gets a notice only if it's urgent or a conflict. An urgent notice is repeated even if I list it in `noticed`.
- A name that the server doesn't have is ignored.
- One sync stops after comparing about 64 MiB of text, or before a fifth article that's listed in `partial`, even if it has budget left. This limit on its work outranks rule 9: with five or more begun transfers, I may need an extra sync for an urgent correction, though its frames are no larger.
- A patch comes from comparing lines, then words, and then runs of 16 bytes, so text that was moved is sent again.
- Patches to a version are always found in the way that was current when it was saved, so an upgrade never spoils one that I have in part. For versions that the first release saved, that's by lines and words alone.

### Bookmarks
- If one of my device's two bookmarks already stands for what a reply leaves me with, I get those digits again. Any other bookmark is random.
- A sync with `device` and no bookmark leaves that device only the bookmark that it's given.
- If another sync displaces my bookmark while my reply is being worked out, I get 409 `unknown_bookmark`.
- A server that's too short of memory to save a bookmark answers as it does when the disk is full. Any other failure to save one gets a 5xx, and the bookmark that I sent still works.
- A `device` or a `bookmark` that's null gets 400.

### Edits
- Edits are never merged for me. A refused edit isn't kept, so I merge it on my device and send it again.
- A later edit that builds on my saved one isn't a conflict.
- An article can be emptied, though it can't be deleted.

### Members
- A member may send 5,000 edits a day, and a moderator may make 200 invitations a day. Refused edits count, and a restart of the server clears both counts.
- Barring a moderator ends their standing, so only an admin can make them one again.
- An admin whose standing is changed is never an admin again under that name. No admin can change their own standing.
- An invitation works only while its maker is a moderator, and works again if they're made one again.
