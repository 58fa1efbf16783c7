# Notes

## Open questions about the spec
- **Which comes first, an urgent correction or a conflict?** The spec gives both priority. Urgent corrections go first here, since one may be about safety.
- **What is a conflict with a member's own work?** Here it's a newer version of an article that they have unsent changes to, or that made the server refuse their edit. A later edit that builds on their saved one isn't a conflict.
- **Are the wanted topics ranked?** Here they are, in the order that the request lists them.
- **Since when has an update been waiting?** Here, since the first edit that the member lacks, so another edit never sends an article to the back.
- **Who is a member?** Here, whoever a moderator has invited.

## Rules that must always hold
1. A sync never sends me a body larger than the budget that it accepted.
2. A patch fits the version that I hold, and gives me exactly the text that was saved.
3. I get the more important update first, and of two that are equally important, the one that has waited longer.
4. However small my budget and however large the article, every sync brings me closer to having it, and I can go on where I stopped.
5. I'm never sent a patch when the whole article is cheaper, or the reverse.
6. Nobody's edit replaces one that they hadn't seen, and a saved version never changes.
7. Only a moderator can make a correction urgent, and only members can read or edit.
