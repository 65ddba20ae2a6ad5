# Notes

## Open questions about the spec
- **What do the servers look like?** The spec names none. We assume one origin that takes drafts and changes, and delivery servers that copy each change whole and in order, some time later.
- **May a reader move between servers while a group goes up?** Each server switches a whole group at once, but not at the same instant as the others. Until the last has, a link inside the group can be missing on *another* server. No order of publishing avoids that for a circle, so readers should stay on one server. Links that leave a group are safe on every server.
- **Does "everything it links to" include other sites?** We take it to mean this site, and never call another host.

## Rules that must always hold
1. No link sends me to a missing page: a page goes live only when everything it links to is confirmed live on every delivery server, or goes live with it.
2. A required translation always has the same revision as its original.
3. A rollback never removes a page that a live page still links to, on any server.
4. An old address keeps its page until the new pages are all live, and its redirect then leads to a page.
5. What the report calls live is live on every server, and it names the failure behind all that isn't.
6. These hold even if a run is killed, a reply is lost, or two people run it at once.
