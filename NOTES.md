# Notes

## Rules that must always hold
1. No link sends me to a missing page: a page goes live only when everything it links to, in HTML, CSS or SVG, is confirmed live on every delivery server, or goes live with it.
2. A required translation always has the same revision as its original.
3. A rollback never removes a page that a live page, style sheet or picture still links to, on any server, nor one that a page or redirect which it's due to restore links to.
4. An old address keeps its page until the new pages are all live, unless that would break rule 2, and its redirect then leads to a page.
5. What the report calls live is live on every server, and it names the failure behind all that isn't.
6. A rollback exits with 0 only if the origin knows the release, and all of it is undone.
7. These hold even if a run is killed, a reply is lost, or two people run it at once.
8. A rehearsal changes nothing.
9. If the site and the folder stay unchanged and the servers work, the real run does exactly what the rehearsal said.
10. A rehearsal lists every problem, and holds something back only if it lists one.
11. A run with `--only` changes no address that I didn't name.
12. Publishing part of a sound release, and then all of it, gives readers the same site as publishing it in one go.
13. The time to report a server that has stopped working doesn't grow with the number of pages. It counts from the first call that fails.

## Other rules
- There's one origin, which takes drafts and changes. Each delivery server copies each change whole and in order, some time later. README.md has the API.
- Readers have to stay on one server. Each server switches a whole group at once, but until the last has, a link inside that group can be missing on another server. Links that leave a group are safe on every server.
- Only links to this site are checked, and no other host is called.
- A redirect is confirmed by a 301, 302, 307 or 308 that leads to the right address. A full URL is read as a link would be, so its query is ignored. At the server's own host, it can't name another port than the server's, 80 or 443, since that may be another server.
- A group goes live only once every server has an intact copy of each of its drafts. The same goes for the pages that a rollback brings back.
- A page waits for the new version of a page that it links to, even if an old version is live, unless `--only` leaves that page out. A link to a live redirect counts as a link to the page behind it too.
- A page or redirect that's already live as the release has it, with no defect or broken link of its own, leaves a group that has anything else in it. So it's reported apart, and holds back nothing that links to it. A group that's all live stays one, and is confirmed as one.
- A link to an address that the release retires is allowed. A redirect from an address that was empty isn't kept for last if a page in the release links to it.
- If the revision changes, and only some of an original and its translations move, their redirects go up with their group and not last, to keep the revisions together.
- A redirect that leads to another which the release replaces waits for that one, so the two never make a circle on the way.
- If the index has a redirect that gets to no page, and the run changes an address on its way, a link to it waits for that change.
- A missing file, an unresolvable link, or a missing or mismatched translation holds back that page's group and whatever waits for it. A mistake in release.json, such as an unknown field or an address that's listed twice, stops the whole run.
- A circle among a release's own redirects, of any length, is such a mistake for `plan` and `publish`, but doesn't stop a rollback.
- If a run's redirects would make a circle with live ones, or a rollback's with each other, every one on the circle that isn't live yet is held back. One that only leads into the circle isn't, nor is one that readers already get, from whichever release.
- A run reads the index again just before it reports. If it's interrupted or the origin is down by then, it reports what it last saw on every server.
- A group that another run turns out to have changed is reported as not confirmed. If it has pages, the release's last redirects are held back too.
- A real run's report gives one failure for each group, and `plan` one defect for each page. Mending it may uncover another.
- A translation that isn't required is an ordinary page, with any revision.
- A required translation stays tied to its original in later releases, so they're revised or retired together, unless a release lists both and no longer requires that language. Correcting one of them alone keeps the tie. So a release that retires a moved translation's old address has to list the original too.
- An address is written without escapes, and /a and /a/ are different. A link's query and fragment are ignored. Nothing can be published under /_drafts/.
- A `<base>` that browsers ignore is ignored. One inside `<noscript>`, which only some obey, counts as an unresolvable link.
- A file's extension gives its media type, and an unknown one is served as a download. Links are read only from .html, .htm, .css and .svg files.
- A relative link in CSS or SVG is resolved against its own file's address, or its page's base. A comment isn't a link, nor is other quoted text, a `data:` URL, `url(#part)` or an empty `url()`.
- In an .svg file, an element that isn't SVG's, XHTML's or MathML's has no link but XLink's `href`. One with no namespace counts as SVG's, and an `xlink:` that isn't bound as XLink's. A namespace may be an entity from the file's doctype. A file that isn't well-formed XML still has its links read.
- A `url()` without quotes ends at its first `)`. It counts as a link even if browsers would drop it, as they do one with a space inside.
- Revisions are the editor's word. A page's text may change while its revision stays the same.
- A release can't lower the revision of another's page, even one that it has already replaced, nor publish or roll back an address where a later release has replaced it. Roll the later one back first. Until then, a rollback keeps whatever the replaced page links to or is paired with, so that the page can come back.
- Publishing a changed release under the same name replaces its pages, and one rollback undoes all that was published under that name. Dropping a page from release.json doesn't remove it.
- A rollback begins with an empty change, which makes the origin refuse any change that a killed run left on its way. It removes nothing until every server has caught up with that.
- The origin knows a release while some address has an edition from it, or was last changed by it. So a rollback can be repeated until other releases have changed all its addresses. For an unknown name, it still makes its empty change, and then exits with 2.
- A rollback waits for every server, as a publish does. One that's down holds it up until it's back or is left out of `--server`.
- A rollback isn't done until every server has all that was on the site when it began. If another run publishes more of the release meanwhile, those addresses are reported as held back.
- A rollback removes a page that only another release's replaced page links to, unless it's due to restore that one. That replaced page then can't be restored until the removed one is published again.
- A rollback follows rules 1 and 2 too, so it doesn't restore a page that links to an address which is already empty. Only such an address "isn't on the site".
- A page or redirect is due to be restored if it's just below the release's edition, even while it's held back or a later release covers both. A rollback keeps what it links to, any partner that it would lose for good, and all that those link to or are tied to. Restored pages don't wait for what's kept.
- A restored page does wait for an older page that it links to, even while another release's live page holds that one back through a tie. So two releases whose parts took turns can block each other's rollbacks, as they can with redirects that would make a circle.
- Once the origin's index can't be read again, the run sends no more changes.
- A call fails if it gets no response, a 5xx or a 429. Any other response, even a refusal or a 404, shows that the server is working, and starts README.md's count again. Failures for just one draft, address or change never count as a stopped server, but those for several can.
- Once the origin has stopped, no more changes are sent, even if only uploads were failing. Once a delivery server has, nothing more is checked on any server.
- Pages with the same draft, or waits for the same address, share a failure that comes while they're queued.
- If a rollback's empty change fails, every group is reported as held back, with exit code 1. If the origin refuses it, or doesn't know the release, the exit code is 2.
- A rollback's removal names a server that's behind before it names a page that still links there.
- `plan` takes the site to be empty, so pages that are already live can make the real groups differ.
- A rehearsal's problems are judged as if the whole release, or all that `--only` names, went up at once, or were undone at once except where a later release has replaced it. Waiting for something that's held isn't a problem.
- A rehearsal says `replace` or `retire`, and not `keep`, where another release has put the very same thing, since the run adds its own edition.
- A rehearsal lists each of the run's redirects on a way that ends at nothing. A page's link to such a redirect is listed under the redirect's address, as the real run does.
- A rehearsal judges a page's other links as if a `<base>` that can't be resolved weren't there. For a file that can't be read, or isn't UTF-8, it judges just the links that release.json lists.
- With `--strict`, a run that has any problem prints its rehearsal and exits with 1. It sends no draft or change, except a rollback's opening empty one.
- With `--only`, a redirect that covers a live page is held back until every page that's left out is live on every server, from this release and as its folder now has it. A rehearsal lists each one that isn't. The exception for moved translations still applies.
- With `--only`, a redirect from an empty address, or in place of another redirect, takes no page away, so it doesn't wait for the pages that are left out.
- With `--only`, an address that's left out counts as it is on the site. So a link to one that's still empty is broken, and a named page is held back unless each partner that's left out is live at its revision.
- A named page is tied just as the whole release would tie it. If the release ends a tie, one of the two still can't change its revision until the other has been published.
- A missing or mismatched translation is its original's defect, so it doesn't hold back a translation that's named without the original.
