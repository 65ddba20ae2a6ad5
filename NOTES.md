# Notes

## Rules that must always hold
1. No link sends me to a missing page: a page goes live only when everything it links to, in HTML, CSS or SVG, is confirmed live on every delivery server, or goes live with it.
2. A required translation always has the same revision as its original.
3. A rollback never removes a page that a live page, style sheet or picture still links to, on any server, nor one that a page or redirect which it's due to restore links to.
4. An old address keeps its page until the new pages are all live, unless that would break rule 2, and its redirect then leads to a page.
5. What the report calls live is live on every server, and it names the failure behind all that isn't.
6. A rollback exits with 0 only if the origin knows the release, and all of it is undone.
7. These hold even if a run is killed, a reply is lost, or two people run it at once.
8. A rehearsal changes nothing.
9. If the site and the folder stay unchanged and the servers work, the real run does exactly what the rehearsal said.
10. A rehearsal lists every problem, and holds something back only if it lists one.
11. A run with `--only` changes no address that I didn't name.
12. Publishing part of a sound release, and then all of it, gives readers the same site as publishing it in one go.
13. The time to report a server that has stopped working doesn't grow with the number of pages. It counts from the first call that fails.

## Other rules
SPEC.md and README.md give the rest.

### Addresses and links
- An address is written without escapes, and /a and /a/ are different. A link's query and fragment are ignored. Nothing can be published under /_drafts/.
- A `<base>` that browsers ignore is ignored. One inside `<noscript>`, which only some obey, counts as an unresolvable link.
- A relative link in CSS or SVG is resolved against its own file's address, or its page's base. A comment isn't a link, nor is other quoted text, a `data:` URL, `url(#part)` or an empty `url()`. A `url()` without quotes ends at its first `)`, and counts even if browsers would drop it, as they do one with a space inside.
- In an .svg file, an element that isn't SVG's, XHTML's or MathML's has no link but XLink's `href`. One with no namespace counts as SVG's, and an `xlink:` that isn't bound as XLink's. A namespace may be an entity from the file's doctype. A file that isn't well-formed XML still has its links read.
- An unknown field in release.json, an address that's listed twice and a circle among its own redirects are mistakes, which stop the whole run. The circle doesn't stop a rollback.

### Groups and their order
- Readers have to stay on one server. Each server switches a whole group at once, but until the last has, a link inside that group can be missing on another server.
- A page waits for the new version of a page that it links to, even if an old version is live. A link to a live redirect counts as a link to the page behind it too. If that redirect gets to no page, the link waits for the run's first change on its way.
- A page or redirect that's already live as the release has it, with no defect or broken link of its own, leaves a group that has more to send. So it's reported apart, and holds back nothing that links to it. A group that's all live stays one.
- A page may link to an address that the release retires. Two kinds of redirect don't go last: one from an empty address that a page in the release links to, and those that have to go with their group because the revision changes and only some of an original and its translations move.
- A redirect that leads to another which the release replaces waits for that one. If a run's redirects would make a circle with live ones, or a rollback's with each other, just those on the circle are held back, apart from any that readers already get, from whichever release.
- `plan` takes the site to be empty, so pages that are already live can make the real groups differ.

### Translations and later releases
- A translation that isn't required is an ordinary page, with any revision. A missing or mismatched one that is required is its original's defect, so it doesn't hold back a translation that `--only` names without the original.
- A tie lasts through later releases, so the two pages are revised or retired together, unless a release lists both and no longer requires that language. Correcting one of them alone keeps the tie. So a release that retires a moved translation's old address has to list the original too.
- A page that `--only` names is tied just as the whole release would tie it. If the release ends a tie, one of the two still can't change its revision until the other has been published.
- A release can't lower the revision of another's page, even one that it has already replaced, nor publish or roll back an address where a later release has replaced it. Roll the later one back first. Until then, a rollback keeps whatever the replaced page links to or is tied to.
- Publishing a changed release under the same name replaces its pages, and one rollback undoes all that was published under that name. Dropping a page from release.json doesn't remove it.

### Rolling back
- A rollback's opening empty change makes the origin refuse any change that a killed run left on its way. If that change fails, every group is reported as held back, with exit code 1. If the origin refuses it, the exit code is 2.
- The origin knows a release while some address has an edition from it, or was last changed by it. So a rollback can be repeated until other releases have changed all its addresses. For an unknown name, it still makes its empty change, and exits with 2 even if that fails.
- A rollback removes nothing, and isn't done, until every server has all that was on the site when it began. So a server that's down holds it up until it's back or is left out of `--server`, and the report names that server before it names a page that still links there.
- A page or redirect is due to be restored if it's just below the release's edition, even while it's held back or a later release covers both. A rollback keeps what it links to, any tied page that it would lose for good, and all that those link to or are tied to. Restored pages don't wait for what's kept, but they do wait for an older page that they link to, even while another release's live page holds that one back through a tie.
- A rollback does remove a page that's linked to only by another release's replaced page, if it isn't due to restore that one. No rollback restores a page that links to an address which is already empty, so the removed page has to be published again first. Only such an address "isn't on the site".

### Reports, and failing servers
- A real run's report gives one failure for each group, and `plan` one defect for each page. Mending it may uncover another.
- If a run is interrupted, or the origin is down when it comes to report, it reports what it last saw on every server.
- A group that another run turns out to have changed is reported as not confirmed. If it has pages, the release's last redirects are held back too. If another run publishes more of a release during its rollback, those addresses are reported as held back.
- A full URL in `Location` is read as a link would be, so its query is ignored. At the server's own host, it can't name another port than the server's, 80 or 443, since that may be another server.
- A call fails if it gets no response, a 5xx or a 429. Any other response, even a refusal or a 404, starts the count toward giving up again. Failures for just one draft, address or change never count as a stopped server. Pages with the same draft, or waits for the same address, share a failure that comes while they're queued.
- Once a delivery server has stopped, nothing more is checked on any server. Once the origin's index can't be read again, no more changes are sent.

### Rehearsals
- A rehearsal's problems are judged as if the whole release, or all that `--only` names, went up at once, or were undone at once except where a later release has replaced it. Waiting for something that's held isn't a problem.
- A rehearsal says `replace` or `retire`, and not `keep`, where another release has put the very same thing, since the run adds its own edition.
- A rehearsal lists each of the run's redirects on a way that ends at nothing. A page's link to such a redirect is listed under the redirect's address, as the real run does.
- A rehearsal judges a page's other links as if a `<base>` that can't be resolved weren't there. For a file that can't be read, or isn't UTF-8, it judges just the links that release.json lists.
