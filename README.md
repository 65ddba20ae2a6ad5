# Linked Guidance Publisher

Publishes a set of interlinked guidance pages, forms and translations in an order that never sends a reader to a missing page. It reads their links, uploads the drafts concurrently and waits for each to appear on every delivery server. Pages that link in a circle go up as one group, as do an original and its required translations, and retired addresses become redirects last. It then reports what's live, and which failure holds back each remaining group.

## Try it
Build tmp/main with `stet build`. The demo's stand-in servers need Python 3.10.

```sh
python3 demo/stand_ins.py 8400 0 0.5 1 &    # an origin, and three servers that lag by up to 1 s
sleep 1
export PUBLISH_TOKEN=demo
at="--origin http://127.0.0.1:8400 --server http://127.0.0.1:8401 --server http://127.0.0.1:8402 --server http://127.0.0.1:8403"

tmp/main plan demo/grant            # shows the groups, and calls no server
tmp/main rehearse demo/grant --origin http://127.0.0.1:8400    # lists its problems, and changes nothing
tmp/main publish demo/grant $at     # mostly held back, as below
tmp/main publish demo/before $at    # puts up the pages that the grant links to
tmp/main publish demo/grant $at --only /forms/hg1.txt    # publishes just that address
tmp/main publish demo/grant $at     # carries on. See http://127.0.0.1:8401/boiler-scheme
tmp/main rollback demo/grant $at    # puts back what it replaced, and removes what it added
kill $!
```
```text
Live: 1 of 4 groups
  /forms/hg1.txt
Held back:
  /cy/gwresogi/cais, /cy/gwresogi/gwirio, /heating/apply, /heating/check
    /cy/gwresogi/cais leads to /style.css, which isn't on the site
  /cy/gwresogi, /heating
    waits for /cy/gwresogi/cais: /cy/gwresogi/cais leads to /style.css, which isn't on the site
  /boiler-scheme
    waits for /cy/gwresogi/cais: /cy/gwresogi/cais leads to /style.css, which isn't on the site
```
A group under "Sent, but not confirmed" may be on some servers. The tool keeps no state of its own, so after any failure, or Ctrl-C, run the same command again. `publish --help` lists the options for waits and concurrency.

The exit code is 0 if every group is done, 1 if some aren't (for `plan`, if a page has a defect), 2 if the work couldn't begin, and 3 if the report couldn't be written. Rolling back a release that the origin has no record of exits with 2.

**A server that has stopped working is given up on once,** however many pages are left. That's when every call to a delivery server has failed for `--wait` and two `--timeout`s, or every upload and change has failed for six `--timeout`s, which is a minute by default. The run then sends no more changes, names the failure for each group that isn't done, and exits with 1. One failing draft or page holds back only its own group, and what waits for that.

## Rehearsing
`rehearse FOLDER --origin URL` says what `publish` would do with healthy servers, and lists every problem at once. With `--rollback` it does so for `rollback`, and needs none of the pages' files. It only reads the origin's index. In place of `--origin`, `--index FILE` takes a saved answer to `GET /site`, and needs no token.

```text
Would publish 2 of 3 addresses
  hold /heating
  add /help
  replace /rates (base)
Problems:
  /heating has no cy translation, which is required
  /heating leads to /contact, which isn't on the site
```

| Word | Meaning |
|-|-|
| `hold` | It would be held back, for a problem of its own or because it waits for one. |
| `keep` | The origin already has it as this run would leave it. |
| `add` | Publishing fills an empty address. |
| `replace`, `retire` | A page, or a redirect, covers the named release's edition. |
| `remove` | The rollback empties it. |
| `restore` | The rollback brings back the named release's edition. |

It exits with 0 if nothing would be held back, and otherwise 1. It exits with 2 if it can't read the index, or if release.json or an unknown release would stop the real command.

`publish --strict` and `rollback --strict` rehearse first, and don't start if there's any problem. They then print the rehearsal and exit with 1. **A failing server or another run can still stop a strict run partway,** so read its report as usual.

A rehearsal can list a problem and yet hold nothing back, as when a page that's already live links to one that something else has removed. It then exits with 0, while `--strict` refuses.

## Publishing part of a release
`publish` and `rehearse` take `--only ADDRESS`, which may be repeated. `plan`, `rollback` and `rehearse --rollback` refuse it.

```sh
tmp/main rehearse FOLDER --origin URL --only /rates --only /cy/cyfraddau
tmp/main publish FOLDER $at --only /rates --only /cy/cyfraddau
```

Each is a page's or a translation's `address`, or a redirect's `from`, spelled as in release.json. Any other exits with 2 before a server is called, as a mistake anywhere in release.json does. The run changes no other address and uploads no other draft, and its report, its exit code and `--strict` cover just those that are named. It's still the same release, so a later `publish` carries on from there, and one rollback undoes it all. If another release has linked to an early part meanwhile, the rollback keeps that part: roll the other back, and then this one again.

- **Links.** If a named page links to one that isn't named, the version that's live will do. If there's none, it's held back.
- **Translations.** Naming an original doesn't name its translations. To change the revision, name it and all its required ones.
- **Retiring a page.** An old address keeps its page until all the release's pages are live, named or not. Until then its redirect is held back, and a rehearsal lists the pages that it needs. A redirect that covers no page doesn't wait for those.

## A release
A release is a folder of files with a release.json, such as [the demo's](demo/grant/release.json).

| Field | Meaning |
|-|-|
| `name` | Identifies the release, to carry on with it or roll it back. Give each release its own. |
| `hosts` | The site's host names. A link to any other host isn't checked. List a name that isn't ASCII in its `xn--` form too. |
| `required_languages` | Every page needs a translation into each of these, at its own revision. |
| `pages` | Each has an `address`, a `file` and a `revision`. It may have `translations`, by language, with those three fields, and its own `required_languages`. |
| `redirects` | Each retires the address `from`, in favor of `to`. They can't go round in a circle. Any that would make one with live redirects are held back. |

Links are read from three kinds of file, which have to be UTF-8:
- **HTML:** anchors, forms, pictures, scripts, style sheets, frames and refreshes.
- **CSS:** every `url()` and `@import`, also in a style element or a style attribute.
- **SVG:** the links that the same picture would have inside a page. The file is read as XML, so XLink's `href` and SVG's elements count under whichever prefix is bound to them, and a self-closed element ends there. An `href` in any other namespace isn't a link.

For any others, give the page or translation a list of `links`. That goes for links in a PDF or a script, a plain string in CSS's `image-set()`, a `url()` in another attribute such as SVG's `fill`, an `<?xml-stylesheet?>`, an SVG animation that sets an `href`, and a link to a shortened IP address such as 127.1.

A page's links are recorded when it's published. One that went live without those of its CSS or SVG gains them when it's published again, and until then a rollback neither protects what they lead to nor checks them before it restores that page.

## The servers
The **origin** takes a bearer token. [src/site.stet](src/site.stet) defines its records.

| Call | Meaning |
|-|-|
| `PUT /drafts/SHA256` | Keeps a draft, for good. |
| `GET /site` | Returns `{"version": N, "records": {ADDRESS: RECORD}}`. |
| `POST /changes` | Takes `{"after": N, "records": {…}}`. If the site is at version N, it sets those records together and moves to N + 1. Otherwise it responds 409. |

A **delivery server** copies each change whole and in order. It serves drafts at `/_drafts/SHA256`, and each address's last edition with 200 or a redirect, or else 404. Every response has its version in a `Site-Version` header.

A redirect may be a 301, 302, 307 or 308. Its `Location` is the bare address, or an http or https URL for it whose host is in the release's `hosts` or is that server's own. Prefer 302, as the demo's servers do, or 307. Browsers remember a 301 or a 308, so after a rollback a returning reader could be sent to the removed page.

## What's proved, and what's tested
The proofs take it that the servers behave as above, that `--server` names all of them, and that only this tool changes the origin's index.

These jobs are only tested, and every rule below relies on them:
- Reading release.json and the files, and finding the links in HTML, CSS and SVG. Below, a link means one that was found or listed.
- Passing the command line's servers and options to the run, and each step's result to the next.
- Making each call's URL and JSON, and keeping the run's copy of the index up to date.
- Printing the report, with the failures that it names, and choosing the exit code.

**The rules are checked at run time, before every change.** The types allow no unchecked change to be sent, and it's proved that one passes only if:
- Everything that its pages and redirects lead to, directly or through other redirects, is in the same change, or is on the site and confirmed on every delivery server.
- It leaves each required translation that it touches, or whose original it touches, at the same revision as that original. The two are said to be *tied*. Their revision numbers are compared, and not their text.
- It removes nothing that a remaining page or redirect leads to, and every server has caught up with the changes that took such links away.
- Each of its redirects ends at a page.

So the origin's index stays free of broken links, mismatched revisions and dead redirects, if it was before. A change that has no redirect and meets the first three is proved to pass. That sound redirects pass is only tested.

| Also proved | Only tested |
|-|-|
| Each page gets the revision, the listed links, the required translations and the file name that release.json gives it. A required translation that's missing, or at another revision, is a defect of its original. | Making the draft from that file, copying the redirects, and refusing an address that's listed twice or a circle of redirects. |
| A group is sent only if it has no defect, the groups that it waits for are done, and every server has shown an intact copy of each of its drafts. For a rollback, those are the drafts that it set out to bring back. | Which pages form a group, and which groups it waits for. |
| A group is sent whole, as the release has it, and what other releases put at its addresses is kept for a rollback. A page stays tied to any page that the release doesn't list. | That a rollback touches no other addresses than the release's. |
| A rollback removes no address that a page or redirect just below one of the release's editions links to. This is checked before every change. | That it keeps what those lead to in turn, and undoes the rest. |
| A run changes no address where a later release has replaced it. A page never gets a lower revision than the other release's page that it directly covers. | |
| An address is confirmed on a server only after that server has answered with the right bytes, the right redirect or a missing page, at a late enough version. | Which address a full URL in `Location` stands for. |
| A redirect that goes last is sent only once all the run's pages are in the index and confirmed on every server. If it covers a live page, the same goes for the pages that `--only` leaves out. | Which redirects go last. NOTES.md has the exceptions. |
| A redirect isn't sent if the plan found that it would close a circle. | Finding those redirects. |
| A run with `--only` changes no address that isn't named. This is checked on every run, before anything is sent. | That it uploads no other draft, and that parts and then the whole give the same site as one go. |
| A group counts as done only if the run's latest index has what the release wants there, and that's confirmed on every server. | Reading the index again just before the report. |
| A rollback counts as complete only if the origin knew the release, and the run's latest index has nothing left from it. | Waiting for the servers to catch up at addresses that other releases have reused. |
| A rehearsal writes no file, and its only call is the one that reads the index. | That the real run does what the rehearsal said. |
| A strict run starts only if a rehearsal of the same work, on the same index, listed no problem. Until then it only reads the index, apart from a rollback's empty change. | That a rehearsal lists every problem, and holds something back only if it lists one. |
| A rehearsal's searches miss none of these: a known defect, a direct link from the run's pages to an empty address, a direct link to a page that it removes, and a tied pair whose revisions would differ. If the run publishes both of the pair, that counts as a defect. | That the searches are given the whole run, and that all they find reaches the rehearsal's list. Finding links by way of redirects, circles, and clashes with later releases or higher revisions. |

**It isn't proved that a run gets its work done.** That a sound release gets published or rolled back in the end is only tested, as is that the next run finishes one that was cut short, and that a failing server is reported in time.

The tests run the whole command against lagging stand-ins, which check the spec's three rules at every change, from the pages' own text. They have lost and late replies, kills, missing or damaged drafts, pages that one server lacks, stalled servers, servers that hang or are overloaded at each stage of a run, and up to three runs at once. Generated histories are compared with a plain model, and have redirects, moved translations in three languages, corrections in just one, changed releases and rollbacks in any order. Each of their steps is rehearsed first, and the rehearsal is compared with the run and the model. Generated releases are published in random parts in the same way, and compared with publishing them in one go. Others go up with a second release between their parts, and both are then rolled back. Rehearsals are also compared with a plan's groups taken in random orders, on small indexes of every kind.

test/publish.py runs the built program over real sockets. With 10,000 pages and three local servers, it published in 22 s and 400 MB. On a site of that size, rehearsing a publish took 2 s, and a rollback 8 s. Retiring 1,000 pages with `--only`, which first checks the 10,000 on every server, took about 20 s and 160 MB. A release's files are all held in memory.
