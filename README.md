# Linked Guidance Publisher

This command publishes a set of interlinked guidance pages, forms and translations in an order that never sends a reader to a missing page. It's for a service that replaces dozens of pages at once, on a site that several servers deliver.

You give it a *release*, which is a folder of pages. It reads their links and splits them into *groups*, each of which goes live in one step. Pages that link in a circle are one group, and so are an original and its required translations. It uploads a draft of each page to the site's *origin* server, and puts a group live once every *delivery server* has its drafts and everything that it links to. Retired addresses become redirects last. It then reports what's live, and which failure holds back each remaining group. It can also rehearse a release, and roll one back.

## Try it
Run these commands in one shell, from the top of the project. They build the program, and start a stand-in origin and three delivery servers that lag behind it by up to a second. The stand-ins need Python 3.10.

```sh
stet build
python3 demo/stand_ins.py 8400 0 0.5 1 &
sleep 1
export PUBLISH_TOKEN=demo
publisher() {
  tmp/main "$@" --origin http://127.0.0.1:8400 \
    --server http://127.0.0.1:8401 --server http://127.0.0.1:8402 --server http://127.0.0.1:8403
}
```

Publish the demo's heating grant. The site is empty and the pages use its style sheet, so only the form can go live.

```sh
publisher publish demo/grant
```
```text
Live: 1 of 4 groups
  /forms/hg1.txt
Held back:
  /cy/gwresogi/cais, /cy/gwresogi/gwirio, /heating/apply, /heating/check
    /cy/gwresogi/cais leads to /style.css, which isn't on the site
  /cy/gwresogi, /heating
    waits for /cy/gwresogi/cais: /cy/gwresogi/cais leads to /style.css, which isn't on the site
  /boiler-scheme
    waits for /cy/gwresogi/cais: /cy/gwresogi/cais leads to /style.css, which isn't on the site
```

Publish the pages that the grant relies on.

```sh
publisher publish demo/before
```
```text
Live: 3 of 3 groups
  /style.css
  /contact
  /boiler-scheme
```

Publish the grant again, and it carries on from where it stopped. After that, http://127.0.0.1:8401/boiler-scheme redirects to the new pages.

```sh
publisher publish demo/grant
```
```text
Live: 4 of 4 groups
  /forms/hg1.txt
  /cy/gwresogi/cais, /cy/gwresogi/gwirio, /heating/apply, /heating/check
  /cy/gwresogi, /heating
  /boiler-scheme
```

Roll the grant back. That puts back the page that it replaced, and removes those that it added.

```sh
publisher rollback demo/grant
```
```text
Rolled back: 4 of 4 groups
  /boiler-scheme
  /cy/gwresogi, /heating
  /cy/gwresogi/cais, /cy/gwresogi/gwirio, /heating/apply, /heating/check
  /forms/hg1.txt
```

The stand-ins stop after ten minutes, or when you run `kill $!`.

## Reports and failures
The tool keeps no state of its own, so after any failure, or Ctrl-C, run the same command again. A group that's listed under "Sent, but not confirmed" may be on some servers. `publish --help` lists the options for waits and concurrency, and `plan FOLDER` shows a release's groups without calling any server.

| Exit code | Meaning |
|-|-|
| 0 | Every group is done. |
| 1 | Some group isn't done. For `plan`, some page has a defect. |
| 2 | The work couldn't begin, as when release.json has a mistake, or the origin has no record of the release to roll back. |
| 3 | The report couldn't be written. |

A run gives up once on a server that has stopped working, however many pages are left. A delivery server has stopped when every call to it has failed for `--wait` and two `--timeout`s. The origin has stopped when every upload and change has failed for six `--timeout`s, which is a minute by default. The run then sends no more changes, names the failure for each group that isn't done, and exits with 1. One failing draft or page holds back only its own group, and what waits for that.

## Writing a release
A release is a folder of files with a release.json, such as [the demo's](demo/grant/release.json).

| Field | Meaning |
|-|-|
| `name` | This identifies the release, to carry on with it or roll it back. Give each release its own. |
| `hosts` | These are the site's host names. A link to any other host isn't checked, and that host isn't called. List a name that isn't ASCII in its `xn--` form too. |
| `required_languages` | Every page needs a translation into each of these, at its own revision. The two pages are then *tied*. |
| `pages` | Each has an `address`, a `file` and a `revision`. It may have `translations`, by language, with those three fields, and its own `required_languages`. |
| `redirects` | Each retires the address `from`, in favor of `to`. They can't go round in a circle. Any that would make one with live redirects are held back. |

A revision is the editor's word, so a page's text may change while its revision stays the same.

A page has a *defect* if its file can't be read, one of its links can't be resolved, or a required translation is missing or at another revision. That holds back the page's group, and whatever waits for it.

A file's extension gives its media type. Links are read from three kinds of file, which have to be UTF-8:
- In **.html and .htm** files, they're read from anchors, forms, pictures, scripts, style sheets, frames and refreshes.
- In **.css** files, style elements and style attributes, they're read from every `url()` and `@import`.
- An **.svg** file has the links that the same picture would have inside a page. It's read as XML, so XLink's `href` and SVG's elements count under whichever prefix is bound to them, and a self-closed element ends there. An `href` in any other namespace isn't a link.

For any other links, give the page or translation a list of `links`. That goes for links in a PDF or a script, a plain string in CSS's `image-set()`, a `url()` in another attribute such as SVG's `fill`, an `<?xml-stylesheet?>`, an SVG animation that sets an `href`, and a link to a shortened IP address such as 127.1.

A page's links are recorded when it's published. One that went live without those of its CSS or SVG gains them when it's published again. Until then, a rollback neither protects what they lead to nor checks them before it restores that page.

## Rehearsing
`rehearse FOLDER --origin URL` says what `publish` would do with healthy servers, and lists every problem at once. With `--rollback` it does so for `rollback`, and needs none of the pages' files. It only reads the origin's index. In place of `--origin`, `--index FILE` takes a saved answer to `GET /site`, and needs no token.

It prints each address after one of these words, and then the problems.

| Word | Meaning |
|-|-|
| `hold` | It would be held back, for a problem of its own or because it waits for one. |
| `keep` | The origin already has it as this run would leave it. |
| `add` | Publishing would fill an empty address. |
| `replace`, `retire` | A page, or a redirect, would cover what the release in parentheses put there. |
| `remove` | The rollback would empty it. |
| `restore` | The rollback would bring back what the release in parentheses put there. |

It exits with 0 if nothing would be held back, and otherwise with 1. It exits with 2 if it can't read the index, or if release.json or an unknown release would stop the real command.

`publish --strict` and `rollback --strict` rehearse first. If there's any problem, they print the rehearsal and exit with 1, and send no draft or change except the empty one that begins every rollback. **A failing server or another run can still stop a strict run partway,** so read its report as usual.

A rehearsal can list a problem and yet hold nothing back, as when a page that's already live links to one that something else has removed. It then exits with 0, while `--strict` refuses.

## Publishing part of a release
`publish` and `rehearse` take `--only ADDRESS`, which may be repeated. `plan`, `rollback` and `rehearse --rollback` refuse it. Each address is a page's or a translation's `address`, or a redirect's `from`, spelled as in release.json. Any other makes the command exit with 2 before a server is called, as a mistake anywhere in release.json does.

The run changes no other address and uploads no other draft, and its report, its exit code and `--strict` cover just those that are named. It's still the same release, so a later `publish` carries on from there, and one rollback undoes it all. If another release has linked to an early part meanwhile, the rollback keeps that part. Roll the other back, and then this one again.

- If a named page links to one that isn't named, the version that's live will do. If there's none, the named page is held back.
- Naming an original doesn't name its translations. A named page is held back unless each page that it's tied to is named too, or is live at its revision. So to change the revision, name them all.
- An old address keeps its page until all the release's pages, named or not, are live on every server, from this release and as its folder now has them. Until then its redirect is held back, and a rehearsal lists the pages that it needs. A redirect that covers no page doesn't wait for the pages that aren't named.

## Known limits
- A link's attribute counts on any element, as in `<my-dialog action="close">`. A link to something on the site's host that isn't in the index, such as /search, holds its page back.
- Files such as .xhtml and .mjs, whose extensions the tool doesn't know, are served as downloads, with their links unread.
- A `--server` with a path needs its final slash, and an address such as `/a;.` can't be confirmed.
- A run may sit out all of `--wait` if another republishes a page that it links to.
- Moving or rolling back thousands of heavily linked pages can take minutes.
- The rest of a release can overwrite a fix made since its first part, or be blocked by one. Releases whose parts took turns can block each other's rollbacks.

## What the servers have to do
There's one **origin**, which takes a bearer token. It keeps the drafts and the site's *index*. For each address, the index has a record of what each release put there, which is that release's *edition*. Readers get the last edition, and a rollback uncovers the one before it. A *change* sets the records of one group. [src/site.stet](src/site.stet) defines them.

| Call | What the origin does |
|-|-|
| `PUT /drafts/SHA256` | It keeps the draft, for good. |
| `GET /site` | It returns the index, as `{"version": N, "records": {ADDRESS: RECORD}}`. |
| `POST /changes` | It takes `{"after": N, "records": {…}}`. If the site is at version N, it sets those records together and moves to N + 1. Otherwise it responds 409. |

A **delivery server** copies each change whole and in order, some time later. It serves drafts at `/_drafts/SHA256`, and each address's last edition with 200 or a redirect, or else 404. Every response has its version in a `Site-Version` header.

A redirect may be a 301, 302, 307 or 308. Its `Location` is the bare address, or an http or https URL for it whose host is in the release's `hosts` or is that server's own. Prefer 302, as the demo's servers do, or 307. Browsers remember a 301 or a 308, so after a rollback a returning reader could be sent to the removed page.

## What's proved, and what's only tested
A rule that's proved holds for every input, while one that's tested holds for the cases that the tests try. The proofs assume that the servers behave as above, that `--server` names all of them, and that only this tool changes the origin's index.

Every proof relies on these jobs, which are only tested:
- Reading release.json and the files, and finding the links in HTML, CSS and SVG. Below, a link means one that was found or listed.
- Passing the command line's servers and options to the run, and each step's result to the next.
- Making each call's URL and JSON, and keeping the run's copy of the index up to date.
- Printing the report, with the failures that it names, and choosing the exit code.

**Four rules are checked at run time, before every change.** The program's types allow no unchecked change to be sent, and it's proved that one passes only if all of these are true:
1. Everything that its pages and redirects lead to, directly or through other redirects, is in the same change, or is on the site and confirmed on every delivery server.
2. It leaves each tied pair that it touches at one revision. Their revision numbers are compared, and not their text.
3. It removes nothing that a remaining page or redirect leads to, and every server has caught up with the changes that took such links away.
4. Each of its redirects ends at a page.

So the origin's index stays free of broken links, mismatched revisions and dead redirects, if it was before. It's also proved that a change passes if it has no redirect and meets the first three. That sound redirects pass is only tested.

| Topic | What's proved | What's only tested |
|-|-|-|
| Reading a release | Each page gets the revision, the listed links, the required translations and the file name that release.json gives it. An original has a defect if a required translation is missing or at another revision. | The draft is made from that file, and the redirects are as listed. An address that's listed twice is refused, and so is a circle of redirects. |
| When a group is sent | A group is sent only if it has no defect, the groups that it waits for are done, and every server has shown an intact copy of each of its drafts. For a rollback, those are the drafts that it set out to bring back. | The right pages form each group, and it waits for the right groups. |
| What's sent | A group is sent whole, as the release has it. What other releases put at its addresses is kept, for a rollback to bring back. A page stays tied to any page that the release doesn't list. | A rollback touches only the release's own addresses. |
| Newer releases | A run changes no address where a later release has replaced its page. A page never gets a lower revision than the other release's page that it directly covers. | |
| Confirming an address | An address counts as confirmed on a server only after that server has answered with the right bytes, the right redirect or a missing page, at a late enough version. | A full URL in `Location` is read as the right address. |
| Retiring an address | A redirect that's planned to go last is sent only once all the run's pages are confirmed on every server. If it covers a live page, the same goes for the pages that `--only` leaves out. | The right redirects are planned to go last. NOTES.md has the exceptions. |
| Circles of redirects | A redirect isn't sent if the plan found that it would close a circle. | The plan finds all such redirects. |
| Part of a release | A run with `--only` changes no address that isn't named. This is checked on every run, before anything is sent. | It uploads no other draft. Publishing parts and then the whole gives the same site as one go. |
| Calling a group done | A group counts as done only if the latest index that the run has seen has what the release wants at its addresses, and every server has confirmed that. | The run reads the index again just before it reports. |
| What a rollback keeps | A rollback removes nothing that's directly linked to by a page or redirect which it's due to bring back. This is checked before every change. | It also keeps what those link to in turn, and undoes the rest. |
| Calling a rollback complete | A rollback counts as complete only if the origin knew the release, and the latest index that the run has seen has nothing left from it. | It also waits for the servers to catch up at addresses that other releases have since reused. |
| Rehearsals | A rehearsal writes no file, and its only call is the one that reads the index. | The real run does what the rehearsal said. |
| A rehearsal's problems | The searches for problems find every known defect, every direct link from the run's pages to an empty address, and every direct link to a page that the run removes. They find every tied pair whose revisions would differ, unless the run publishes both pages, when that's a defect. | Those searches are given the whole run, and all that they find is listed. So are broken links by way of redirects, circles, and clashes with later releases or higher revisions. Nothing is held back unless a problem is listed. |
| Strict runs | A strict run starts only if a rehearsal of the same work, on the same index, listed no problem. Until then it only reads the index, apart from a rollback's empty change. | |

**It isn't proved that a run gets its work done.** It's only tested that a sound release gets published or rolled back in the end, that the next run finishes one that was cut short, and that a failing server is reported in time.

The tests in src/end_to_end/ run the whole command against lagging stand-ins, which check SPEC.md's three rules at every change, from the pages' own text. They meet lost and late replies, kills, missing or damaged drafts, servers that stall, hang or are overloaded, and up to three runs at once. Generated histories of releases, parts and rollbacks are compared with a plain model, and so is a rehearsal of each of their steps. Other tests compare rehearsals with a plan's groups taken in random orders, on small indexes of every kind.

test/publish.py runs the built program over real sockets. With 10,000 pages and three local servers, it published in 22 s and 400 MB, since a release's files are all held in memory. On a site of that size, rehearsing a publish took 2 s, and rehearsing a rollback took 8 s. Retiring 1,000 pages with `--only`, which first checks the 10,000 on every server, took about 20 s and 160 MB.

To check a change to the program, run `stet prove --thorough` and then `stet test --thorough --scripts`.
