# Reviews
Since these were written, bugs 1, 2, 3 and 7 have been fixed, as have the SVG files' unread links, and the owner has settled the question about `--only`. The rest stand.

## 2027-01-08, at 6a78141
I ran the built program against the demo's stand-ins, and tried:
- About 1,000 random histories of publishes, `--only` parts and rollbacks, with ties and redirects. Every run matched its rehearsal, no change broke a link or a tie or touched an unnamed address, and about 4,000 sound releases came out the same in parts as in one go, or were undone by one rollback. Another release never went up between the parts there, so I tried that by hand (bug 1).
- About 45 odd HTML, CSS and SVG files, 19 odd addresses, misspelled options, symbolic links, repeated JSON keys, and a release.json or an index cut short.
- Ctrl-C, a kill, three runs at once, servers that are down or hang, and 10,000 pages.

### Bugs, worst first
**1. A release that went up in parts can become impossible to roll back.** All pages are at revision 1, and each of these four runs exits with 0:
1. Publish `base`, with /home.
2. Publish `big` with `--only /rates`. It also lists /apply, and a new /home that links to /rates and /apply.
3. Publish `banner`, which adds a link to /rates to the old /home.
4. Publish all of `big`, even with `--strict`.

Now roll `big` back. It should put back `banner`'s /home and remove /apply, and hold back just /rates, which that /home links to. No rule forbids that, and rolling back `banner` and then `big` again would finish the job.

Instead it changes nothing: "Rolled back: 0 of 2 groups", because "/home leads to /rates, which isn't on the site", though /rates is live. Rolling back `banner` first is refused too: "the later release big has replaced /home". So no order of rollbacks takes `big` down, though the ticket and README.md say that one rollback undoes it all. I got out only by publishing /rates again under a fourth name, and then running four rollbacks.

If `big`'s /home doesn't link to /rates, the rollback removes /rates and then refuses to restore /home for lack of it. So /home and /apply are stuck in the same way. NOTES.md lets a rollback remove a page that only a replaced page links to, but here it's the very page that this rollback has to restore.

**2. One hung server keeps a run silent for minutes, whatever `--wait` says.** Publish 73 pages, each with a translation, to two healthy servers and one that accepts connections but never answers. The report should come after about `--wait` and a `--timeout` or two, since `--wait` is "how long a server has to show each draft or change". It does when the server refuses connections (60 s). Instead it took 330 s, both with the default of 60 s and with `--wait 5s`. With an origin that hangs on uploads, the same release hadn't ended when I stopped it at 560 s.

**3. A right redirect isn't confirmed if its `Location` is a full URL.** With `hosts` of guidance.example, publish /new and retire /old to it. Have the servers answer `302` with `Location: https://guidance.example/new`. That should be live, with exit code 0: NOTES.md confirms a redirect that "leads to the right address", and README.md's API doesn't ask for a bare path. Instead it's "Sent, but not confirmed", since "it redirects somewhere else", and the exit code is 1. A later release's page that links to /old is held back for the same reason.

**4. Attributes that aren't links hold a page back.** Each of these should go live, since a browser fetches nothing for it. Nothing in release.json can excuse a link.

| The page has | It's held back because it "leads to" |
|-|-|
| `<lottie-player background="transparent">` | /transparent |
| `<my-dialog action="close">` | /close |
| `<base href="/forms/"><svg><symbol id="i"/><use href="#i"/></svg>` | /forms/ |

**5. Rolling back a large release takes minutes.** Publish 60 pages that all link to each other, as a menu does. Then publish a release of N pages that each link to those 60, and roll it back, with one server that doesn't lag. The rollback should take about as long as the publish. This is far more than the spec's dozens of pages, but it's the size that README.md gives times for.

| N | `publish` | `rehearse --rollback` | `rollback` |
|-|-|-|-|
| 1,000 | 1.5 s | 0.7 s | 2.4 s |
| 3,000 | 4.4 s | 4.5 s | 16 s |
| 10,000 | 15 s | 79 s | 273 s |

### For the owner to decide
Each of these does what README.md or NOTES.md says, or isn't ruled out, but could hurt.
- **The rest of a release overwrites a fix made since its first part.** After `--only /a`, another release corrected /b at the same revision. The full `publish --strict` then put its older text over that, with exit code 0. Only a rehearsal's `replace` line would show it.
- **`--only` can leave a translation with old rates.** If the text changes and the revision doesn't, naming just the original passes `--strict`, with no word about its required translation.
- **A revision can go back.** /a went from revision 5 to 1 with exit code 0, both when another release's redirect had covered it in between, and when the release's own folder was put back to an older copy.
- **Some links aren't read, and nothing warns of it.** Under `--strict`, a style sheet with `image-set("/gone.png" 1x)` went live, as did an SVG file whose XLink prefix isn't `xlink` (`<a ns1:href="/apply">`). README.md names the first and not the second. A rollback also removed a picture that such a style sheet used.
- **Two folders with one `name` are one release.** The second passed `--strict`, and rolling it back removed the first's page too. A page that's dropped from release.json likewise stays live, with no mention in the report.
- **A link to another port of the site's host is checked as the site's.** `https://guidance.example:8443/app` holds its page back for lack of /app.
- **`--only` won't retire a page while an unnamed one isn't live.** That's the open question in NOTES.md, and it behaves as described there.

## 2027-01-08, second review, at ccd37fa
The code is the same as above, so those five bugs stand. I looked where that review didn't, with the built program and the demo's stand-ins:
- About 6,400 random histories (36,000 runs) in which four releases take turns, go up in parts, are edited under the same name and are rolled back. Every run held back what its rehearsal said, and left nothing more for a repeat to do. No change broke a link or a tie, or touched an unnamed address. I didn't ask there whether every history could be rolled back to the start.
- Two runs at once against lagging servers, and an origin that fails only on `POST /changes`, in eight ways.
- 855 generated addresses, about 60 odd links, 45 more HTML, CSS and SVG files, URLs with a path, extreme option values, damaged `--index` files, and moving 10,000 pages.

### Bugs, worst first
None loses data or sends a reader to a missing page. They're numbered on from the list above.

**6. A run stalls for the whole of `--wait` if someone else republishes a page that it links to.** Use three healthy servers that lag by 0, 0.5 and 1 s, with /home live.
1. Start publishing `grant`, which has /form, and an /apply that links to /form and /home.
2. 1.5 s later, publish `banner`, which has only a new /home. It's done in 3 s.

`grant` should finish in about the 5 s that it takes alone, since every server has the origin's /home within a second, and two runs at once are allowed. Instead it's silent for 65 s, or 185 s with `--wait 3m`, and only then puts /apply up and exits with 0.

**7. An origin that can't take changes keeps a run silent for many minutes.** Publish 73 unlinked pages, each with a translation, with `--wait 5s`. The servers are healthy, and the origin serves its index and takes drafts. The report should come after one change's retries or so, and name the origin's failure. Unlike in bug 2, every upload and check succeeds.

| `POST /changes` | What the run did |
|-|-|
| responds 503 with `Retry-After: 5`, as during maintenance | I stopped it at 540 s, after 143 calls. At four for each group, it needed about 18 minutes. |
| doesn't answer | I stopped it at 540 s, after 54 calls. It needed about 49 minutes. |
| responds 503 alone | It reported after 40 s and 292 calls. |

**8. A server whose URL has a path can be published to, but not rolled back.** Give `--server http://HOST/eu`, for a server that serves the site under /eu/ and responds 404 outside it. Publishing /a exits with 0. The rollback should remove /a, but it's held back with exit code 1: "old pages may still be live on …/eu: it responds 404, with no site-version". A page at / is never confirmed either. In both cases the program asks for /eu, and not /eu/. With `--server http://HOST/eu/`, the rollback works.

**9. Moving a large site takes minutes.** This is a publish, where bug 5 is a rollback. Publish a menu of 60 pages, and N pages that each link to all 60. Then publish a release of N new pages like those, with a redirect from each old one to its new one, to one server that doesn't lag. At N = 10,000 that took 262 s. It should take about 48 s, as the same pages and then the same redirects do in two releases. It took 3 s at N = 1,000, and 23 s at 3,000.

**10. An address such as `/a;.` goes live, but can never be confirmed.** So do `/a;..` and `/a;./b`. Either release.json should be refused with exit code 2, as it is for `/..;a`, or the page should be confirmed. Instead the origin takes it, and `publish` exits with 1: "it can't be asked for that address". Pages that link to it are held back. A rollback removes it, and exits with 1 for the same reason.

### For the owner to decide
Each of these does what README.md or NOTES.md says, but could hurt.
- **Leaving out `required_languages` unties translations, with no warning.** /a and its required Welsh page were live at revision 1. The next release.json omitted the field, and had /a at 2 and the Welsh at 1. Both went live under `--strict`, and the rehearsal listed no problem.
- **A fix to the first part of a release blocks the rest.** After `--only /rates`, another release corrected /rates. The full `publish` then held back /rates, the page that links to it and the redirect. The way out in NOTES.md is to roll the fix back, which shows readers the wrong rates again.
- **One rollback can make another impossible, even under `--strict`.** A adds /x, B adds a /home that links to it, and C replaces /home. Rolling back A exits with 0 and says nothing of B. Then neither C nor B can be rolled back until /x is published again.
- **An SVG file's links can go unread, since it's read as HTML.** After a self-closed XHTML `<script/>`, `<iframe/>` or `<textarea/>` in a `<foreignObject>`, no later link is found. One such file, with `<a href="/gone">`, went live under `--strict`. A `url()` in `<svg:style>` is missed too.
- **Common kinds of file are served as downloads, and nothing can override that.** .xhtml, .shtml, .mjs, .xml, .vtt and .wasm all went up as application/octet-stream, under `--strict`. The .xhtml and .shtml pages' broken links weren't noticed.
- **A page can't point to anything on the site's host that isn't in the index.** A search box, `<form action="/search">`, holds its page back, as does `<template><a href="/item/{{id}}">`.
