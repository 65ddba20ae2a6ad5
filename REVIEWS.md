# Reviews

## 2027-01-08, at 6a78141
I ran the built program against the demo's stand-ins, and tried:
- About 1,000 random histories of publishes, `--only` parts and rollbacks, with ties and redirects. Every run matched its rehearsal, no change broke a link or a tie or touched an unnamed address, and about 4,000 sound releases came out the same in parts as in one go, or were undone by one rollback. Another release never went up between the parts there, so I tried that by hand (bug 1).
- About 45 odd HTML, CSS and SVG files, 19 odd addresses, misspelled options, symbolic links, repeated JSON keys, and a release.json or an index cut short.
- Ctrl-C, a kill, three runs at once, servers that are down or hang, and 10,000 pages.

### Bugs, worst first
**1. A release that went up in parts can become impossible to roll back.** All pages are at revision 1, and each of these four runs exits with 0:
1. Publish `base`, with /home.
2. Publish `big` with `--only /rates`. It also lists /apply, and a new /home that links to /rates and /apply.
3. Publish `banner`, which adds a link to /rates to the old /home.
4. Publish all of `big`, even with `--strict`.

Now roll `big` back. It should put back `banner`'s /home and remove /apply, and hold back just /rates, which that /home links to. No rule forbids that, and rolling back `banner` and then `big` again would finish the job.

Instead it changes nothing: "Rolled back: 0 of 2 groups", because "/home leads to /rates, which isn't on the site", though /rates is live. Rolling back `banner` first is refused too: "the later release big has replaced /home". So no order of rollbacks takes `big` down, though the ticket and README.md say that one rollback undoes it all. I got out only by publishing /rates again under a fourth name, and then running four rollbacks.

If `big`'s /home doesn't link to /rates, the rollback removes /rates and then refuses to restore /home for lack of it. So /home and /apply are stuck in the same way. NOTES.md lets a rollback remove a page that only a replaced page links to, but here it's the very page that this rollback has to restore.

**2. One hung server keeps a run silent for minutes, whatever `--wait` says.** Publish 73 pages, each with a translation, to two healthy servers and one that accepts connections but never answers. The report should come after about `--wait` and a `--timeout` or two, since `--wait` is "how long a server has to show each draft or change". It does when the server refuses connections (60 s). Instead it took 330 s, both with the default of 60 s and with `--wait 5s`. With an origin that hangs on uploads, the same release hadn't ended when I stopped it at 560 s.

**3. A right redirect isn't confirmed if its `Location` is a full URL.** With `hosts` of guidance.example, publish /new and retire /old to it. Have the servers answer `302` with `Location: https://guidance.example/new`. That should be live, with exit code 0: NOTES.md confirms a redirect that "leads to the right address", and README.md's API doesn't ask for a bare path. Instead it's "Sent, but not confirmed", since "it redirects somewhere else", and the exit code is 1. A later release's page that links to /old is held back for the same reason.

**4. Attributes that aren't links hold a page back.** Each of these should go live, since a browser fetches nothing for it. Nothing in release.json can excuse a link.

| The page has | It's held back because it "leads to" |
|-|-|
| `<lottie-player background="transparent">` | /transparent |
| `<my-dialog action="close">` | /close |
| `<base href="/forms/"><svg><symbol id="i"/><use href="#i"/></svg>` | /forms/ |

**5. Rolling back a large release takes minutes.** Publish 60 pages that all link to each other, as a menu does. Then publish a release of N pages that each link to those 60, and roll it back, with one server that doesn't lag. The rollback should take about as long as the publish. This is far more than the spec's dozens of pages, but it's the size that README.md gives times for.

| N | `publish` | `rehearse --rollback` | `rollback` |
|-|-|-|-|
| 1,000 | 1.5 s | 0.7 s | 2.4 s |
| 3,000 | 4.4 s | 4.5 s | 16 s |
| 10,000 | 15 s | 79 s | 273 s |

### For the owner to decide
Each of these does what README.md or NOTES.md says, or isn't ruled out, but could hurt.
- **The rest of a release overwrites a fix made since its first part.** After `--only /a`, another release corrected /b at the same revision. The full `publish --strict` then put its older text over that, with exit code 0. Only a rehearsal's `replace` line would show it.
- **`--only` can leave a translation with old rates.** If the text changes and the revision doesn't, naming just the original passes `--strict`, with no word about its required translation.
- **A revision can go back.** /a went from revision 5 to 1 with exit code 0, both when another release's redirect had covered it in between, and when the release's own folder was put back to an older copy.
- **Some links aren't read, and nothing warns of it.** Under `--strict`, a style sheet with `image-set("/gone.png" 1x)` went live, as did an SVG file whose XLink prefix isn't `xlink` (`<a ns1:href="/apply">`). README.md names the first and not the second. A rollback also removed a picture that such a style sheet used.
- **Two folders with one `name` are one release.** The second passed `--strict`, and rolling it back removed the first's page too. A page that's dropped from release.json likewise stays live, with no mention in the report.
- **A link to another port of the site's host is checked as the site's.** `https://guidance.example:8443/app` holds its page back for lack of /app.
- **`--only` won't retire a page while an unnamed one isn't live.** That's the open question in NOTES.md, and it behaves as described there.
