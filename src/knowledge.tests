import ./samples { change_of, page }

fn Knowledge.put(edit self, address: Str, links: List<Address>) {
  @apply(change_of(@site, [(address, page(links))]))
}

test "a page is confirmed by every server, and only until it changes" {
  var known = Knowledge(Site.empty(), 2)
  known.put("/a", [])
  known.saw_served(0, "/a", 1)
  expect not known.is_confirmed("/a")
  known.saw_served(1, "/a", 1)
  expect known.is_confirmed("/a")

  known.refresh(known.site)
  expect known.is_confirmed("/a")
  known.put("/a", [])
  expect not known.is_confirmed("/a")
}

test "a dropped link counts until the version that dropped it" {
  var known = Knowledge(Site { version: 4, records: Map() }, 1)
  known.put("/a", ["/b"])
  known.put("/a", [])
  known.put("/c", [])
  expect known.unlinked_at("/b") == 6 and known.unlinked_at("/c") == 4

  known.refresh(known.site)
  expect known.unlinked_at("/b") == 7 and known.unlinked_at("/c") == 7
}
