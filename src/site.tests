fn Site.write(edit self, release: Str, content: Content?) {
  @apply(Map.of_pairs([("/a", @rewritten("/a", release, content))]))
}

fn page(revision: Int) -> Content { :page(Page { draft: "d", revision }) }

test "a rollback uncovers what the release replaced, however often it was published" {
  var site = Site.empty()
  site.write("first", page(1))
  site.write("second", page(2))
  site.write("second", page(3))
  expect site.content("/a") == page(3)

  site.write("second", none)
  expect site.content("/a") == page(1)
  site.write("first", none)
  expect site.content("/a") is none and site.version == 5
}

test "a rollback leaves another release's edition alone" {
  var site = Site.empty()
  site.write("first", page(1))
  site.write("second", none)
  expect site.content("/a") == page(1)
}

test "the index is read from the origin's JSON" {
  edition = `{"release":"r","content":{"type":"redirect","to":"/b"}}`
  site = json.decode<Site>(
    `{"version":1,"records":{"/a":{"since":1,"changed_by":"r","editions":[` + edition + "]}}}"
  )
  expect site.content("/a") == :redirect(Redirect { to: "/b" })
}
