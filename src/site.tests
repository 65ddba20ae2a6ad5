import ./samples { change_of, page }

fn Site.write(edit self, release: Str, content: Content?) {
  @apply(change_of(self, [("/a", content)], release))
}

test "a rollback uncovers what the release replaced, however often it was published" {
  var site = Site.empty()
  site.write("first", page(revision: 1))
  site.write("second", page(revision: 2))
  site.write("second", page(revision: 3))
  expect site.content("/a") == page(revision: 3)

  site.write("second", none)
  expect site.content("/a") == page(revision: 1)
  site.write("first", none)
  expect site.content("/a") is none and site.version == 5
}

test "a rollback leaves another release's edition alone" {
  var site = Site.empty()
  site.write("first", page(revision: 1))
  site.write("second", none)
  expect site.content("/a") == page(revision: 1)
}

test "the index is read from the origin's JSON" {
  edition = `{"release":"r","content":{"type":"redirect","to":"/b"}}`
  site = json.decode<Site>(
    `{"version":1,"records":{"/a":{"since":1,"changed_by":"r","editions":[` + edition + "]}}}"
  )
  expect site.content("/a") == :redirect(Redirect { to: "/b" })
}
