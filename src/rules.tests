import ./samples { change_of, page, redirect }

// A site on which both servers have been seen to serve all of `contents`.
fn settled(contents: [(Str, Content?)]) -> Knowledge {
  var known = Knowledge(Site.empty(), 2)
  known.apply(change_of(known.site, contents))
  for server in 0..2 {
    known.saw_version(server, 1)
    for (address, _) in contents { known.saw_served(server, address, 1) }
  }

  known
}

fn objection(known: Knowledge, contents: [(Str, Content?)]) -> Objection? {
  _ = approve(known, change_of(known.site, contents)) catch e { return e }
  none
}

test "a page needs its links to be confirmed, or in its own group" {
  var known = settled([("/b", page())])
  expect objection(known, [("/a", page(["/b"]))]) is none
  expect objection(known, [("/a", page(["/a", "/c"])), ("/c", page(["/a"]))]) is none
  expect objection(known, [("/a", page(["/b", "/c"]))]) == :missing_target("/a", "/c")

  known.apply(change_of(known.site, [("/c", page())]))
  known.saw_served(0, "/c", 2)
  expect objection(known, [("/a", page(["/b", "/c"]))]) == :unconfirmed(["/c"])
}

test "neither an original nor its translation can change revision alone" {
  known = settled([("/en", page(partners: ["/cy"])), ("/cy", page(partners: ["/en"]))])
  english = page(revision: 2, partners: ["/cy"])
  expect objection(known, [("/en", english), ("/cy", page(revision: 2, partners: ["/en"]))]) is none
  expect objection(known, [("/en", english)]) == :revisions_differ("/en", "/cy")
  expect objection(known, [("/en", page(revision: 2))]) == :revisions_differ("/cy", "/en")
  expect objection(known, [("/cy", each(none, redirect("/en")))]) == :revisions_differ("/en", "/cy")
}

test "a page stays while a page or a redirect leads to it" {
  known = settled([("/a", each(page(["/b"]), redirect("/b"))), ("/b", page(["/a"]))])
  expect objection(known, [("/b", none)]) == :still_linked("/b", "/a")
  expect objection(known, [("/a", none), ("/b", none)]) is none
}

test "a page stays until every server has dropped the last link to it" {
  var known = settled([("/a", page(["/b"])), ("/b", page())])
  known.apply(change_of(known.site, [("/a", page())]))
  known.saw_version(0, 2)
  expect objection(known, [("/b", none)]) == :servers_below(2)
  known.saw_version(1, 2)
  expect objection(known, [("/b", none)]) is none
}

test "a redirect has to end at a page" {
  known = settled([("/a", redirect("/b")), ("/b", page()), ("/dead", redirect("/nowhere"))])
  expect objection(known, [("/c", redirect("/a"))]) is none
  expect objection(known, [("/b", redirect(each("/a", "/b")))]) == :endless_redirect("/b")
  expect objection(known, [("/c", redirect("/dead"))]) == :missing_target("/c", "/nowhere")
}

test "a link is followed through any number of redirects" {
  var known = settled([("/1", redirect("/2")), ("/2", redirect("/b")), ("/b", page())])
  linker = each(page(["/1"]), redirect("/1"))
  expect objection(known, [("/a", linker)]) is none

  address = each("/2", "/b")
  known.apply(change_of(known.site, [(address, copy known.site.content(address))]))
  expect objection(known, [("/a", linker)]) == :unconfirmed([address])
}

test "a page can't link to a dead redirect that the index already has" {
  known = settled([("/dead", redirect("/nowhere")), ("/round", redirect("/round"))])
  expect objection(known, [("/a", page(["/dead"]))]) == :missing_target("/dead", "/nowhere")
  expect objection(known, [("/a", page(["/round"]))]) == :endless_redirect("/round")
}
