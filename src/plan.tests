import ./samples { change_of, page, redirect, site_of }

fn outline(groups: [Group]) -> List<Text> {
  groups.map(group => {
    "{group.addresses.join(" ")}"
      + group.needs.map(at => " <{at}").join("")
      + (if group.is_last { " last" } else { "" })
  })
}

fn order(site: Site, contents: [(Str, Content?)]) -> List<Text> {
  outline(for_publish(site, change_of(site, contents)))
}

test "a page follows what it links to, and a circle is one group" {
  expect order(Site.empty(), [
    ("/a", page(["/b", "/elsewhere"])),
    ("/b", page(["/c"])),
    ("/c", page(["/b", "/c", "/d"])),
    ("/d", page()),
  ]) == ["/d", "/b /c <0", "/a <1"]
}

test "pages that lead to each other through a live redirect are a circle too" {
  site = site_of([("/b", page()), ("/via", redirect("/b"))])
  expect order(site, [("/a", page(["/via"])), ("/b", page(["/a"]))]) == ["/a /b"]
}

test "a required translation is in its original's group, even with no links" {
  expect order(Site.empty(), [("/en", page(partners: ["/cy"])), ("/cy", page(partners: ["/en"]))])
    == ["/cy /en"]
}

test "a redirect goes last, even if a new page links to its address" {
  site = site_of([("/old", page())])
  expect order(site, [("/old", redirect("/a")), ("/a", page(["/old"])), ("/b", page())])
    == ["/a", "/b", "/old <0 last"]
}

test "a redirect from a new address isn't last if a page links to it" {
  expect order(Site.empty(), [("/a", page(["/short"])), ("/short", redirect("/b")), ("/b", page())])
    == ["/b", "/short <0", "/a <1"]
}

test "a redirect waits for an old one that would lead back to it" {
  site = site_of([("/a", page()), ("/b", redirect("/a")), ("/via", redirect("/b"))])
  way = each("/b", "/via")
  expect order(site, [("/a", redirect(way)), ("/b", redirect("/c")), ("/c", page())])
    == ["/c", "/b <0 last", "/a <1 last"]
}

test "a redirect waits for an old one that would lead back to it, beyond one that's already made" {
  site = site_of([("/a", page()), ("/b", redirect("/a")), ("/made", redirect("/b"))])
  expect order(site, [
    ("/a", redirect("/made")),
    ("/made", redirect("/b")),
    ("/b", redirect("/c")),
    ("/c", page()),
  ]) == ["/c", "/b <0 last", "/made <1 last", "/a <1 <2 last"]
}

test "a link to a dead redirect waits for it to be mended" {
  site = site_of([("/dead", redirect("/nowhere"))])
  mended = each("/dead", "/nowhere")
  expect order(site, [("/a", page(["/dead"])), (mended, redirect("/b")), ("/b", page())])
    == ["/b", "{mended} <0", "/a <1"]
}

fn circular(site: Site, contents: [(Str, Content?)]) -> List<Address> {
  for_publish(site, change_of(site, contents)).flat_map(group => group.circular).sorted()
}

test "just the redirects that are on a circle, and aren't live yet, would close it" {
  site = site_of([("/a", page()), ("/b", page()), ("/x", redirect("/b")), ("/y", redirect("/a"))])
  a = ("/a"[..], redirect("/x"))
  b = ("/b"[..], redirect("/y"))
  expect circular(site, [a]).is_empty()
  expect circular(site, [a, b, ("/x", page())]).is_empty()
  expect circular(site, [a, b, ("/x", redirect("/b")), ("/in", redirect("/a"))]) == ["/a", "/b"]
  expect circular(site, [("/a", redirect("/a"))]) == ["/a"]
}

fn bilingual() -> Site {
  site_of([("/en", page(partners: ["/cy"])), ("/cy", page(partners: ["/en"]))])
}

test "an original and its translation are retired together" {
  expect order(bilingual(), [("/en", redirect("/a")), ("/cy", redirect("/a")), ("/a", page())])
    == ["/a", "/cy /en <0 last"]
}

test "a moved translation's redirect goes early only if its old page would be left stale" {
  revision = each(1, 2)
  expect order(bilingual(), [
    ("/en", page(revision: revision, partners: ["/cy2"])),
    ("/cy2", page(revision: revision, partners: ["/en"])),
    ("/cy", redirect("/cy2")),
  ]) == if revision == 1 { ["/cy2 /en", "/cy <0 last"] } else { ["/cy /cy2 /en"] }
}

test "a page is removed after the pages that link to it" {
  site = site_of([("/c", page()), ("/b", page(["/c"])), ("/a", page(["/b"]))])
  expect outline(for_rollback(site, "r")) == ["/a", "/b <0", "/c <1"]
}

test "a rollback's order doesn't depend on the index's" {
  (first, second) = each(("/a", "/b"), ("/b", "/a"))
  expect outline(for_rollback(site_of([(first, page()), (second, page())]), "r")) == ["/a", "/b"]
}

type Node = Int where 0 <= it < 6

test "two pages share a group just when each leads to the other" (edges: List<(Node, Node)>) {
  var leads =
    List.filled_by(6, from => List.filled_by(6, to => from == to or edges.has((from, to))))
  for via in 0..6 {
    for from in 0..6 {
      for to in 0..6 {
        if leads[from][via] and leads[via][to] { leads[from][to] = true }
      }
    }
  }

  names = List.filled_by(6, node => "/{node}")
  contents: List<(Str, Content?)> = List.filled_by(6, from => {
    (names[from][..], page(edges.filter(edge => edge.0 == from).map(edge => names[edge.1])))
  })

  groups = for_publish(Site.empty(), change_of(Site.empty(), contents))
  at = names.map(name => groups.find_where(group => group.addresses.has(name)) else panic("lost"))

  expect groups.sum(group => group.addresses.size) == 6
  for a in 0..6 {
    for b in 0..6 { expect (at[a] == at[b]) == (leads[a][b] and leads[b][a]) }
  }

  for (from, to) in edges {
    expect at[to] == at[from] or (at[to] < at[from] and groups[at[from]].needs.has(at[to]))
  }
}
