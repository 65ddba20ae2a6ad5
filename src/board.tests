import ./samples { change_of, page, redirect, site_of }

with Board = State(site_of([("/b", page())]), 2)

fn linking_to_b() -> Decision {
  contents = Map.of_pairs([(copy "/a", page(["/b"]))])
  Board.decide(Release { name: "new", contents }, Group { addresses: ["/a"] })
}

test "a change is approved once its link is confirmed, and is made only once" {
  Board.saw_served(0, "/b", 1)
  expect Board.has_served(0, "/b") and not Board.has_served(1, "/b")
  expect linking_to_b() is :refused(:unconfirmed(_))

  Board.saw_served(1, "/b", 1)
  :approved(approved) = linking_to_b() else panic("its link is confirmed")
  Board.accept(approved)
  expect linking_to_b() is :already_made
}

test "a group counts as made just if there's nothing to send or to object to" {
  var site = site_of([("/a", page())])
  newest = each("r", "later")
  site.apply(change_of(site, [("/a", page())], newest))

  (name, wanted) = (each("r", "later", "other"), each(none, page(), page(revision: 2)))
  var release = Release { name }
  if wanted is some(content) { release.contents["/a"] = content }

  is_made = match wanted {
    some(content) => name == newest and content == page()
    none => name != newest and name != "r"
  }

  (state, group) = (State(site, 0), Group { addresses: ["/a"] })
  expect state.is_made(release, group) == is_made
  expect (state.decide(release, group) is :already_made) == is_made
}

test "a page is removed only once each server has itself reported the version" {
  fast = each(0, 1)
  Board.saw_version(fast, 1)
  removal = Group { addresses: ["/b"] }
  expect Board.decide(Release.rollback("r"), removal) is :refused(:servers_below(1))

  Board.saw_version(1 - fast, 1)
  expect Board.decide(Release.rollback("r"), removal) is :approved(_)
}

test "a page is retired only once every server has the pages that are left out" {
  var state = State(site_of([("/old", page()), ("/b", page()), ("/new", page())]), 1)
  state.saw_served(0, "/b", 1)

  var release = Release { name: "r" }
  release.contents["/old"] = redirect("/b")
  retirement = Group { addresses: ["/old"], is_last: true }

  release.left_out["/new"] = page(revision: 2)
  expect state.decide(release, retirement) is :refused(:page_left_out("/new"))

  release.left_out["/new"] = page()
  expect state.decide(release, retirement) is :refused(:unconfirmed(["/new"]))

  state.saw_served(0, "/new", 1)
  expect state.decide(release, retirement) is :approved(_)
}

test "every task that waits for a group hears how it ended" {
  (heard, _) = simulate(
    only: [],
    () => tasks.all(
      () => tasks.map_index(3, _ => wait_for(1)),
      () => {
        Board.finish(0, :done)
        _ = tasks.sleep(1s)
        Board.finish(1, :held(:interrupted))
      },
    ),
  )
  expect heard.all(outcome => outcome == :held(:interrupted))
}

test "a task that waits for the pages that are left out hears of a failure, or is interrupted" {
  expect tasks.limit_waits(1s, () => wait_for_left_out()) fails Failure.interrupted

  Board.finish_left_out(:failed(:changed_meanwhile))
  expect wait_for_left_out() fails Failure.changed_meanwhile

  Board.finish_left_out(:passed)
  expect wait_for_left_out() succeeds
}
