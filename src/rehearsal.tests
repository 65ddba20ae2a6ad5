// A real run's groups race each other. These tests take them in any order that the plan allows, on
// small indexes of every kind, even ones that the tool would never have made.
import random
import ./samples { page, redirect, site_of }
import ./site { Content, Edition, Record }

const addresses: List<Address> = ["/a", "/b", "/c", "/d", "/e"]

fn any_address(edit rng: random.Rng) -> Address { addresses[rng.below(addresses.size)] }

fn any_content(edit rng: random.Rng, partners: List<Address>) -> Content {
  if partners.is_empty() and rng.below(2) == 0 {
    redirect(any_address(edit rng))
  } else {
    page(List.filled_by(rng.below(2), _ => any_address(edit rng)), 1 + rng.below(2), partners)
  }
}

fn any_site(edit rng: random.Rng) -> Site {
  var site = Site { version: 1, records: Map() }
  for address in addresses {
    var editions = List<Edition>()
    for (name, tenths) in [("base", 7), ("r", 4), ("later", 1)] {
      if rng.below(10) >= tenths { continue }
      partners = List.filled_by(if rng.below(8) == 0 { 1 } else { 0 }, _ => any_address(edit rng))
      editions.push(Edition { release: name, content: any_content(edit rng, partners) })
    }

    changed_by = editions.last()?.release else "r"
    site.records[address] = Record { editions, since: 1, changed_by }
  }

  site
}

// Some of it may be live already, and /a and /b may be an original and its translation.
fn any_release(edit rng: random.Rng, site: Site) -> Release {
  var release = Release { name: "r" }
  for address in addresses {
    match rng.below(4) {
      0 => {}
      1 if site.content(address) is some(live) and live.partners().is_empty() =>
        release.contents[address] = live
      else => release.contents[address] = any_content(edit rng, [])
    }
  }

  if rng.below(8) == 0 {
    revision = 1 + rng.below(2)
    for (address, partner) in [("/a", "/b"), ("/b", "/a")] {
      release.contents[address] = page([], revision, [partner])
    }
  }

  release
}

fn groups_for(site: Site, release: Release) -> List<Group> {
  change = release.change_to(site, release.contents.keys())
  plan.for_publish(site, change, release.defects.keys())
}

// Returns the addresses that are held back.
fn run_in_any_order(
  site: Site,
  release: Release,
  groups: [Group],
  edit rng: random.Rng,
) -> Set<Address> {
  var state = board.State(site, 0), done = Set<Int>(), tried = Set<Int>()
  for at, group in groups {
    if state.decide(release, group) is :already_made { done.add(at) }
  }

  positions = List.filled_by(groups.size, at => at)
  loop {
    ready = positions.filter(at => {
      not done.has(at) and not tried.has(at) and positions.all(other => {
        is_needed =
          groups[at].needs.has(other) or (groups[at].is_last and not groups[other].is_last)
        done.has(other) or not is_needed
      })
    })

    at = rng.choice(ready) else break
    tried.add(at)
    :approved(approved) = state.decide(release, groups[at]) else continue
    state.accept(approved)
    done.add(at)
  }

  Set.of(positions.filter(at => not done.has(at)).flat_map(at => groups[at].addresses))
}

fn expect_faithful(site: Site, release: Release, groups: [Group], edit rng: random.Rng) {
  rehearsed = of(site, release, groups)
  held = Set.of(rehearsed.effects.keys().filter(address => rehearsed.effects[address] is :hold))
  for _ in 0..4 {
    expect run_in_any_order(site, release, groups, edit rng) == held
  }

  expect held.is_empty() or not rehearsed.problems.is_empty()

  // Only an address that's already empty is said not to be on the site.
  for problem in rehearsed.problems {
    if problem is :objection(:missing_target(_, target)) { expect site.content(target) is none }
  }
}

test "in any order, a run holds back what its rehearsal said, and only for a problem" (seed: u64) {
  set_time_limit(120s)
  var rng = random.new(seed)
  for _ in 0..200 {
    site = any_site(edit rng)
    release = any_release(edit rng, site)
    expect_faithful(site, release, groups_for(site, release), edit rng)
    expect_faithful(site, Release.rollback("r"), plan.for_rollback(site, "r"), edit rng)
  }
}

test "in any order, part of a release holds back what its rehearsal said too" (seed: u64) {
  set_time_limit(120s)
  var rng = random.new(seed)
  for _ in 0..200 {
    site = any_site(edit rng)
    var release = any_release(edit rng, site)
    release.narrow_to(Set.of(addresses.filter(_ => rng.below(3) > 0)))

    groups = groups_for(site, release)
    expect groups.flat_map(group => group.addresses).sorted() == release.contents.keys().sorted()
    expect_faithful(site, release, groups, edit rng)
  }
}

// ## Releases that go up in parts

// Does what the rehearsal says, which the tests above compare with a run.
fn carry_out(edit site: Site, release: Release, groups: [Group]) {
  rehearsed = of(site, release, groups)
  var change = Map<Address, Record>()
  for address, effect in rehearsed.effects {
    if effect is :hold | :keep { continue }
    change[address] = release.record_for(site, address)
  }

  site.apply(change)
}

// Some pages, and perhaps redirects, at these addresses.
fn any_draft(edit rng: random.Rng, name: Str, at: [Address], has_redirects: Bool) -> Release {
  var release = Release { name }
  for address in at {
    match rng.below(6) {
      0 | 1 => {}
      2 if has_redirects => release.contents[address] = redirect(any_address(edit rng))
      else => release.contents[address] = page(any_links(edit rng))
    }
  }

  release
}

fn any_links(edit rng: random.Rng) -> List<Address> {
  List.filled_by(rng.below(3), _ => any_address(edit rng))
}

fn is_down_after(site: Site, order: [Str]) -> Bool {
  var after = copy site
  for _ in 0..4 {
    for name in order {
      carry_out(edit after, Release.rollback(name), plan.for_rollback(after, name))
    }
  }

  order.all(name => addresses.all(at => after.editions(at).all(edition => edition.release != name)))
}

// Old redirects that would make a circle can hold a rollback back for good, and so can ties that
// both releases have a hand in. So base has no redirect, and if big has a translation, banner only
// replaces base's other pages.
test "however two releases' parts take turns, some order of rollbacks takes both down" (seed: u64) {
  set_time_limit(120s)
  var rng = random.new(seed)
  for _ in 0..100 {
    var site = Site.empty()
    base = any_draft(edit rng, "base", addresses, has_redirects: false)
    carry_out(edit site, base, groups_for(site, base))

    var big = any_draft(edit rng, "big", addresses, has_redirects: true), open = copy addresses
    if rng.below(2) == 0 {
      for (address, partner) in [("/a", "/b"), ("/b", "/a")] {
        big.contents[address] = page(any_links(edit rng), 2, [partner])
      }

      open = addresses[2..].filter(address => site.content(address) is not none)
    }

    for whole in [big, any_draft(edit rng, "banner", open, has_redirects: true), big] {
      var part = copy whole
      if rng.below(2) == 0 {
        part.narrow_to(Set.of(addresses.filter(_ => rng.below(2) == 0)))
      }

      carry_out(edit site, part, groups_for(site, part))
    }

    expect is_down_after(site, ["big", "banner"]) or is_down_after(site, ["banner", "big"])
  }
}

test "a fault holds back just what leads to it through pages that aren't live yet" (seed: u64) {
  set_time_limit(120s)
  var rng = random.new(seed)
  for _ in 0..200 {
    var site = site_of(addresses.map(address => (address[..], page(["/a"]))))
    var release = Release { name: "new" }
    is_tied = rng.below(2) == 0
    for (address, partner) in [("/a", "/b"), ("/b", "/a"), ("/c", ""), ("/d", ""), ("/e", "")] {
      partners: List<Address> = if is_tied and partner != "" { [partner] } else { [] }
      release.contents[address] = page(any_links(edit rng), 1, partners)
    }

    var part = copy release
    part.narrow_to(Set.of(addresses.filter(_ => rng.below(2) == 0)))
    carry_out(edit site, part, groups_for(site, part))

    // A defect needn't change the page, but a new link does.
    faulty = any_address(edit rng)
    if rng.below(2) == 0 {
      release.defects[faulty] = [:missing_translation("pl")]
    } else if edit release.contents[faulty] is :page(edited) {
      edited.links.push("/none")
    }

    var held: List<Address> = [copy faulty]
    for _ in addresses {
      for address, content in release.contents {
        needed = content.targets() + content.partners()
        if not part.contents.has(address) and needed.any(other => held.has(other)) {
          held.push_unique(address)
        }
      }
    }

    effects = of(site, release, groups_for(site, release)).effects
    expect addresses.filter(address => effects[address] is :hold) == held.sorted()
  }
}
