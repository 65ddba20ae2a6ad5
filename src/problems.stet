// Finds all that's wrong with a run, as if it were made in one change. The rules stop at the first
// objection to a group, and only see the groups that get as far as being sent.
import ./outcome { Failure }
import ./plan { Group }
import ./release { Release }
import ./rules { Objection }
import ./site { Address, Change, Site }

// The list may have repeats.
pub fn of(site: Site, release: Release, groups: [Group]) -> List<Failure> {
  // Every defect is listed.
  claim every address, defects in release.defects {
    every defect in defects { result.has(:defect(address, defect)) }
  }

  addresses = groups.flat_map(group => group.addresses)
  circular = groups.flat_map(group => group.circular)
  change = whole_change(site, release, addresses)

  objections = overwrites(site, release, addresses)
    + missing_targets(site, change)
    + linked_removals(site, change)
    + dead_ends(site, change, Set.of(circular))
    + circular.map(from => Objection.endless_redirect(from))
    + unmatched_pairs(site, change, release)
    + awaited_pages(site, release, groups)

  var found = objections.map(objection => Failure.objection(objection))
  for address, defects in release.defects {
    found.append(defects.map(defect => Failure.defect(address, defect)))
  }

  found
}

// It leaves out what a rollback leaves as it is, so a page there counts as any other live one.
fn whole_change(site: Site, release: Release, addresses: [Address]) -> Change {
  var change = Change()
  for address in addresses {
    var record = release.record_for(site, address)
    if release.other_links.get(address) is some(links)
        and edit record.editions[record.editions.size - 1].content is :page(page) {
      page.links.extend(links)
    }

    if release.run_kind is :publish or not site.already_has(address, record) {
      change[address] = record
    }
  }

  change
}

// The addresses where the run would undo a newer release's work.
fn overwrites(site: Site, release: Release, addresses: [Address]) -> List<Objection> {
  claim every address in addresses {
    if rules.overwrites_newer(site, release.name, address, release.content_for(site, address))
        is some(objection) {
      result.has(objection)
    }
  }

  addresses.filter_map(address => {
    rules.overwrites_newer(site, release.name, address, release.content_for(site, address))
  })
}

// The pages that the run leaves out, though it would retire one that has to wait for them.
fn awaited_pages(site: Site, release: Release, groups: [Group]) -> List<Objection> {
  if not groups.any(group => group.retires_a_page(site)) { return [] }
  release.pages_to_come(site).map(page => Objection.page_left_out(page))
}

// The change's links and redirects that lead straight to an address which is empty, and stays so.
fn missing_targets(site: Site, change: Change) -> List<Objection> {
  claim every source: Address, target: Address {
    result.has(:missing_target(source, target))
      == (change.has(source)
        and site.content(target) is none
        and is_broken(site, change, source, target))
  }

  var found = List<Objection>()
  for at, _ in change {
    invariant every source: Address, target: Address {
      found.has(:missing_target(source, target))
        == (change.has(source)
          and not _rest.has(source)
          and site.content(target) is none
          and is_broken(site, change, source, target))
    }

    empty = empty_targets(site, change, at).filter(target => site.content(target) is none)
    found.append(empty.map(target => Objection.missing_target(at, target)))
  }

  found
}

// The links and redirects that lead to an address which the change empties, from what it leaves or
// restores.
fn linked_removals(site: Site, change: Change) -> List<Objection> {
  claim every source: Address, target: Address {
    result.has(:still_linked(target, source))
      == (site.records.has(source)
        and site.content(target) is not none
        and is_broken(site, change, source, target))
  }

  var found = List<Objection>()
  for at, _ in site.records {
    invariant every source: Address, target: Address {
      found.has(:still_linked(target, source))
        == (site.records.has(source)
          and not _rest.has(source)
          and site.content(target) is not none
          and is_broken(site, change, source, target))
    }

    removed = empty_targets(site, change, at).filter(target => site.content(target) is not none)
    found.append(removed.map(target => Objection.still_linked(target, at)))
  }

  found
}

fn empty_targets(site: Site, change: Change, source: Address) -> List<Address> {
  claim every target: Address {
    result.has(target) == is_broken(site, change, source, target)
  }

  content = site.content_after(change, source) else return []
  content.targets().filter(target => site.content_after(change, target) is none)
}

spec fn is_broken(site: Site, change: Change, source: Address, target: Address) -> Bool {
  rules.links_to(rules.resulting_content(site, change, source), target)
    and rules.resulting_content(site, change, target) is none
}

// The change's links and redirects that get to no page by way of other redirects. As in the rules,
// each is named by the first redirect on its way.
fn dead_ends(site: Site, change: Change, circular: Set<Address>) -> List<Objection> {
  var starts = Set<Address>()
  for address, record in change {
    match record.content() {
      some(:page(page)) => starts.extend(page.links)
      some(:redirect(_)) => { starts.add(address) }
      none => {}
    }
  }

  starts.filter_map(start => dead_end(site, change, circular, start))
}

// Returns none for a way that leads to one of `circular`, or to an address that the change empties,
// since that one will be held back.
fn dead_end(site: Site, change: Change, circular: Set<Address>, start: Address) -> Objection? {
  var at = copy start, visited = Set<Address>()
  while site.content_after(change, at) is some(:redirect(redirect)) {
    if circular.has(at) { return none }
    if not visited.add(at) { return :endless_redirect(start) }

    at = redirect.to
    if site.content_after(change, at) is none and site.content(at) is none {
      return :missing_target(start, at)
    }
  }

  none
}

// A pair that the run publishes both of is an original and its translation, whose defect says as
// much.
fn unmatched_pairs(site: Site, change: Change, release: Release) -> List<Objection> {
  claim every page: Address, partner: Address {
    if is_unmatched(site, change, release, page, partner) {
      result.has(in_byte_order(page, partner))
    }
  }

  pages = change.keys() + site.records.keys()
  prove every page: Address, partner: Address {
    if is_unmatched(site, change, release, page, partner) { pages.has(page) }
  }

  pages.flat_map(page => pairs_of(site, change, release, page))
}

fn pairs_of(site: Site, change: Change, release: Release, page: Address) -> List<Objection> {
  claim every partner: Address {
    if is_unmatched(site, change, release, page, partner) {
      result.has(in_byte_order(page, partner))
    }
  }

  some(:page(content)) = site.content_after(change, page) else return []
  unmatched = content.partners.filter(partner => {
    (change.has(page) or change.has(partner))
      and not (release.contents.has(page) and release.contents.has(partner))
      and site.content_after(change, partner)?.revision() != content.revision
  })

  unmatched.map(partner => in_byte_order(page, partner))
}

fn in_byte_order(a: Address, b: Address) -> Objection {
  if a < b { :revisions_differ(a, b) } else { :revisions_differ(b, a) }
}

spec fn is_unmatched(
  site: Site,
  change: Change,
  release: Release,
  page: Address,
  partner: Address,
) -> Bool {
  (one, other) =
    (rules.resulting_content(site, change, page), rules.resulting_content(site, change, partner))
  (change.has(page) or change.has(partner))
    and not (release.contents.has(page) and release.contents.has(partner))
    and rules.is_paired_with(one, partner)
    and not rules.have_same_revision(one, other)
}
