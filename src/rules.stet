// Decides whether a change may be made. The planner only proposes an order, so a mistake there can
// hold a page back but can't break a link.
part proofs/redirects, proofs/rules

import ./knowledge { Knowledge }
import ./site { Address, Change, Content, Site }

pub type Objection =
  | missing_target(source: Address, target: Address)
  | revisions_differ(page: Address, partner: Address)
  | still_linked(target: Address, source: Address)
  | endless_redirect(Address)
  | superseded(Address, release: Text)
  | older_revision(Address, revision: Int, covered_revision: Int)
  | page_undone(Address)
  | page_left_out(Address)
  // The last two pass with time, once the delivery servers have caught up.
  | unconfirmed(List<Address>)
  | servers_below(version: Int)

pub Objection is Shown {
  fn text(self) -> Text {
    match self {
      :missing_target(source, target) => "{source} leads to {target}, which isn't on the site"
      :revisions_differ(page, partner) => "{page} and {partner} wouldn't have the same revision"
      :still_linked(target, source) => "{source} is live and still links to {target}"
      :endless_redirect(start) => "the redirect from {start} would go round in a circle"
      :superseded(address, release) => "the later release {release} has replaced {address}"
      :older_revision(address, revision, covered_revision) =>
        "{address} would go back from revision {covered_revision} to {revision}"
      :page_undone(page) => "{page} has to be live first, and another run changed it meanwhile"
      :page_left_out(page) =>
        "{page} has to be live before any page is retired, and --only doesn't name it"
      :unconfirmed(targets) => "not confirmed live: {targets.join(", ")}"
      :servers_below(version) => "not every server has reached version {version}"
    }
  }
}

// A change that the rules allow, on the site as it is at version `after`. Only `approve` makes one,
// and the origin is sent no other kind.
pub type Approved { pub readonly after: Size, pub readonly change: Change }

pub fn approve(known: Knowledge, change: Change) -> Approved {
  claim if succeeds {
    result.after == known.site.version and identical(result.change, change)
  }

  claim if succeeds {
    links_are_live(known, change)
      and keeps_revisions_together(known.site, change)
      and removes_nothing_linked(known, change)
      and redirects_end_at_pages(known.site, change)
  }

  // Nothing else is asked of a change that has no redirect.
  claim if has_no_redirect(change)
      and links_are_live(known, change)
      and keeps_revisions_together(known.site, change)
      and removes_nothing_linked(known, change) {
    succeeds
  }

  // A wait can't cure these, so they come first.
  if missing_target(known.site, change) is some(objection) { fail objection }
  if unmatched_new_page(known.site, change) is some(objection) { fail objection }
  if unmatched_remaining_page(known.site, change) is some(objection) { fail objection }
  if linked_removal(known.site, change) is some(objection) { fail objection }
  if endless_redirect(known.site, change) is some(objection) { fail objection }

  unconfirmed = unconfirmed_targets(known, change)
  if not unconfirmed.is_empty() { fail Objection.unconfirmed(unconfirmed) }
  if obstructed_link(known, change) is some(objection) { fail objection }
  if version_to_wait_for(known, change) is some(version) { fail Objection.servers_below(version) }

  Approved { after: known.site.version, change }
}

// Keeps an old release from undoing a newer one's work, when it's run again or rolled back.
pub fn overwrites_newer(
  site: Site,
  release: Str,
  address: Address,
  content: Content?,
) -> Objection? {
  claim (result is not none)
    == (is_replaced(site, release, address) or lowers_revision(site, release, address, content))

  editions = site.editions(address)
  live = try editions.last()
  if live.release != release and editions.any(edition => edition.release == release) {
    return :superseded(address, live.release)
  }

  revision = try content?.revision()
  covered = try site.rewritten(address, release, none).content()?.revision()
  if revision < covered { :older_revision(address, revision, covered) } else { none }
}

// Keeps a rollback from removing what it needs in order to restore a page or a redirect.
pub fn strands_covered(site: Site, release: Str, change: Change) -> Objection? {
  claim (result is none) == spares_covered_links(site, release, change)

  if change.all((_, record) => record.content() is not none) { return none }

  for source, record in site.records {
    for at in 1..record.editions.size {
      if record.editions[at].release != release { continue }
      for target in record.editions[at - 1].content.targets() {
        if change.get(target) is some(new)
            and new.content() is none
            and site.content(target) is not none {
          return :still_linked(target, source)
        }
      }
    }
  }

  none
}

fn missing_target(site: Site, change: Change) -> Objection? {
  claim (result is none) == targets_exist(site, change)

  for source, record in change {
    content = record.content() else continue
    for target in content.targets() {
      if site.content_after(change, target) is none { return :missing_target(source, target) }
    }
  }

  none
}

fn unconfirmed_targets(known: Knowledge, change: Change) -> List<Address> {
  claim result.is_empty() == targets_are_confirmed(known, change)

  var unconfirmed = Set<Address>()
  for _, record in change {
    invariant if targets_are_confirmed(known, change) { unconfirmed.is_empty() }
    invariant if unconfirmed.is_empty() {
      every source, done in change {
        if not _rest.has(source) and done.content() is some(content) {
          content.targets().all(target => change.has(target) or known.is_confirmed(target))
        }
      }
    }

    content = record.content() else continue
    unconfirmed.extend(
      content.targets().filter(target => not change.has(target) and not known.is_confirmed(target))
    )
  }

  unconfirmed.keys()
}

fn obstructed_link(known: Knowledge, change: Change) -> Objection? {
  claim (result is none) == links_end_at_live_pages(known, change)

  for _, record in change {
    content = record.content() else continue
    for target in content.targets() {
      if first_obstacle(known, change, target) is some(objection) { return objection }
    }
  }

  none
}

// Follows a link through any redirects, as a reader would once the change is made.
fn first_obstacle(known: Knowledge, change: Change, start: Address) -> Objection? {
  claim (result is none) == ends_at_live_page(known, change, start)

  var at = copy start, visited = Set<Address>()
  loop {
    invariant ends_at_live_page(known, change, start) == ends_at_live_page(known, change, at)

    // Coming back to a visited address closes a circle.
    invariant all_redirect_within(known.site, change, visited, at)

    content = known.site.content_after(change, at) else return :missing_target(start, at)
    if not change.has(at) and not known.is_confirmed(at) { return :unconfirmed([at]) }
    :redirect(redirect) = content else return none
    if not visited.add(at) {
      prove every hops: Hops { not arrives(known, change, at, hops.count) } by {
        circle_has_no_page(known, change, visited, at, hops.count)
      }

      return :endless_redirect(start)
    }

    at = redirect.to
  }
}

fn unmatched_new_page(site: Site, change: Change) -> Objection? {
  claim (result is none) == new_pages_match(site, change)

  for address, record in change {
    some(:page(page)) = record.content() else continue
    for partner in page.partners {
      if not has_revision(site.content_after(change, partner), page.revision) {
        return :revisions_differ(address, partner)
      }
    }
  }

  none
}

// A page that stays as it is mustn't lose its partner either.
fn unmatched_remaining_page(site: Site, change: Change) -> Objection? {
  claim (result is none) == remaining_pages_match(site, change)

  for address, record in site.records {
    if change.has(address) { continue }
    some(:page(page)) = record.content() else continue
    for partner in page.partners {
      if change.get(partner) is some(new) and not has_revision(new.content(), page.revision) {
        return :revisions_differ(address, partner)
      }
    }
  }

  none
}

fn has_revision(content: read Content?, revision: Int) -> Bool {
  content is some(:page(page)) and page.revision == revision
}

fn linked_removal(site: Site, change: Change) -> Objection? {
  claim (result is none) == spares_linked_pages(site, change)

  // This saves a publish from going through every link on the site for each of its groups.
  if change.all((_, record) => record.content() is not none) { return none }

  for source, record in site.records {
    if change.has(source) { continue }
    content = record.content() else continue
    for target in content.targets() {
      if change.get(target) is some(new) and new.content() is none {
        return :still_linked(target, source)
      }
    }
  }

  none
}

// Returns a version that some server has yet to reach, before which it may link to a removed page.
fn version_to_wait_for(known: Knowledge, change: Change) -> Int? {
  claim (result is none) == servers_have_dropped_links(known, change)

  for address, record in change {
    if record.content() is not none { continue }
    version = known.unlinked_at(address)
    if not known.have_all_reached(version) { return version }
  }

  none
}

fn endless_redirect(site: Site, change: Change) -> Objection? {
  claim if result is none { redirects_end_at_pages(site, change) }
  claim if has_no_redirect(change) { result is none }

  for start, record in change {
    if record.content() is not some(:redirect(_)) { continue }

    var at = copy start, visited = Set<Address>()
    spec var hops = Hops { count: 0 }
    while site.content_after(change, at) is some(:redirect(redirect)) {
      invariant hops.count >= 0 and every more: Hops {
        if reaches_page(site, change, at, more.count) {
          reaches_page(site, change, start, more.count + hops.count)
        }
      }

      spec hops = Hops { count: hops.count + 1 }
      if not visited.add(at) { return :endless_redirect(start) }
      at = redirect.to
    }

    if site.content_after(change, at) is none { return :missing_target(start, at) }
  }

  none
}
