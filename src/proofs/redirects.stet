// A redirect leads to a page, and not to nothing or round in a circle.
part of rules

spec data Hops { count: Int }

// Whether a reader gets a page there, after following at most `hops` redirects.
spec fn reaches_page(site: Site, change: Change, address: Address, hops: Int) -> Bool {
  decreases max(hops, 0)

  match resulting_content(site, change, address) {
    some(:page(_)) => hops >= 0
    some(:redirect(redirect)) => hops > 0 and reaches_page(site, change, redirect.to, hops - 1)
    none => false
  }
}

spec fn ends_at_page(site: Site, change: Change, address: Address) -> Bool {
  any hops: Hops { reaches_page(site, change, address, hops.count) }
}

spec fn redirects_end_at_pages(site: Site, change: Change) -> Bool {
  every address, record in change {
    if record.content() is some(:redirect(_)) { ends_at_page(site, change, address) }
  }
}

spec fn has_no_redirect(change: Change) -> Bool {
  every _, record in change { record.content() is not some(:redirect(_)) }
}

// ## A link is live all the way to its page

spec fn is_served(known: Knowledge, change: Change, address: Address) -> Bool {
  change.has(address)
    or (known.site.records.get(address) is some(record)
      and every view in known.views { view.served.get(address) == record.since })
}

// Whether a reader on any server gets a page there, after following at most `hops` redirects.
spec fn arrives(known: Knowledge, change: Change, address: Address, hops: Int) -> Bool {
  decreases max(hops, 0)

  is_served(known, change, address) and match resulting_content(known.site, change, address) {
    some(:page(_)) => hops >= 0
    some(:redirect(redirect)) => hops > 0 and arrives(known, change, redirect.to, hops - 1)
    none => false
  }
}

spec fn ends_at_live_page(known: Knowledge, change: Change, address: Address) -> Bool {
  any hops: Hops { arrives(known, change, address, hops.count) }
}

spec fn links_end_at_live_pages(known: Knowledge, change: Change) -> Bool {
  every source: Address, target: Address {
    if change.has(source) and links_to(resulting_content(known.site, change, source), target) {
      ends_at_live_page(known, change, target)
    }
  }
}

// Each of `addresses` redirects to another of them, or to `exit`.
spec fn all_redirect_within(
  site: Site,
  change: Change,
  addresses: Set<Address>,
  exit: Address,
) -> Bool {
  every address in addresses {
    resulting_content(site, change, address) is some(:redirect(redirect))
      and (addresses.has(redirect.to) or redirect.to == exit)
  }
}

proof fn circle_has_no_page(
  known: Knowledge,
  change: Change,
  circle: Set<Address>,
  address: Address,
  hops: Int,
) {
  require circle.has(address), all_redirect_within(known.site, change, circle, address)
  claim not arrives(known, change, address, hops)
  decreases max(hops, 0)

  if hops > 0 and resulting_content(known.site, change, address) is some(:redirect(redirect)) {
    circle_has_no_page(known, change, circle, redirect.to, hops - 1)
  }
}

// ## No redirect is dead, in terms of the site alone

spec fn gets_page(site: Site, address: Address, hops: Int) -> Bool {
  decreases max(hops, 0)

  match site.content(address) {
    some(:page(_)) => hops >= 0
    some(:redirect(redirect)) => hops > 0 and gets_page(site, redirect.to, hops - 1)
    none => false
  }
}

spec fn has_page_behind(site: Site, address: Address) -> Bool {
  any hops: Hops { gets_page(site, address, hops.count) }
}

spec fn has_no_dead_redirect(site: Site) -> Bool {
  every address: Address {
    if site.content(address) is not none { has_page_behind(site, address) }
  }
}

spec fn is_changed_by(site: Site, change: Change, after: Site) -> Bool {
  every address: Address {
    after.content(address) == resulting_content(site, change, address)
  }
}

proof fn same_route(site: Site, change: Change, after: Site, address: Address, hops: Int) {
  require is_changed_by(site, change, after)
  claim gets_page(after, address, hops) == reaches_page(site, change, address, hops)
  decreases max(hops, 0)

  if hops > 0 and after.content(address) is some(:redirect(redirect)) {
    same_route(site, change, after, redirect.to, hops - 1)
  }
}

// An old route either stays as it was, or meets a changed address, which was checked.
proof fn route_survives(site: Site, change: Change, after: Site, address: Address, hops: Int) {
  require is_changed_by(site, change, after)
  require spares_linked_pages(site, change), redirects_end_at_pages(site, change)
  require after.content(address) is not none
  require change.has(address) or gets_page(site, address, hops)
  claim has_page_behind(after, address)
  decreases max(hops, 0)

  if after.content(address) is some(:redirect(redirect)) {
    if change.has(address) {
      prove every route: Hops {
        if reaches_page(site, change, address, route.count) { has_page_behind(after, address) }
      } by {
        same_route(site, change, after, address, route.count)
      }
    } else {
      route_survives(site, change, after, redirect.to, hops - 1)
    }
  }
}
