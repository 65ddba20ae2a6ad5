// The spec's three rules, and what they mean for readers.
part of rules

// What an address will hold once the change is made.
pub spec fn resulting_content(site: Site, change: Change, address: Address) -> Content? {
  record = try (change.get(address) else site.records.get(address))
  (try record.editions.last()).content
}

pub spec fn links_to(content: Content?, target: Address) -> Bool {
  match content {
    some(:page(page)) => page.links.has(target)
    some(:redirect(redirect)) => redirect.to == target
    none => false
  }
}

pub spec fn is_paired_with(content: Content?, partner: Address) -> Bool {
  content is some(:page(page)) and page.partners.has(partner)
}

pub spec fn have_same_revision(a: Content?, b: Content?) -> Bool {
  a is some(:page(one)) and b is some(:page(other)) and one.revision == other.revision
}

// ## A page goes live only when everything it links to is confirmed live or is in its own group.

spec fn links_are_live(known: Knowledge, change: Change) -> Bool {
  targets_exist(known.site, change)
    and targets_are_confirmed(known, change)
    and links_end_at_live_pages(known, change)
}

spec fn targets_exist(site: Site, change: Change) -> Bool {
  every source: Address, target: Address {
    if change.has(source) and links_to(resulting_content(site, change, source), target) {
      resulting_content(site, change, target) is not none
    }
  }
}

spec fn targets_are_confirmed(known: Knowledge, change: Change) -> Bool {
  every source: Address, target: Address {
    if change.has(source)
        and links_to(resulting_content(known.site, change, source), target)
        and not change.has(target) {
      known.site.records.get(target) is some(record)
        and every view in known.views { view.served.get(target) == record.since }
    }
  }
}

// ## Required translations always carry the same revision as their original.

spec fn keeps_revisions_together(site: Site, change: Change) -> Bool {
  new_pages_match(site, change) and remaining_pages_match(site, change)
}

spec fn new_pages_match(site: Site, change: Change) -> Bool {
  every page: Address, partner: Address {
    if change.has(page) and is_paired_with(resulting_content(site, change, page), partner) {
      have_same_revision(
        resulting_content(site, change, page),
        resulting_content(site, change, partner),
      )
    }
  }
}

spec fn remaining_pages_match(site: Site, change: Change) -> Bool {
  every page: Address, partner: Address {
    if not change.has(page)
        and change.has(partner)
        and is_paired_with(resulting_content(site, change, page), partner) {
      have_same_revision(
        resulting_content(site, change, page),
        resulting_content(site, change, partner),
      )
    }
  }
}

// ## Rollback never removes a page that a live page still links to.

spec fn removes_nothing_linked(known: Knowledge, change: Change) -> Bool {
  spares_linked_pages(known.site, change) and servers_have_dropped_links(known, change)
}

spec fn spares_linked_pages(site: Site, change: Change) -> Bool {
  every source: Address, target: Address {
    if not change.has(source)
        and change.has(target)
        and links_to(resulting_content(site, change, source), target) {
      resulting_content(site, change, target) is not none
    }
  }
}

// Nor one that's linked from just below the release's edition, which its rollback will uncover.
pub spec fn spares_covered_links(site: Site, release: Str, change: Change) -> Bool {
  every _, record in site.records {
    every at in 1..record.editions.size {
      every target: Address {
        if record.editions[at].release == release
            and links_to(record.editions[at - 1].content, target)
            and change.has(target)
            and site.content(target) is not none {
          resulting_content(site, change, target) is not none
        }
      }
    }
  }
}

spec fn servers_have_dropped_links(known: Knowledge, change: Change) -> Bool {
  every target, record in change {
    if record.editions.is_empty() {
      every view in known.views {
        view.version >= known.read_at and every page in known.replaced {
          if page.targets.has(target) { view.version >= page.until }
        }
      }
    }
  }
}

// ## The harm that these prevent, in terms of the site alone

spec fn sends_nobody_to_a_missing_page(site: Site) -> Bool {
  every source: Address, target: Address {
    if links_to(site.content(source), target) { site.content(target) is not none }
  }
}

spec fn has_no_stale_translation(site: Site) -> Bool {
  every page: Address, partner: Address {
    if is_paired_with(site.content(page), partner) {
      have_same_revision(site.content(page), site.content(partner))
    }
  }
}

// The program doesn't call this. It's here to put the claims on.
pub fn site_after_approval(known: Knowledge, change: Change) -> Site {
  claim if succeeds and sends_nobody_to_a_missing_page(known.site) {
    sends_nobody_to_a_missing_page(result)
  }

  claim if succeeds and has_no_stale_translation(known.site) { has_no_stale_translation(result) }
  claim if succeeds and has_no_dead_redirect(known.site) { has_no_dead_redirect(result) }

  approved = approve(known, change)
  var site = copy known.site
  site.apply(approved.change)
  prove is_changed_by(known.site, change, site)
  prove every address: Address, hops: Hops {
    if site.content(address) is not none
        and (change.has(address) or gets_page(known.site, address, hops.count)) {
      has_page_behind(site, address)
    }
  } by {
    route_survives(known.site, change, site, address, hops.count)
  }

  site
}

// ## An old release doesn't undo a newer one's work.

pub spec fn is_replaced(site: Site, release: Str, address: Address) -> Bool {
  site.records.get(address) is some(record)
    and record.editions.last()?.release != release
    and any edition in record.editions { edition.release == release }
}

// The release's own edition doesn't count, since it's the one that would be replaced.
pub spec fn lowers_revision(site: Site, release: Str, address: Address, content: Content?) -> Bool {
  site.editions_below(address, release).last()?.content is some(:page(covered))
    and content is some(:page(page))
    and page.revision < covered.revision
}
