// What a release may do at an address, and what it means for that to be done.
part of board

spec fn keeps_ties(release: Release, before: Content?, after: Content?) -> Bool {
  (some(:page(replaced)), some(:page(new))) = (before, after) else return true
  every partner in replaced.partners { release.lists(partner) or new.partners.has(partner) }
}

// The index has the release's content there, or for a rollback none of its editions, and every
// server has shown that very record.
spec fn is_on_every_server(known: Knowledge, release: Release, address: Address) -> Bool {
  record = known.site.records.get(address) else return false
  is_in_index = if release.content_for(known.site, address) is some(content) {
    known.site.content(address) == content and record.editions.last()?.release == release.name
  } else {
    every edition in record.editions { edition.release != release.name }
  }

  is_in_index and every view in known.views { view.served.get(address) == record.since }
}

spec fn left_out_pages_are_live(known: Knowledge, release: Release) -> Bool {
  every address, content in release.left_out {
    if content is :page(page) {
      release.has_put(known.site, address, page) and every view in known.views {
        view.served.get(address) == known.site.records.get(address)?.since
      }
    }
  }
}

// Each address that a finished group was to roll back has no edition from the release.
pub spec fn RunResult.shows_undone(self, release: Release, groups: [Group]) -> Bool {
  @outcomes.size == groups.size and every at, group in groups {
    every address in group.addresses {
      if @outcomes[at] is :done and not release.contents.has(address) {
        @site.is_free_of(release.name, address)
      }
    }
  }
}
