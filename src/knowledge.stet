// What one run has learned about the origin and the delivery servers, which lag behind it.
import ./release { Release }
import ./site { Address, Change, Site }

// What one delivery server has been seen to do.
pub data View {
  version: Int = 0,                   // the latest version of the site that it has reported
  served: Map<Address, Int> = Map(),  // for each address, the `since` of the record that it served
}

// The links of a page that the origin has replaced. A server that's below version `until` still
// serves it.
pub data Replaced { targets: List<Address>, until: Int }

pub type Knowledge {
  pub readonly site: Site,
  // The version at which the index was read. Nothing is known of the pages replaced before then.
  pub readonly read_at: Int,
  pub readonly replaced: List<Replaced>,
  pub readonly views: List<View>,
}

pub fn Knowledge.new(take site: Site, server_count: Size) -> Knowledge {
  claim result.read_at == result.site.version and result.views.size == server_count
  claim every view in result.views { view.version == 0 and view.served.is_empty() }

  Knowledge { read_at: site.version, site, replaced: [], views: List.filled(server_count, View {}) }
}

// Takes up an index that was read again. What the servers were seen to serve is kept, and counts
// wherever the record hasn't changed.
pub fn Knowledge.refresh(edit self, take site: Site) {
  claim @read_at == @site.version and identical(@views, old @views)

  @read_at = site.version
  @site = site
  @replaced.clear()
}

// Notes a change that the origin has accepted.
pub fn Knowledge.apply(edit self, change: Change) {
  // No link is forgotten while a server may still be serving it.
  claim every address, _ in change {
    if (old @site).content(address) is some(content) {
      @replaced.has(Replaced { targets: content.targets(), until: @site.version })
    }
  }

  claim @replaced.starts_with(old @replaced) and @read_at == old @read_at
  claim identical(@views, old @views)

  for address, _ in change {
    if @site.content(address) is some(content) {
      @replaced.push(Replaced { targets: content.targets(), until: @site.version + 1 })
    }
  }

  @site.apply(change)
}

pub fn Knowledge.saw_version(edit self, server: Size, version: Int) {
  claim @views.size == old @views.size and every at, view in @views {
    view.version == (old @views)[at].version or (at == server and view.version == version)
  }

  // Replies may come in any order, and the newest counts.
  claim @views[server].version >= version and @views[server].version >= (old @views)[server].version

  edit view = @views[server]
  view.version = max(view.version, version)
}

pub fn Knowledge.saw_served(edit self, server: Size, address: Str, since: Int) {
  // What one server showed at one address says nothing about any other.
  claim @views.size == old @views.size and every at, view in @views {
    every other: Address {
      view.served.get(other) == (old @views)[at].served.get(other)
        or (at == server and other == address and view.served.get(other) == since)
    }
  }

  // Replies may come in any order, and the newest counts.
  claim @views[server].served.get(address) is some(noted)
    and noted >= since
    and noted >= ((old @views)[server].served.get(address) else since)

  edit newest = @views[server].served.get_or_insert(address, since)
  newest = max(newest, since)
}

// Whether every server has been seen to serve the origin's current record of the address.
pub fn Knowledge.is_confirmed(self, address: Str) -> Bool {
  record = @site.records.get(address) else return false
  @views.all(view => view.served.get(address) == record.since)
}

// Whether every server has been seen to serve what `release` wants at the address. For a
// rollback, that's anything from which its edition is gone.
pub fn Knowledge.is_done(self, release: Release, address: Str) -> Bool {
  record = @site.records.get(address) else return false
  is_made = match release.content_for(@site, address) {
    some(content) => record.editions.last() is some(live)
      and live.release == release.name
      and live.content == content
    none => record.editions.all(edition => edition.release != release.name)
  }

  is_made and @is_confirmed(address)
}

pub fn Knowledge.have_all_reached(self, version: Int) -> Bool {
  @views.all(view => view.version >= version)
}

// The version from which a server serves no replaced page that links to the address.
pub fn Knowledge.unlinked_at(self, address: Address) -> Int {
  claim result >= @read_at
  claim result == @read_at
    or any page in @replaced { page.targets.has(address) and result == page.until }
  claim every page in @replaced {
    if page.targets.has(address) { result >= page.until }
  }

  var version = @read_at
  for page in @replaced {
    if page.targets.has(address) { version = max(version, page.until) }
  }

  version
}
