// Short ways to write pages and changes in tests.
import ./site { Address, Change, Content, Page, Redirect, Site }

pub fn page(links: List<Address> = [], revision: Int = 1, partners: List<Address> = []) -> Content {
  :page(Page { draft: "d", revision, links, partners })
}

pub fn redirect(to: Address) -> Content { :redirect(Redirect { to }) }

// None removes what the release put at the address.
pub fn change_of(site: Site, contents: [(Str, Content?)], release: Str = "r") -> Change {
  Map.of(
    contents,
    ((address, content)) => (copy address, site.rewritten(address, release, content)),
  )
}

pub fn site_of(contents: [(Str, Content?)]) -> Site {
  var site = Site.empty()
  site.apply(change_of(site, contents))
  site
}
