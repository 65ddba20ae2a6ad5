// What it means for a release to follow its manifest. The proof of the spec's rules relies on this,
// since it knows only the links and partners that each page is given.
part of release

spec fn required_of(listed: Manifest, original: Original) -> [Text] {
  if original.required_languages is some(own) { own } else { listed.required_languages }
}

spec fn is_fully_translated(original: Original, required: [Text]) -> Bool {
  every language in required {
    original.translations.get(language) is some(translation)
      and translation.revision == original.revision
  }
}

spec fn Release.has_pages_of(self, original: Original) -> Bool {
  @contents.has(original.address)
    and every _, translation in original.translations { @contents.has(translation.address) }
}

spec fn Release.pages_are_as_listed(self, listed: Manifest) -> Bool {
  every address, content in @contents {
    if content is :page(page) {
      any original in listed.pages {
        is_listed_under(original, required_of(listed, original), as_source(address, page))
      }
    }
  }
}

spec fn as_source(address: Address, page: Page) -> Source {
  Source { address, file: "", revision: page.revision, links: page.links, partners: page.partners }
}

// A page may have more links than the manifest lists, which were read from its file.
spec fn is_listed_under(original: Original, required: [Text], page: Source) -> Bool {
  is_the_original(original, required, page) or is_a_translation(original, required, page)
}

spec fn is_the_original(original: Original, required: [Text], page: Source) -> Bool {
  page.address == original.address
    and page.revision == original.revision
    and page.links.starts_with(original.links)
    and every language, translation in original.translations {
      if required.has(language) { page.partners.has(translation.address) }
    }
}

spec fn is_a_translation(original: Original, required: [Text], page: Source) -> Bool {
  any language, translation in original.translations {
    page.address == translation.address
      and page.revision == translation.revision
      and page.links.starts_with(translation.links)
      and page.partners.has(original.address) == required.has(language)
  }
}

spec fn has_its_own_file(original: Original, page: Source) -> Bool {
  (page.address == original.address and page.file == original.file)
    or any _, translation in original.translations {
      page.address == translation.address and page.file == translation.file
    }
}

// Readers get this page from the release, though it may have kept some partners.
pub spec fn Release.has_put(self, site: Site, address: Address, page: Page) -> Bool {
  edition = site.records.get(address)?.editions.last() else return false
  edition.release == @name
    and edition.content is :page(live)
    and Page { ..live, partners: page.partners } == page
}
