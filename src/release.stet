// Turns a manifest and its files into what each address should hold.
part proofs/release

import codec
import io
import sha256
import ./links
import ./manifest { Manifest, Original }
import ./site { Address, Change, Content, Page, Record, Redirect, Site }

// A fault in one page. It holds back that page's group, and not the whole release.
pub type Defect =
  | unreadable_file(Text)
  | not_utf8(file: Text)
  | unreadable_link(Text)
  | missing_translation(language: Text)
  | translation_differs(language: Text, revision: Int, original_revision: Int)

pub Defect is Shown {
  fn text(self) -> Text {
    match self {
      :unreadable_file(why) => "can't be read: {why}"
      :not_utf8(file) => "is in {file}, which isn't UTF-8"
      :unreadable_link(link) => "has a link that can't be resolved: {link}"
      :missing_translation(language) => "has no {language} translation, which is required"
      :translation_differs(language, revision, original_revision) =>
        "is at revision {original_revision}, but its {language} translation is at {revision}"
    }
  }
}

// Those of a page's file come first. `plan` and a real run name just the first.
type Defects = List<Defect> where it.size > 0

pub type RunKind = publish | rollback

// A release as one run is to leave it on the site.
pub data Release {
  name: Text,
  run_kind: RunKind = :publish,
  hosts: List<Text> = [],
  contents: Map<Address, Content> = Map(),
  drafts: Map<Text, List<u8>> = Map(),  // by their hashes
  defects: Map<Address, Defects> = Map(),
  // The sound links of each file that has an unresolvable one too. A rehearsal judges them, but
  // they're left out of the page, so they don't decide its group.
  other_links: Map<Address, List<Address>> = Map(),
  left_out: Map<Address, Content> = Map(),  // what it lists, but this run isn't to publish
}

// A run gives each address in its groups what `contents` has there, and where that's nothing, it
// takes the release's edition away. So a rollback is a run of a release that has no contents.
pub fn Release.rollback(name: Str) -> Release { Release { name, run_kind: :rollback } }

pub fn Release.lists(self, address: Str) -> Bool {
  @contents.has(address) or @left_out.has(address)
}

// Leaves out every address but these, along with its defects.
pub fn Release.narrow_to(edit self, named: Set<Address>) {
  claim every address: Address {
    if named.has(address) {
      @contents.get(address) == (old @contents).get(address)
        and @defects.get(address) == (old @defects).get(address)
        and @left_out.get(address) == (old @left_out).get(address)
    } else {
      not @contents.has(address)
        and not @defects.has(address)
        and @left_out.get(address)
          == ((old @contents).get(address) else (old @left_out).get(address))
    }
  }

  claim @name == old @name

  for address, content in @contents {
    if not named.has(address) { @left_out[address] = content }
  }

  @contents.retain((address, _) => named.has(address))
  @defects.retain((address, _) => named.has(address))
}

// What the release puts at an address of this site. A page stays tied to any partner of the page
// that it replaces, unless the release lists that partner too.
pub fn Release.content_for(self, site: Site, address: Str) -> Content? {
  // It's as the release has it, apart from those partners.
  claim match @contents.get(address) {
    some(:page(listed)) => result is some(:page(page))
      and Page { ..page, partners: listed.partners } == listed
      and every other: Address {
        page.partners.has(other)
          == (listed.partners.has(other)
            or (not @lists(other)
              and site.content(address) is some(:page(live))
              and live.partners.has(other)))
      }
    other => result == other
  }

  some(:page(page)) = @contents.get(address) else return @contents.get(address)
  @with_kept_ties(site, address, page)
}

// What a run leaves at an address of this site.
pub fn Release.record_for(self, site: Site, address: Str) -> Record {
  site.rewritten(address, @name, @content_for(site, address))
}

// The same for several addresses, as one change.
pub fn Release.change_to(self, site: Site, addresses: [Address]) -> Change {
  claim every address: Address {
    result.get(address)
      == if addresses.has(address) {
        site.rewritten(address, @name, @content_for(site, address))
      } else {
        none
      }
  }

  claim every address in addresses {
    if @contents.has(address) {
      result.get(address)?.content() == @content_for(site, address)
    }
  }

  Map.of(addresses, address => (address, @record_for(site, address)))
}

fn Release.with_kept_ties(self, site: Site, address: Str, page: Page) -> Content {
  kept = (site.content(address)?.partners() else []).filter(partner => not @lists(partner))
  :page(Page { ..page, partners: page.partners + kept })
}

pub fn Release.left_out_pages(self) -> List<Address> {
  @left_out.keys().filter(address => @left_out[address] is :page(_))
}

// The pages that are left out, and that the site doesn't have yet as the release would put them.
pub fn Release.pages_to_come(self, site: Site) -> List<Address> {
  claim every address, content in @left_out {
    if content is :page(page) { result.has(address) or @has_put(site, address, page) }
  }

  @left_out.filter_map((address, content) => {
    :page(page) = content else return none
    is_there = site.records.get(address)?.editions.last() is some(live)
      and live.release == @name
      and live.content == @with_kept_ties(site, address, page)
    if is_there { none } else { copy address }
  })
}

pub fn draft_id(bytes: [u8]) -> Text { codec.hex(sha256.sha256(bytes)) }

// Each file is read once, so the bytes that are uploaded are the ones whose links were read.
pub fn assemble(listed: Manifest, read_file: fn(Str) -> List<u8> fails io.Error) -> Release {
  // Every page and translation in the manifest is in the release.
  claim every original in listed.pages { result.has_pages_of(original) }

  // Each has the revision, the links and the required translations that the manifest gives it.
  claim result.pages_are_as_listed(listed)

  // Each is read from the file that the manifest gives it.
  claim before Release.add(source: source) {
    any original in listed.pages { has_its_own_file(original, source) }
  }

  // A page that lacks a required translation at its own revision has a defect.
  claim every original in listed.pages {
    is_fully_translated(original, required_of(listed, original))
      or result.defects.has(original.address)
  }

  var release = Release { name: listed.name, hosts: listed.hosts }
  for at, original in listed.pages {
    invariant release.pages_are_as_listed(listed)
    invariant every done in listed.pages[..at] { release.has_pages_of(done) }
    invariant every done in listed.pages[..at] {
      is_fully_translated(done, required_of(listed, done)) or release.defects.has(done.address)
    }

    required = original.required_languages else listed.required_languages
    release.add_defects(original.address, translation_defects(original, required))

    spec before = release
    pages = sources(original, required)
    for added, source in pages {
      invariant every address, _ in before.contents { release.contents.has(address) }
      invariant every done in pages[..added] { release.contents.has(done.address) }

      release.add(source, listed.hosts, read_file)
    }
  }

  for retirement in listed.redirects {
    release.contents[retirement.from] = :redirect(Redirect { to: retirement.to })
  }

  release
}

fn translation_defects(original: Original, required: [Text]) -> List<Defect> {
  claim result.is_empty() == is_fully_translated(original, required)

  // Each language counts, and not just the first that's wrong.
  claim every language in required {
    match original.translations.get(language) {
      none => result.has(:missing_translation(language))
      some(translation) => translation.revision == original.revision
        or result.has(:translation_differs(language, translation.revision, original.revision))
    }
  }

  required.filter_map(language => {
    translation =
      original.translations.get(language) else return Defect.missing_translation(language)
    if translation.revision == original.revision { return none }
    Defect.translation_differs(language, translation.revision, original.revision)
  })
}

// They go before any that the page already has.
fn Release.add_defects(edit self, address: Address, defects: [Defect]) {
  if not defects.is_empty() {
    @defects[address] = defects + (copy @defects.get(address) else [])
  }
}

data Source {
  address: Address,
  file: Text,
  revision: Int,
  links: List<Address>,
  partners: List<Address> = [],
}

// The original comes first.
fn sources(original: Original, required: [Text]) -> List<Source> {
  claim result.size > 0 and result[0].address == original.address
  claim every _, translation in original.translations {
    any source in result { source.address == translation.address }
  }

  claim every source in result { is_listed_under(original, required, source) }
  claim every source in result { has_its_own_file(original, source) }

  var all: List<Source> = [
    Source {
      address: original.address,
      file: original.file,
      revision: original.revision,
      links: original.links,
    },
  ]
  for language, page in original.translations {
    invariant every at in 1..all.size { is_a_translation(original, required, all[at]) }
    invariant every done, translation in original.translations {
      if not _rest.has(done) and required.has(done) { all[0].partners.has(translation.address) }
    }

    var source = Source {
      address: page.address,
      file: page.file,
      revision: page.revision,
      links: page.links,
    }

    if required.has(language) {
      source.partners.push(original.address)
      all[0].partners.push(page.address)
    }

    all.push(source)
  }

  all
}

fn Release.add(
  edit self,
  source: Source,
  hosts: links.Hosts,
  read_file: fn(Str) -> List<u8> fails io.Error,
) {
  claim @contents.get(source.address) is some(:page(page))
    and page.revision == source.revision
    and page.partners == source.partners
    and page.links.starts_with(source.links)
  claim every other: Address {
    other == source.address or @contents.get(other) == (old @contents).get(other)
  }

  claim every address, _ in old @defects { @defects.has(address) }

  // A page with a defect still takes its place, so that whatever needs it is held back too.
  var page = Page {
    draft: "",
    revision: source.revision,
    media_type: media_type_for(source.file.cut_last('.').1?.lower_ascii() else ""),
    links: source.links,
    partners: source.partners,
  }

  {
    bytes = read_file(source.file) catch e { fail Defect.unreadable_file(e.unquoted()) }
    found = match syntax_of(page.media_type) {
      some(syntax) => {
        text = bytes.utf8() else fail Defect.not_utf8(source.file)
        links.find(text, syntax, source.address, hosts)
      }
      none => links.Links { addresses: [], unresolved: [] }
    }

    if found.unresolved.is_empty() {
      page.links += found.addresses
      page.draft = draft_id(bytes)
      @drafts[page.draft] = bytes
    } else {
      @add_defects(source.address, found.unresolved.map(link => Defect.unreadable_link(link)))
      @other_links[source.address] = found.addresses
    }
  } catch defect {
    @add_defects(source.address, [defect])
  }

  @contents[source.address] = :page(page)
}

const html_type = "text/html; charset=utf-8"
const css_type = "text/css; charset=utf-8"
const svg_type = "image/svg+xml"

// Returns none for a file whose links have to be listed in the manifest.
table syntax_of(media_type: Str) -> links.Syntax? {
  release.html_type => :html
  release.svg_type  => :svg
  release.css_type  => :css
  else              => none
}

table media_type_for(extension: Str) -> Str {
  "html" or "htm" => html_type
  "css"           => css_type
  "js"            => "text/javascript; charset=utf-8"
  "txt"           => "text/plain; charset=utf-8"
  "csv"           => "text/csv; charset=utf-8"
  "json"          => "application/json"
  "pdf"           => "application/pdf"
  "svg"           => svg_type
  "png"           => "image/png"
  "jpg" or "jpeg" => "image/jpeg"
  "gif"           => "image/gif"
  "webp"          => "image/webp"
  else            => "application/octet-stream"
}
