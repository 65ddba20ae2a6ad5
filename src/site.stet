// The origin's index of what is published at each address, and the changes that are made to it.
import json { Json }

// A path on the site with its escapes decoded, such as "/cy/tŷ".
pub type Address = Text

// A page, a form or any other file that readers are served.
pub data Page {
  draft: Text,  // the SHA-256 of its bytes, in hex
  revision: Int,
  media_type: Text = "text/html; charset=utf-8",
  links: List<Address> = [],
  // The pages that must have this one's revision. An original lists its required translations, and
  // each of those lists the original.
  partners: List<Address> = [],
}

pub data Redirect { to: Address }
pub type Content = page(Page) | redirect(Redirect)
pub Content is Json { tag = :member("type") }

// What one release put at an address.
pub data Edition { release: Text, content: Content }

// An address's history. Readers get the last edition, and a rollback uncovers the one before it.
pub data Record {
  editions: List<Edition>,
  since: Int,        // the version of the site that last changed this record
  changed_by: Text,  // the release that was published or rolled back then
}

// Each change adds one to `version`.
pub data Site { version: Size, records: Map<Address, Record> }
pub Site is Json

// New records for some addresses, which take effect together.
pub type Change = Map<Address, Record>

pub fn Site.empty() -> Site { Site { version: 0, records: Map() } }

// The addresses that a reader can be sent on to.
pub fn Content.targets(self) -> List<Address> {
  match self {
    :page(page) => page.links
    :redirect(redirect) => [redirect.to]
  }
}

pub fn Content.partners(self) -> List<Address> {
  if self is :page(page) { page.partners } else { [] }
}

// A redirect has no revision.
pub fn Content.revision(self) -> Int? {
  if self is :page(page) { page.revision } else { none }
}

pub fn Record.content(self) -> read Content? { (try @editions.last()).content }

pub fn Site.content(self, address: Str) -> read Content? { (try @records.get(address)).content() }

pub fn Site.content_after(self, change: Change, address: Str) -> read Content? {
  if change.get(address) is some(record) { record.content() } else { @content(address) }
}

pub fn Site.editions(self, address: Str) -> List<Edition> {
  if @records.get(address) is some(record) { record.editions } else { [] }
}

// Whether giving the address this record would leave its editions as they are.
pub fn Site.already_has(self, address: Str, record: Record) -> Bool {
  record.editions == @editions(address)
}

// Returns the address's record once `release` has put `content` there, or with none, once it has
// been rolled back. A release that's published again replaces its own edition, so that one rollback
// always undoes all of it.
pub fn Site.rewritten(self, address: Str, release: Str, take content: Content?) -> Record {
  claim result.since == @version + 1 and result.changed_by == release

  // The other releases' editions are all kept, in their order, for a rollback to uncover.
  claim result.editions
    == @editions_below(address, release) + match old content {
      some(new) => [Edition { release, content: new }]
      none => []
    }

  var editions = @editions(address)
  if editions.last() is some(newest) and newest.release == release { _ = editions.pop() }
  if content is some(new) { editions.push(Edition { release, content: new }) }
  Record { editions, since: @version + 1, changed_by: release }
}

pub spec fn Site.editions_below(self, address: Str, release: Str) -> [Edition] {
  record = @records.get(address) else return []
  count = record.editions.size
  if record.editions.last()?.release == release {
    record.editions[..count - 1]
  } else {
    record.editions
  }
}

pub spec fn Site.has_record_of(self, release: Str) -> Bool {
  any _, record in @records {
    record.changed_by == release or any edition in record.editions { edition.release == release }
  }
}

pub spec fn Site.is_free_of(self, release: Str, address: Str) -> Bool {
  record = @records.get(address) else return true
  every edition in record.editions { edition.release != release }
}

// Undoes a release. It also covers what an earlier rollback undid, which may not be confirmed yet.
pub fn Site.rollback_of(self, release: Str) -> Change {
  claim every address: Address { result.has(address) or @is_free_of(release, address) }

  addresses = @records.keys().sorted().filter(address => {
    record = @records[address]
    record.changed_by == release or record.editions.any(edition => edition.release == release)
  })

  Map.of(addresses, address => (address, @rewritten(address, release, none)))
}

pub fn Site.apply(edit self, change: Change) {
  claim @version == old @version + 1
  claim every address: Address {
    @records.get(address) == (change.get(address) else (old @records).get(address))
  }

  for address, record in change { @records[address] = record }
  @version += 1
}
