// release.json, in which an editor lists a release's pages, translations and retired addresses.
import graph
import json { Json }
import ./links

type Name = Text where not it.is_blank(), "can't be blank"
type Revision = Int where it >= 1
type Address = Text where is_address(it), "must be a plain path, such as /grant/apply"

pub data Manifest is Json {
  name: Name,
  hosts: links.Hosts,
  required_languages: List<Text> = [],
  pages: List<Original> = [],
  redirects: List<Retirement> = [],
}

pub data Original {
  address: Address,
  file: Text,
  revision: Revision,
  links: List<Address> = [],        // any that can't be read from the file, such as a PDF's
  required_languages: List<Text>?,  // in place of the release's, such as none for a style sheet
  translations: Map<Text, Translation> = Map(),
}

pub data Translation { address: Address, file: Text, revision: Revision, links: List<Address> = [] }
pub data Retirement { from: Address, to: Address }

pub data RepeatedAddress { address: Text }

pub RepeatedAddress is Shown {
  fn text(self) -> Text { "{@address} is listed twice" }
}

pub fn parse(source: [u8]) -> Manifest {
  manifest = json.decode_strict<Manifest>(source)

  var seen = Set<Text>()
  for address in manifest.addresses() {
    if not seen.add(address) { fail RepeatedAddress { address } }
  }

  manifest
}

// Returns an address from which the manifest's own redirects lead back to it. `parse` lets those
// through, since a release that's partly live has to be rolled back even if it has one.
pub fn Manifest.redirect_in_circle(self) -> Text? {
  steps = @redirects.map(retirement => (copy retirement.from, copy retirement.to))
  retired = steps.map(step => copy step.0)
  :cycle(circle) = graph.dependency_order(retired, steps) else return none
  circle[0]
}

fn Manifest.addresses(self) -> List<Text> {
  var addresses = List<Text>()
  for page in @pages {
    addresses.push(page.address)
    for _, translation in page.translations { addresses.push(translation.address) }
  }

  for retirement in @redirects { addresses.push(retirement.from) }
  addresses
}

// Each address has one spelling, so that links can be compared with it. The delivery servers keep
// /_drafts/ for themselves.
fn is_address(text: Str) -> Bool {
  text.starts_with("/")
    and not text.starts_with("/_drafts/")
    and not text.contains("//")
    and not text.split('/').any(segment => segment.cut(';').0 is "." | "..")
    and not text.bytes.any(byte => byte < ' ' or byte is '?' | '#' | '%' | '\\' | 127)
}
