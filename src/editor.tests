// Invents one release after another for a small site, in which pages are added, revised,
// translated, moved and retired. Like a real editor, it sometimes writes one that can't be
// published.
import random
import ./releases { Draft, Pdf, written_release }

const languages: List<Text> = ["en", "cy", "gd"]

// An original and its required translations, in the order of `languages`.
data Topic { revision: Int = 0, addresses: List<Text> = [] }

pub type Editor {
  rng: random.Rng,
  topics: List<Topic> = List.filled(3, Topic {}),
  used: Set<Text> = Set(),  // each address that any release has named
}

data Edits { drafts: List<Draft> = [], redirects: List<(Text, Text)> = [] }

pub fn Editor.new(seed: u64) -> Editor { Editor { rng: random.new(seed) } }

// Returns what each of the release's addresses should hold.
pub fn Editor.write_next(edit self, name: Str) -> Map<Text, Text> {
  edits = @next_release()
  written_release(name, edits.drafts, edits.redirects.map(((from, to)) => (from[..], to[..])))
}

fn Editor.next_release(edit self) -> Edits {
  var edits = Edits {}, retired = List<Text>(), listed = Set<Text>()
  for number in 0..@topics.size {
    before = copy @topics[number].addresses
    match @rng.below(7) {
      0 if not @used.is_empty() => continue
      1 if not before.is_empty() => {
        retired.append(before)
        @topics[number].addresses = []
      }
      2 if @rng.choice(before) is some(address) =>  // It's corrected in just one language.
        edits.drafts.push(Draft { address, revision: @topics[number].revision })
      else => {
        edits.drafts.push(@rewrite(number))
        for at, address in before {
          now = @topics[number].addresses[at]
          if now != address { edits.redirects.push((address, now)) }
        }
      }
    }

    listed.extend(before + @topics[number].addresses)
  }

  // Sometimes there's a redirect from a new address, or an old one is pointed somewhere else.
  for address in @used.keys() + ["/short{@used.size}"] {
    is_free = not listed.has(address) and not @topics.any(topic => topic.addresses.has(address))
    if is_free and @rng.below(3) == 0 { retired.push(address) }
  }

  @used.add_all(listed)
  for address in retired {
    edits.redirects.push((address, @any_address()))
    @used.add(address)
  }

  for edit draft in edits.drafts {
    draft.links = @some_links()
    for edit pdf in draft.pdfs { pdf.links = @some_links() }
  }

  edits
}

// Each language has two addresses, so a page can move back to one that's become a redirect.
fn Editor.rewrite(edit self, number: Size) -> Draft {
  edit topic = @topics[number]
  if topic.revision == 0 or @rng.below(2) == 0 { topic.revision += 1 }
  for edit address in topic.addresses {
    if @rng.below(3) == 0 { address = other_address(address) }
  }

  count = 1 + @rng.below(languages.size)
  for at in topic.addresses.size..count { topic.addresses.push("/{number}-{languages[at]}") }

  pdfs = List.filled_by(topic.addresses.size - 1, at => {
    Pdf { language: languages[at + 1], address: topic.addresses[at + 1] }
  })

  Draft { address: topic.addresses[0], revision: topic.revision, pdfs }
}

fn other_address(address: Str) -> Text {
  if address.strip_suffix("-moved") is some(first) { first } else { "{address}-moved" }
}

fn Editor.any_address(edit self) -> Text {
  addresses = @used.keys()
  addresses[@rng.below(addresses.size)]
}

fn Editor.some_links(edit self) -> List<Text> { List.filled_by(@rng.below(2), _ => @any_address()) }
