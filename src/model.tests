// A plain model of the site, written from SPEC.md and NOTES.md with none of the tool's code. It
// knows nothing of groups or their order, but only where a command should end.
import ./stand_ins { links_in, partners_in, revision_in }

// What some addresses hold, in the form of the stand-ins' `text_at`.
pub type Texts = Map<Text, Text>

// `kept` are the partners that a page took over from the one that it replaced.
data Layer { release: Text, text: Text, kept: List<Text> }

pub type Model { layers: Map<Text, List<Layer>> = Map() }  // Readers get each address's last.

pub fn Model.new() -> Model { Model {} }

pub fn Model.texts(self) -> Texts {
  Map.of_pairs(
    @layers.filter_map((address, layers) => (copy address, copy (try layers.last()).text))
  )
}

// The same, with each page's text naming the partners that it kept too.
pub fn Model.tied_texts(self) -> Texts {
  Map.of_pairs(
    @layers.filter_map((address, layers) => (copy address, (try layers.last()).tied_text()))
  )
}

fn Layer.tied_text(self) -> Text { @text + @kept.map(other => " partner=\"{other}\"").join("") }

// What the release has put on the site, whether or not a later one has replaced it.
pub fn Model.texts_from(self, release: Str) -> Texts {
  Map.of_pairs(@layers.filter_map((address, layers) => {
    (copy address, copy (try layers.first_where(layer => layer.release == release)).text)
  }))
}

// Sets the release's text at an address, or if it wants none, rolls it back. Returns false, and
// changes nothing, if that would undo a newer release's work.
pub fn Model.put(edit self, release: Str, address: Str, wanted: Texts) -> Bool {
  text = wanted.get(address)
  edit layers = @layers.get_or_insert(address, [])
  if layers.last() is some(live) and live.release != release {
    if layers.any(layer => layer.release == release) { return false }
  }

  covered = layers.last_where(layer => layer.release != release)?.text else ""
  if (revision_in(text else ""), revision_in(covered)) is (some(new), some(had)) and new < had {
    return false
  }

  kept = partners_in(layers.last()?.tied_text() else "")
    .filter(partner => is_page(text else "") and not wanted.has(partner))
  layers.retain(layer => layer.release != release)
  if text is some(new) { layers.push(Layer { release, text: new, kept }) }
  true
}

// Whether all of a command can be done. A rollback has no `wanted` texts, and a publish has the
// whole release's, even if it names just some `addresses`.
pub fn Model.allows(self, release: Str, addresses: [Text], wanted: Texts) -> Bool {
  var after = copy self
  for address in addresses {
    if not after.put(release, address, wanted) { return false }
  }

  is_sound(after.tied_texts()) and @awaited(release, addresses, wanted).is_empty()
}

// The new pages that aren't named or live, if the command retires a page that could wait for them.
pub fn Model.awaited(self, release: Str, addresses: [Text], wanted: Texts) -> List<Text> {
  (site, named) = (@tied_texts(), wanted.filter((address, _) => addresses.has(address)))
  retires_a_page = named.any((address, text) => {
    not is_page(text)
      and is_page(site.get(address) else "")
      and not cannot_stay(address, site, named)
  })

  wanted.keys().filter(address => {
    var after = copy self
    is_live = after.put(release, address, wanted) and after == self
    retires_a_page and is_page(wanted[address]) and not named.has(address) and not is_live
  })
}

// A rehearsal's line for an address that isn't held back.
pub fn Model.effect(self, release: Str, address: Str, wanted: Texts) -> Text {
  var after = copy self
  expect after.put(release, address, wanted)

  (had, has) = (@layers.get(address) else [], after.layers[address][..])
  if had == has { return "keep {address}" }
  match (wanted.get(address), had.last(), has.last()) {
    (none, _, none) => "remove {address}"
    (none, _, some(back)) => "restore {address} ({back.release})"
    (some(_), none, _) => "add {address}"
    (some(text), some(live), _) =>
      "{if is_page(text) { "replace" } else { "retire" }} {address} ({live.release})"
  }
}

// What a rehearsal should list, on a sound site and for a release that has no defect.
pub fn Model.problems(self, release: Str, addresses: [Text], wanted: Texts) -> List<Text> {
  var found = Set<Text>(), after = copy self, own = Set<Text>()
  for address in addresses {
    if not after.put(release, address, wanted) {
      layers = @layers[address]
      live = layers[layers.size - 1]
      if live.release != release and layers.any(layer => layer.release == release) {
        found.add("the later release {live.release} has replaced {address}")
      } else {
        covered = layers.last_where(layer => layer.release != release)?.text else ""
        (had, new) = (covered.cut(' ').0, wanted[address].cut(' ').0)
        found.add("{address} would go back from revision {had} to {new}")
      }

      // A publish is still judged as if it had gone up there.
      text = wanted.get(address) else continue
      kept = partners_in(live.tied_text()).filter(other => is_page(text) and not wanted.has(other))
      after.layers[address].push(Layer { release, text, kept })
    }

    own.add(address)
  }

  (before, site) = (@texts(), after.tied_texts())
  for address, text in site {
    for link in links_in(text).filter(link => not site.has(link) and before.has(link)) {
      found.add("{address} is live and still links to {link}")
    }

    for partner in partners_in(text) {
      if revision_in(site.get(partner) else "") == revision_in(text) { continue }
      found.add("{[copy address, partner].sorted().join(" and ")} wouldn't have the same revision")
    }

    if not own.has(address) { continue }
    for link in links_in(text) {
      gap = gap_on_way(link, site) else continue
      if before.has(gap) { continue }  // It's kept, for the link that's listed above.

      source = if is_page(text) and gap != link { link } else { address }
      found.add("{source} leads to {gap}, which isn't on the site")
    }
  }

  for address in in_circles(site).filter(address => before.get(address) != site[address]) {
    found.add("the redirect from {address} would go round in a circle")
  }

  for page in @awaited(release, addresses, wanted) {
    found.add("{page} has to be live before any page is retired, and --only doesn't name it")
  }

  found.keys().sorted()
}

// The empty address that a reader would come to.
fn gap_on_way(start: Str, site: Texts) -> Text? {
  var at = copy start
  for _ in 0..=site.size {
    text = site.get(at) else return at
    at = try text.strip_prefix("-> ")
  }

  none
}

pub fn is_sound(site: Texts) -> Bool {
  site.all((address, text) => fits(text, site) and ends_at_page(address, site))
}

// Whether the site has all that this page or redirect relies on.
pub fn fits(text: Str, site: Texts) -> Bool {
  links_in(text).all(link => site.has(link))
    and partners_in(text)
      .all(partner => revision_in(site.get(partner) else "") == revision_in(text))
}

fn ends_at_page(start: Str, site: Texts) -> Bool {
  var text = copy site[start]
  for _ in 0..site.size {
    target = text.strip_prefix("-> ") else return true
    text = site.get(target) else return false
  }

  false
}

// The addresses from which these redirects alone lead back to where they began.
pub fn in_circles(texts: Texts) -> List<Text> {
  texts.keys().filter(start => {
    var at = copy start
    for _ in 0..texts.size {
      at = texts.get(at)?.strip_prefix("-> ") else return false
      if at == start { return true }
    }

    false
  })
}

pub fn is_page(text: Str) -> Bool { revision_in(text) is not none }

// Whether a page that's being retired can't be kept for last, because the release gives another
// revision to one of its partners, or to one of theirs that's retired with it.
pub fn cannot_stay(address: Str, site: Texts, wanted: Texts) -> Bool {
  var tied: List<Text> = [copy address], at = 0
  while at < tied.size {
    text = site[tied[at]]
    at += 1
    for partner in partners_in(text) {
      new = wanted.get(partner) else continue
      if not is_page(new) {
        tied.push_unique(partner)
      } else if revision_in(new) != revision_in(text) {
        return true
      }
    }
  }

  false
}
