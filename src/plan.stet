// Splits a change into the smallest groups that can each take effect alone, and orders them.
import graph
import ./site { Address, Change, Content, Site }

pub data Group {
  addresses: List<Address>,
  needs: List<Size> = [],  // the positions of earlier groups, which have to be confirmed first
  is_last: Bool = false,  // it also waits for every group that isn't last
  circular: List<Address> = [],  // its redirects that would close a circle, which hold it back
}

// Whether it goes last and takes a live page away. If so, it waits for all the release's pages,
// even those that the run leaves out.
pub fn Group.retires_a_page(self, site: Site) -> Bool {
  @is_last and @addresses.any(address => site.content(address) is some(:page(_)))
}

// Redirects go last, apart from any that a page can't go live without. `defective` are the
// addresses that have a defect.
pub fn with_redirects_last(site: Site, change: Change, defective: [Address] = []) -> List<Group> {
  var needs = dependencies(site, change)

  // What's live already has no part in the rest of its circle, which could hold it back.
  live = already_live(site, change).difference(Set.of(defective))
  for circle in circles_in(needs) {
    apart = circle.filter(address => live.has(address))
    if apart.size == circle.size { continue }
    for address in apart { needs[address].retain(other => live.has(other)) }
  }

  pages = change.keys().filter(address => change[address].content() is not some(:redirect(_)))
  early = graph.reachable(pages, address => needs[address])
  grouped(needs, closing_circles(site, change), address => not early.has(address))
}

// The addresses that the change leaves as they are, apart from any that has a broken link.
fn already_live(site: Site, change: Change) -> Set<Address> {
  Set.of(change.keys().filter(address => {
    content = site.content(address) else return false
    site.already_has(address, change[address])
      and content.targets().all(target => site.content_after(change, target) is not none)
  }))
}

// An address that the rollback leaves as it is gets a group of its own. If that's because a later
// release has replaced it, it holds back what its own edition relies on. Otherwise the later
// release couldn't be rolled back either, since that brings the edition out again.
pub fn for_rollback(site: Site, release: Str) -> List<Group> {
  var change = site.rollback_of(release)
  unchanged = change.keys().filter(address => site.already_has(address, change[address]))
  for address in unchanged { _ = change.swap_remove(address) }

  // The rest is planned for a site on which these stay, so no restored page waits for them.
  kept = kept_for_restoring(site, release, change)
  var undone = copy change
  undone.retain((address, _) => not kept.has(address))

  var needs = dependencies(site, undone)
  for address, reasons in kept { needs[address] = reasons }
  for address in unchanged.sorted() {
    needs[address] = []
    editions = site.editions(address)
    replaced = editions.first_where(edition => edition.release == release) else continue
    for support in withdrawn_from(replaced.content, change) { needs[support].push(address) }
  }

  grouped(needs, closing_circles(site, undone), _ => false)
}

// The addresses that a rollback has to leave, each with those that it's left for. Undoing it
// would strand a page that's due to be restored, or else another that's left relies on it.
fn kept_for_restoring(site: Site, release: Str, change: Change) -> Map<Address, List<Address>> {
  var kept = Map<Address, List<Address>>()
  for address in site.records.keys().sorted() {
    editions = site.records[address].editions
    own = editions.find_where(edition => edition.release == release) else continue
    due = editions.get(own - 1)?.content else continue
    for support in needed_to_restore(site, change, due) {
      kept.get_or_insert(support, []).push(address)
    }
  }

  for address in graph.reachable(kept.keys(), start => kept_with(site, change, start)) {
    for other in kept_with(site, change, address) { kept.get_or_insert(other, []).push(address) }
  }

  kept
}

// The addresses that `due` leads to and that the change empties, and the partners that it leaves
// with no edition at the right revision, which another rollback could have uncovered.
fn needed_to_restore(site: Site, change: Change, due: Content) -> List<Address> {
  reached = graph.reachable(due.targets(), from => next_hop(site, change, from)).keys()
  reached.filter(target => change.get(target) is some(new) and new.content() is none)
    + due.partners().filter(partner => {
      change.get(partner) is some(new)
        and new.editions.all(edition => edition.content.revision() != due.revision())
    })
}

// What the change can't alter while `address` stays as it is: all that its live page relies on, and
// any page that would come back tied to it at another revision.
fn kept_with(site: Site, change: Change, address: Address) -> List<Address> {
  live = site.content(address) else return []
  partners = change[address].content()?.partners() else []
  withdrawn_from(live, change) + partners.filter(partner => {
    change.get(partner)?.content() is some(:page(page))
      and page.partners.has(address)
      and page.revision != live.revision()
  })
}

// For each changed address, the others that have to change before it or with it.
fn dependencies(site: Site, change: Change) -> Map<Address, List<Address>> {
  var needs = Map.of(change.keys(), address => (address, List<Address>()))
  for address, record in change {
    if record.content() is some(new) {
      needs[address].append(new.targets().filter(target => must_wait_for(site, change, target)))
      needs[address].append(
        new.targets().filter_map(target => new_page_behind(site, change, target))
      )
      needs[address].append(new.partners().filter(partner => change.has(partner)))
      if new is :redirect(redirect) {
        if next_to_be_rerouted(site, change, redirect.to) is some(next) {
          needs[address].push(next)
        }

        if next_to_lead_back(site, change, redirect.to) is some(next) { needs[address].push(next) }
      }

      needs[address].append(
        new.targets().filter_map(target => next_to_be_mended(site, change, target))
      )
    }

    // The page that's live now has to go no later than anything that it relies on.
    live = site.content(address) else continue
    for support in withdrawn_from(live, change) { needs[support].push(address) }
  }

  needs
}

// The addresses that `content` relies on, and that the change empties or gives another revision.
fn withdrawn_from(content: Content, change: Change) -> List<Address> {
  content.targets().filter(target => change.get(target) is some(new) and new.content() is none)
    + content.partners().filter(partner => {
      change.get(partner) is some(new) and new.content()?.revision() != content.revision()
    })
}

// A link waits for its target's new page. An address that's being retired is safe to link to both
// before and after, and waiting for it would bring its redirect forward.
fn must_wait_for(site: Site, change: Change, target: Address) -> Bool {
  record = change.get(target) else return false
  record.content() is not some(:redirect(_)) or site.content(target) is none
}

// The first redirect on the way from `start` that the change replaces. A redirect that leads there
// waits for it, since the old one may lead back.
fn next_to_be_rerouted(site: Site, change: Change, start: Address) -> Address? {
  copy route(site, start)
    .first_where(at => change.has(at) and site.content(at) is some(:redirect(_)))
}

// That one may be made already, and then it's done at once. So a redirect also waits for the first
// on its way that readers will see change, if the old way goes on to another new redirect.
fn next_to_lead_back(site: Site, change: Change, start: Address) -> Address? {
  altered = route(site, start).filter(at => is_altered(site, change, at))
  first = try altered.first()
  if altered[1..].any(at => change[at].content() is some(:redirect(_))) { first } else { none }
}

// A link to a live redirect that gets to no page waits for the first change on its way. Otherwise
// it would be refused or not, depending on which went first.
fn next_to_be_mended(site: Site, change: Change, target: Address) -> Address? {
  if site.content(target) is not some(:redirect(_)) { return none }

  way = route(site, target)
  if way.any(at => site.content(at) is some(:page(_))) { return none }
  copy way.first_where(at => is_altered(site, change, at))
}

// A link waits for a new page that it reaches through live redirects, as it would for its target.
fn new_page_behind(site: Site, change: Change, target: Address) -> Address? {
  copy route(site, target).first_where(at => change.get(at)?.content() is some(:page(_)))
}

// The addresses that a reader is taken through on the live site, beginning with `start`.
fn route(site: Site, start: Address) -> List<Address> {
  var at = copy start, visited = Set<Address>()
  while visited.add(at) and site.content(at) is some(:redirect(redirect)) { at = redirect.to }
  visited.keys()
}

// The redirects that aren't live yet, and would be on a circle once the whole change was made. The
// rules alone would refuse just the one that happened to go last.
fn closing_circles(site: Site, change: Change) -> Set<Address> {
  new = change.keys().filter(address => {
    change[address].content() is some(:redirect(_)) and is_altered(site, change, address)
  })

  met = graph.reachable(new, address => next_hop(site, change, address)).keys()
  hops = met.flat_map(from => next_hop(site, change, from).map(to => (from, to)))
  circles = graph.strongly_connected_components(met, hops)
    .filter(circle => circle.size > 1 or next_hop(site, change, circle[0]) == circle)
  Set.of(new).intersection(Set.of(circles.flat_map(circle => circle)))
}

// Whether readers get something else at the address once the change is made.
fn is_altered(site: Site, change: Change, address: Address) -> Bool {
  site.content_after(change, address) != site.content(address)
}

fn next_hop(site: Site, change: Change, from: Address) -> List<Address> {
  if site.content_after(change, from) is some(:redirect(redirect)) { [redirect.to] } else { [] }
}

// Each comes after those that it needs. An address that's in no circle is one by itself.
fn circles_in(needs: Map<Address, List<Address>>) -> List<List<Address>> {
  var edges = List<(Address, Address)>()
  for address, needed in needs { edges.append(needed.map(other => (address, other))) }
  graph.strongly_connected_components(needs.keys(), edges)
}

// No address that isn't last may need one that is.
fn grouped(
  needs: Map<Address, List<Address>>,
  circular: Set<Address>,
  is_last: fn(Address) -> Bool,
) -> List<Group> {
  var circles = circles_in(needs)
  circles.sort_by(circle => is_last(circle[0]))

  var groups = List<Group>(), position = Map<Address, Size>()
  for at, circle in circles {
    for address in circle { position[address] = at }

    var earlier = circle.flat_map(address => needs[address].map(other => position[other]))
    earlier.retain(other => other != at)
    earlier.sort()
    earlier.dedup()
    groups.push(Group {
      addresses: circle.sorted(),
      needs: earlier,
      is_last: is_last(circle[0]),
      circular: circle.filter(address => circular.has(address)).sorted(),
    })
  }

  groups
}
