// Splits a change into the smallest groups that can each take effect alone, and orders them.
import graph
import ./dependencies { lost_supports }
import ./site { Address, Change, Content, Site }

pub data Group {
  addresses: List<Address>,
  needs: List<Size> = [],  // the positions of earlier groups, which have to be confirmed first
  is_last: Bool = false,  // it also waits for every group that isn't last
  circular: List<Address> = [],  // its redirects that would close a circle, which hold it back
}

// Whether it goes last and takes a live page away. If so, it waits for all the release's pages,
// even those that the run leaves out.
pub fn Group.retires_a_page(self, site: Site) -> Bool {
  @is_last and @addresses.any(address => site.content(address) is some(:page(_)))
}

// ## Publishing

// A page that's already live is taken out of a group that has more to send. Redirects go last,
// apart from any that a page can't go live without. `defective` are the addresses that have a
// defect.
pub fn for_publish(site: Site, change: Change, defective: [Address] = []) -> List<Group> {
  var needs = dependencies.of(site, change)
  take_out_of_circles(edit needs, already_live(site, change).difference(Set.of(defective)))

  pages = change.keys().filter(address => change[address].content() is not some(:redirect(_)))
  early = graph.reachable(pages, address => needs[address])
  grouped(needs, closing_circles(site, change), address => not early.has(address))
}

// What's live already has no part in the rest of its circle, which could hold it back. A circle
// that's all live stays one.
fn take_out_of_circles(edit needs: Map<Address, List<Address>>, live: Set<Address>) {
  for circle in circles_in(needs) {
    apart = circle.filter(address => live.has(address))
    if apart.size == circle.size { continue }
    for address in apart { needs[address].retain(other => live.has(other)) }
  }
}

// The addresses that the change leaves as they are, apart from any that has a broken link.
fn already_live(site: Site, change: Change) -> Set<Address> {
  Set.of(change.keys().filter(address => {
    content = site.content(address) else return false
    site.already_has(address, change[address])
      and content.targets().all(target => site.content_after(change, target) is not none)
  }))
}

// ## Rolling back

// Each of the release's addresses is one of these:
// - Out of reach. The release's edition isn't the live one, because it's been undone already or a
//   later release covers it. There's nothing to change, so it gets a group of its own.
// - Spared. It could be undone, but a page that's due to be restored needs it as it is.
// - Undone, unless the rules or a covered edition hold it back.
pub fn for_rollback(site: Site, release: Str) -> List<Group> {
  var in_reach = site.rollback_of(release)
  out_of_reach = in_reach.keys().filter(address => site.already_has(address, in_reach[address]))
  for address in out_of_reach { _ = in_reach.swap_remove(address) }

  // The rest is planned for a site on which the spared ones stay, so no restored page waits for
  // them.
  spared = spared_addresses(site, release, in_reach)
  undone = in_reach.filter((address, _) => not spared.has(address))

  var needs = dependencies.of(site, undone)
  for address, dependents in spared { needs[address] = dependents }

  // A covered edition holds back what it relies on. Otherwise the later release couldn't be rolled
  // back either, since that brings the edition out again.
  for address in out_of_reach.sorted() {
    needs[address] = []
    editions = site.editions(address)
    covered = editions.first_where(edition => edition.release == release) else continue
    for support in lost_supports(covered.content, in_reach) { needs[support].push(address) }
  }

  grouped(needs, closing_circles(site, undone), _ => false)
}

// The addresses that have to be spared, each with those that it's spared for. First come those that
// a restored page needs, and then all that those need in turn.
fn spared_addresses(site: Site, release: Str, change: Change) -> Map<Address, List<Address>> {
  var spared = Map<Address, List<Address>>()
  for address in site.records.keys().sorted() {
    editions = site.records[address].editions
    own = editions.find_where(edition => edition.release == release) else continue
    due = editions.get(own - 1)?.content else continue
    for support in needed_by_restored(site, change, due) {
      spared.get_or_insert(support, []).push(address)
    }
  }

  for address in graph.reachable(spared.keys(), start => needed_by_spared(site, change, start)) {
    for support in needed_by_spared(site, change, address) {
      spared.get_or_insert(support, []).push(address)
    }
  }

  spared
}

// What an older edition needs in order to come back: the addresses that it leads to and that the
// change empties, and the partners that the change leaves with no edition at the right revision,
// which another rollback could have uncovered.
fn needed_by_restored(site: Site, change: Change, due: Content) -> List<Address> {
  reached = graph.reachable(due.targets(), from => next_hop(site, change, from)).keys()
  reached.filter(target => change.get(target) is some(new) and new.content() is none)
    + due.partners().filter(partner => {
      change.get(partner) is some(new)
        and new.editions.all(edition => edition.content.revision() != due.revision())
    })
}

// What the live edition at `address` needs in order to stay: all that it relies on, and any page
// that would come back tied to it at another revision.
fn needed_by_spared(site: Site, change: Change, address: Address) -> List<Address> {
  live = site.content(address) else return []
  partners = change[address].content()?.partners() else []
  lost_supports(live, change) + partners.filter(partner => {
    change.get(partner)?.content() is some(:page(page))
      and page.partners.has(address)
      and page.revision != live.revision()
  })
}

// ## Circles and groups

// The redirects that aren't live yet, and would be on a circle once the whole change was made. The
// rules alone would refuse just the one that happened to go last.
fn closing_circles(site: Site, change: Change) -> Set<Address> {
  new = change.keys().filter(address => {
    content = change[address].content()
    content is some(:redirect(_)) and content != site.content(address)
  })

  met = graph.reachable(new, address => next_hop(site, change, address)).keys()
  hops = met.flat_map(from => next_hop(site, change, from).map(to => (from, to)))
  circles = graph.strongly_connected_components(met, hops)
    .filter(circle => circle.size > 1 or next_hop(site, change, circle[0]) == circle)
  Set.of(new).intersection(Set.of(circles.flat_map(circle => circle)))
}

fn next_hop(site: Site, change: Change, from: Address) -> List<Address> {
  if site.content_after(change, from) is some(:redirect(redirect)) { [redirect.to] } else { [] }
}

// Each comes after those that it needs. An address that's in no circle is one by itself.
fn circles_in(needs: Map<Address, List<Address>>) -> List<List<Address>> {
  var edges = List<(Address, Address)>()
  for address, needed in needs { edges.append(needed.map(other => (address, other))) }
  graph.strongly_connected_components(needs.keys(), edges)
}

// No address that isn't last may need one that is.
fn grouped(
  needs: Map<Address, List<Address>>,
  circular: Set<Address>,
  is_last: fn(Address) -> Bool,
) -> List<Group> {
  var circles = circles_in(needs)
  circles.sort_by(circle => is_last(circle[0]))

  var groups = List<Group>(), position = Map<Address, Size>()
  for at, circle in circles {
    for address in circle { position[address] = at }

    var earlier = circle.flat_map(address => needs[address].map(other => position[other]))
    earlier.retain(other => other != at)
    earlier.sort()
    earlier.dedup()
    groups.push(Group {
      addresses: circle.sorted(),
      needs: earlier,
      is_last: is_last(circle[0]),
      circular: circle.filter(address => circular.has(address)).sorted(),
    })
  }

  groups
}
