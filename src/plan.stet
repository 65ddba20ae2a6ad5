// Splits a change into the smallest groups that can each take effect alone, and orders them.
import graph
import ./site { Address, Change, Content, Site }

pub data Group {
  addresses: List<Address>,
  needs: List<Size> = [],  // the positions of earlier groups, which have to be confirmed first
  is_last: Bool = false,   // it also waits for every group that isn't last
}

// Redirects go last, apart from any that a page can't go live without.
pub fn with_redirects_last(site: Site, change: Change) -> List<Group> {
  needs = dependencies(site, change)
  pages = change.keys().filter(address => change[address].content() is not some(:redirect(_)))
  early = graph.reachable(pages, address => needs[address])
  grouped(needs, address => not early.has(address))
}

// An address that the rollback leaves as it is gets a group of its own, and holds no other back.
pub fn for_rollback(site: Site, take change: Change) -> List<Group> {
  unchanged = change.keys().filter(address => change[address].editions == site.editions(address))
  for address in unchanged { _ = change.swap_remove(address) }

  grouped(dependencies(site, change), _ => false)
    + unchanged.sorted().map(address => Group { addresses: [address] })
}

// For each changed address, the others that have to change before it or with it.
fn dependencies(site: Site, change: Change) -> Map<Address, List<Address>> {
  var needs = Map.of(change.keys(), address => (address, List<Address>()))
  for address, record in change {
    if record.content() is some(new) {
      needs[address].append(new.targets().filter(target => must_wait_for(site, change, target)))
      needs[address].append(new.partners().filter(partner => change.has(partner)))
    }

    // The page that's live now has to go no later than anything that it relies on.
    live = site.content(address) else continue
    for target in live.targets() {
      if change.get(target) is some(new) and new.content() is none { needs[target].push(address) }
    }

    for partner in live.partners() {
      if change.get(partner) is some(new) and new.content()?.revision() != live.revision() {
        needs[partner].push(address)
      }
    }
  }

  needs
}

// A link waits for its target's new page. An address that's being retired is safe to link to both
// before and after, and waiting for it would bring its redirect forward.
fn must_wait_for(site: Site, change: Change, target: Address) -> Bool {
  record = change.get(target) else return false
  record.content() is not some(:redirect(_)) or site.content(target) is none
}

// No address that isn't last may need one that is.
fn grouped(needs: Map<Address, List<Address>>, is_last: fn(Address) -> Bool) -> List<Group> {
  var edges = List<(Address, Address)>()
  for address, needed in needs { edges.append(needed.map(other => (address, other))) }

  var circles = graph.strongly_connected_components(needs.keys(), edges)
  circles.sort_by(circle => is_last(circle[0]))

  var groups = List<Group>(), position = Map<Address, Size>()
  for at, circle in circles {
    for address in circle { position[address] = at }

    var earlier = circle.flat_map(address => needs[address].map(other => position[other]))
    earlier.retain(other => other != at)
    earlier.sort()
    earlier.dedup()
    groups.push(Group { addresses: circle.sorted(), needs: earlier, is_last: is_last(circle[0]) })
  }

  groups
}
