// Works out which of a change's addresses have to wait for which.
import ./site { Address, Change, Content, Site }

// For each changed address, the others that have to change before it or with it. The order of each
// list decides the order in which groups are reported.
pub fn of(site: Site, change: Change) -> Map<Address, List<Address>> {
  var needs = Map.of(change.keys(), address => (address, List<Address>()))
  for address, record in change {
    if record.content() is some(new) { needs[address].append(awaited_by(site, change, new)) }

    // The page that's live now has to go no later than anything that it relies on.
    live = site.content(address) else continue
    for support in lost_supports(live, change) { needs[support].push(address) }
  }

  needs
}

// The addresses that `content` relies on, and that the change empties or gives another revision.
pub fn lost_supports(content: Content, change: Change) -> List<Address> {
  content.targets().filter(target => change.get(target) is some(new) and new.content() is none)
    + content.partners().filter(partner => {
      change.get(partner) is some(new) and new.content()?.revision() != content.revision()
    })
}

// What a new page or redirect waits for.
fn awaited_by(site: Site, change: Change, new: Content) -> List<Address> {
  targets = new.targets()
  detours = targets.filter_map(target => detour_from(site, change, target))

  // A link waits for its target's new page, even one that it reaches through live redirects.
  var awaited = targets.filter(target => must_wait_for(site, change, target))
  awaited.append(detours.filter_map(detour => detour.first_new_page))
  awaited.append(new.partners().filter(partner => change.has(partner)))

  // A redirect waits for the old ones on its way, since those may lead back to it. The first that
  // the change lists isn't always enough, because one that's live already is done at once.
  if new is :redirect(_) and detours.first() is some(detour) {
    if detour.first_listed_redirect is some(address) { awaited.push(address) }
    if detour.has_new_redirect_beyond and detour.first_altered is some(address) {
      awaited.push(address)
    }
  }

  // A link that gets to no page waits for the first change on its way. Otherwise it would be
  // refused or not, depending on which went first.
  for detour in detours {
    if not detour.ends_at_page and detour.first_altered is some(address) { awaited.push(address) }
  }

  awaited
}

// An address that's being retired is safe to link to both before and after, and waiting for it
// would bring its redirect forward.
fn must_wait_for(site: Site, change: Change, target: Address) -> Bool {
  record = change.get(target) else return false
  record.content() is not some(:redirect(_)) or site.content(target) is none
}

// What a change does to the addresses that live redirects take a reader through.
data Detour {
  first_new_page: Address? = none,         // where the change has a page
  first_listed_redirect: Address? = none,  // a live redirect that the change has a record for
  first_altered: Address? = none,          // where readers will get something else
  has_new_redirect_beyond: Bool = false,   // an address after that one is altered to a redirect
  ends_at_page: Bool = false,              // on the live site
}

// Returns none unless there's a live redirect at `start`.
fn detour_from(site: Site, change: Change, start: Address) -> Detour? {
  if site.content(start) is not some(:redirect(_)) { return none }

  var detour = Detour {}
  for address in route(site, start) {
    live = site.content(address)
    detour.ends_at_page = live is some(:page(_))

    record = change.get(address) else continue
    new = record.content()
    if new is some(:page(_)) { detour.first_new_page = detour.first_new_page else address }
    if live is some(:redirect(_)) {
      detour.first_listed_redirect = detour.first_listed_redirect else address
    }

    if new == live { continue }
    if detour.first_altered is none {
      detour.first_altered = address
    } else if new is some(:redirect(_)) {
      detour.has_new_redirect_beyond = true
    }
  }

  detour
}

// The addresses that a reader is taken through on the live site, beginning with `start`.
fn route(site: Site, start: Address) -> List<Address> {
  var at = copy start, visited = Set<Address>()
  while visited.add(at) and site.content(at) is some(:redirect(redirect)) { at = redirect.to }
  visited.keys()
}
