// Finds all that's wrong with a run, as if it were made in one change. The rules stop at the first
// objection to a group, and only see the groups that get as far as being sent.
import ./outcome { Failure }
import ./plan { Group }
import ./release { Release }
import ./rules { Objection }
import ./site { Address, Change, Content, Site }

// The list may have repeats.
pub fn of(site: Site, release: Release, groups: [Group]) -> List<Failure> {
  addresses = groups.flat_map(group => group.addresses)
  circular = groups.flat_map(group => group.circular)
  change = whole_change(site, release, addresses)

  var objections = addresses.filter_map(address => {
    rules.overwrites_newer(site, release.name, address, release.content_for(site, address))
  })

  objections.append(circular.map(from => Objection.endless_redirect(from)))
  objections.append(broken_links(site, change))
  objections.append(dead_ends(site, change, Set.of(circular)))
  objections.append(unmatched_pairs(site, change, release))

  var found = objections.map(objection => Failure.objection(objection))
  for address, defects in release.defects {
    found.append(defects.map(defect => Failure.defect(address, defect)))
  }

  found
}

// It leaves out what a rollback leaves as it is, so a page there counts as any other live one.
fn whole_change(site: Site, release: Release, addresses: [Address]) -> Change {
  var change = Change()
  for address in addresses {
    var content = release.content_for(site, address)
    if edit content is some(:page(page)) and release.other_links.get(address) is some(links) {
      page.links.extend(links)
    }

    record = site.rewritten(address, release.name, content)
    if content is not none or record.editions != site.editions(address) { change[address] = record }
  }

  change
}

// Links and redirects straight to an empty address, which the change either makes or empties.
fn broken_links(site: Site, change: Change) -> List<Objection> {
  var found = List<Objection>()
  for source, record in change {
    content = record.content() else continue
    for target in content.targets() {
      if site.content_after(change, target) is none { found.push(:missing_target(source, target)) }
    }
  }

  for source, record in site.records {
    if change.has(source) { continue }
    content = record.content() else continue
    for target in content.targets() {
      if change.get(target) is some(new) and new.content() is none {
        found.push(:still_linked(target, source))
      }
    }
  }

  found
}

// The change's links and redirects that get to no page by way of other redirects. As in the rules,
// each is named by the first redirect on its way.
fn dead_ends(site: Site, change: Change, circular: Set<Address>) -> List<Objection> {
  var starts = Set<Address>()
  for address, record in change {
    match record.content() {
      some(:page(page)) => starts.extend(page.links)
      some(:redirect(_)) => { starts.add(address) }
      none => {}
    }
  }

  starts.filter_map(start => dead_end(site, change, circular, start))
}

// Returns none for a way that leads to one of `circular`, since that one will be held back.
fn dead_end(site: Site, change: Change, circular: Set<Address>, start: Address) -> Objection? {
  var at = copy start, visited = Set<Address>()
  while site.content_after(change, at) is some(:redirect(redirect)) {
    if circular.has(at) { return none }
    if not visited.add(at) { return :endless_redirect(start) }

    at = redirect.to
    if site.content_after(change, at) is none { return :missing_target(start, at) }
  }

  none
}

// A pair that's all in the release is an original and its translation, whose defect says as much.
fn unmatched_pairs(site: Site, change: Change, release: Release) -> List<Objection> {
  var found = List<Objection>()
  for address in change.keys() + site.records.keys().filter(other => not change.has(other)) {
    some(:page(page)) = site.content_after(change, address) else continue
    for partner in page.partners {
      is_touched = change.has(address) or change.has(partner)
      is_defect = release.contents.has(address) and release.contents.has(partner)
      if is_touched
          and not is_defect
          and site.content_after(change, partner)?.revision() != page.revision {
        found.push(
          if address < partner {
            :revisions_differ(address, partner)
          } else {
            :revisions_differ(partner, address)
          }
        )
      }
    }
  }

  found
}
