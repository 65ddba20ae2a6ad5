// Works out what a run would do with healthy servers, from the origin's index alone.
import ./board
import ./outcome { Failure }
import ./plan { Group }
import ./problems
import ./release { Release, RunKind }
import ./site { Address, Site }

// What a run would do at one address.
pub type Effect =
  | hold
  | keep
  | add
  | replace(covered_release: Text)
  | retire(covered_release: Text)
  | remove
  | restore(returning_release: Text)

pub data Rehearsal { run_kind: RunKind, effects: Map<Address, Effect>, problems: List<Failure> }

pub fn of(site: Site, release: Release, groups: [Group]) -> Rehearsal uses nothing {
  is_done = groups_done(site, release, groups)

  var effects = Map<Address, Effect>()
  for at, group in groups {
    for address in group.addresses {
      effects[address] = if is_done[at] { effect_at(site, release, address) } else { :hold }
    }
  }

  Rehearsal { run_kind: release.run_kind, effects, problems: problems.of(site, release, groups) }
}

pub fn Rehearsal.held_count(self) -> Int { @effects.count((_, effect) => effect is :hold) }

// Follows `Rollout.advance`, with the same decisions, for one group at a time. With no servers,
// whatever is in the index counts as confirmed.
fn groups_done(site: Site, release: Release, groups: [Group]) -> List<Bool> {
  var state = board.State(site, 0), is_done = List<Bool>(), is_last_blocked = false
  has_pages_to_come = not release.pages_to_come(site).is_empty()
  for group in groups {
    has_defect = group.addresses.any(address => release.defects.has(address))
    is_blocked = group.needs.any(at => not is_done[at])
      or (group.is_last and is_last_blocked)
      or (has_pages_to_come and group.retires_a_page(site))

    // No other run can undo a page here, so a last group needn't check them all again.
    as_early = Group { ..copy group, is_last: false }
    finishes = not has_defect and match state.decide(release, as_early) {
      :already_made => true
      :approved(approved) if not is_blocked => {
        state.accept(approved)
        true
      }
      :approved(_) | :refused(_) => false
    }

    is_done.push(finishes)
    if not finishes and not group.is_last { is_last_blocked = true }
  }

  is_done
}

fn effect_at(site: Site, release: Release, address: Address) -> Effect {
  record = release.record_for(site, address)
  if site.already_has(address, record) { return :keep }

  new = record.editions.last() else return :remove
  if release.run_kind is :rollback { return :restore(new.release) }

  covered = site.records.get(address)?.editions.last() else return :add
  if new.content is :page(_) { :replace(covered.release) } else { :retire(covered.release) }
}
