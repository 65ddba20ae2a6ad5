// The rollback command.
import ../board
import ../knowledge { Knowledge }
import ../origin { Origin }
import ../outage { Outages }
import ../outcome { Outcome }
import ../plan { Group }
import ../release { Release }
import ../report { CannotBegin, Report }
import ../rollout { Rollout }
import ../rules
import ../site { Address, Site }
import ./connection { connect, index_at }
import ./options { Target }
import ./strict { refusal }

pub fn run(name: Str, hosts: [Text], target: Target) -> Report {
  // There's a report only if the origin knows the release.
  claim if succeeds {
    any make_opening_change(_, _) returned opening { opening.index.has_record_of(name) }
  }

  // Nothing is undone until the origin has shut out any change that was on its way.
  claim before Rollout.run(_, _, _) {
    any make_opening_change(_, _) returned opening { opening.failure is none }
  }

  // It's complete only if the run's latest index has nothing from the release, at any address.
  claim if succeeds and result.is_complete {
    any board.State.rechecked(_, _, _, _) returned latest {
      every address: Address { latest.site.is_free_of(name, address) }
    }
  }

  // A strict run starts only once that very work has been rehearsed, with no problem.
  claim before Rollout.run(work, start, _) {
    not target.strict or refusal(work, start) returned none
  }

  // Until then, it only reads the index and makes its empty change.
  claim never uses Http except [make_opening_change, Rollout.run]

  (service, watcher, ledger) = connect(target, hosts)
  with Outages = ledger {
    opening = make_opening_change(service, name)
    index = opening.index
    groups = rollback_groups(index, name)
    if opening.failure is some(reason) {
      outcomes = groups.map(_ => Outcome.held(:change_not_made(reason)))
      return Report { ..report.of_rollout(:rollback, groups, outcomes), is_complete: false }
    }

    // The index forgets an earlier rollback of an address once another release changes it. So a
    // server that lacks any record may still have one of this release's pages there.
    min_version = index.records.map((_, record) => record.since).max() else panic("it has a record")
    work = Rollout {
      origin: service,
      watch: watcher,
      release: Release.rollback(name),
      groups,
      min_version,
    }

    if target.strict and refusal(work, index) is some(refused) { return refused }

    rollback_report(name, work.groups, work.run(index, target.jobs))
  }
}

// The index after the opening change. `failure` is set if the origin has stopped taking changes, so
// that none of the rollback can be made.
data Opening { index: Site, failure: Text? = none }

// A publish that was killed may have a change still on its way. An empty change moves the site to
// its next version, which makes the origin refuse that one, so it can't put a page up after the
// rollback has finished.
fn make_opening_change(service: Origin, name: Str) -> Opening {
  claim before Origin.commit(_, sent) { sent.change.is_empty() }

  before = index_at(service)
  empty = rules.approve(Knowledge(before, 0), Map()) catch _ { panic("it changes nothing") }
  answer = service.commit(empty)
  index = index_at(service)
  if index.version > before.version { return Opening { index } }

  why = match answer {
    :refused(e) | :in_doubt(e) => e
    :accepted | :overtaken => origin.Error { message: "its version didn't change" }
  }

  if not why.is_unanswered or index.rollback_of(name).is_empty() {
    fail CannotBegin { message: "the origin isn't taking changes: {why.message}" }
  }

  Opening { index, failure: why.message }
}

pub fn rollback_groups(index: Site, name: Str) -> List<Group> {
  if index.rollback_of(name).is_empty() {
    fail CannotBegin {
      message: "the origin has no record of release {name}, so nothing was rolled back",
    }
  }

  plan.for_rollback(index, name)
}

// A publish that's still running may have put up more of the release since the groups were planned.
fn rollback_report(name: Str, groups: [Group], run_result: board.RunResult) -> Report {
  claim if result.is_complete {
    every outcome in run_result.outcomes { outcome is :done }
  }

  claim if result.is_complete {
    every address: Address {
      run_result.site.is_free_of(name, address)
        or any group in groups { group.addresses.has(address) }
    }
  }

  planned = Set.of(groups.flat_map(group => group.addresses))
  missed = run_result.site.rollback_of(name).keys().filter(address => not planned.has(address))
  report.of_rollout(
    :rollback,
    groups + missed.map(address => Group { addresses: [address] }),
    run_result.outcomes + missed.map(_ => Outcome.held(:changed_meanwhile)),
  )
}
