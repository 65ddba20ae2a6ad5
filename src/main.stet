// The command line. The exit code is 0 if all is done, 1 if some group isn't, and 2 if the work
// couldn't begin.
import cli
import client
import io
import sockets
import system
import ./board
import ./commands/connection { connect, index_at, index_for }
import ./commands/options { Command, Options, Target, Trial }
import ./commands/release_folder { read_manifest, read_release }
import ./knowledge { Knowledge }
import ./origin { Origin }
import ./outage { Outages }
import ./outcome { Outcome }
import ./plan { Group }
import ./rehearsal
import ./release { Release }
import ./report { CannotBegin, Report }
import ./rollout { Rollout }
import ./rules
import ./site { Address, Site }
import ./watch

// A change is sent only for a group that has come through `advance`, or to begin a rollback.
claim never uses Origin.commit except [Rollout.commit, fenced_index]
claim never uses Rollout.commit except [Rollout.make_change]
claim never uses Rollout.make_change except [Rollout.advance]

// Only a check of a server can add to what's known of it.
claim never uses board.Board.saw_served except [watch.Watch.check_address]

claim never uses board.Board.saw_version except [
  watch.Watch.check_address,
  watch.Watch.check_version,
]

fn show_plan(wanted: Release) -> Report {
  groups = publish_groups(Site.empty(), wanted)
  report.of_plan(wanted, groups)
}

fn publish(take wanted: Release, target: Target) -> Report {
  // It changes no other address.
  claim before Origin.commit(_, sent) {
    every address, _ in sent.change { (old wanted).contents.has(address) }
  }

  // A strict run starts only once that very work has been rehearsed, with no problem.
  claim before Rollout.run(work, start, _) {
    not target.strict or refusal(work, start) returned none
  }

  // Until then, it only reads the index.
  claim never uses Http except [Origin.read_index, Rollout.run]

  (service, watcher, ledger) = connect(target, wanted.hosts)
  with Outages = ledger {
    index = index_at(service)
    groups = publish_groups(index, wanted)
    work = Rollout { origin: service, watch: watcher, release: wanted, groups }
    if target.strict and refusal(work, index) is some(refused) { return refused }

    report.of_rollout(:publish, work.groups, work.run(index, target.jobs).outcomes)
  }
}

fn publish_groups(index: Site, wanted: Release) -> List<Group> {
  claim every group in result {
    every address in group.addresses { wanted.contents.has(address) }
  }

  change = wanted.change_to(index, wanted.contents.keys())
  groups = plan.with_redirects_last(index, change, wanted.defects.keys())

  // A run would roll back any other address.
  if not groups.all(group => group.addresses.all(address => wanted.contents.has(address))) {
    panic("the plan has an address that isn't being published")
  }

  groups
}

fn roll_back(name: Str, hosts: [Text], target: Target) -> Report {
  // There's a report only if the origin knows the release.
  claim if succeeds {
    any fenced_index(_, _) returned start { start.index.has_record_of(name) }
  }

  // Nothing is undone until the origin has shut out any change that was on its way.
  claim before Rollout.run(_, _, _) {
    any fenced_index(_, _) returned start { start.failure is none }
  }

  // It's complete only if the run's latest index has nothing from the release, at any address.
  claim if succeeds and result.is_complete {
    any board.State.rechecked(_, _, _, _) returned latest {
      every address: Address { latest.site.is_free_of(name, address) }
    }
  }

  // A strict run starts only once that very work has been rehearsed, with no problem.
  claim before Rollout.run(work, start, _) {
    not target.strict or refusal(work, start) returned none
  }

  // Until then, it only reads the index and makes its empty change.
  claim never uses Http except [fenced_index, Rollout.run]

  (service, watcher, ledger) = connect(target, hosts)
  with Outages = ledger {
    start = fenced_index(service, name)
    index = start.index
    groups = rollback_groups(index, name)
    if start.failure is some(reason) {
      outcomes = groups.map(_ => Outcome.held(:change_not_made(reason)))
      return Report { ..report.of_rollout(:rollback, groups, outcomes), is_complete: false }
    }

    // The index forgets an earlier rollback of an address once another release changes it. So a
    // server that lacks any record may still have one of this release's pages there.
    min_version = index.records.map((_, record) => record.since).max() else panic("it has a record")
    work = Rollout {
      origin: service,
      watch: watcher,
      release: Release.rollback(name),
      groups,
      min_version,
    }

    if target.strict and refusal(work, index) is some(refused) { return refused }

    rollback_report(name, work.groups, work.run(index, target.jobs))
  }
}

fn rollback_groups(index: Site, name: Str) -> List<Group> {
  if index.rollback_of(name).is_empty() {
    fail CannotBegin {
      message: "the origin has no record of release {name}, so nothing was rolled back",
    }
  }

  plan.for_rollback(index, name)
}

// A publish that's still running may have put up more of the release since the groups were planned.
fn rollback_report(name: Str, groups: [Group], run_result: board.RunResult) -> Report {
  claim if result.is_complete {
    every outcome in run_result.outcomes { outcome is :done }
  }

  claim if result.is_complete {
    every address: Address {
      run_result.site.is_free_of(name, address)
        or any group in groups { group.addresses.has(address) }
    }
  }

  planned = Set.of(groups.flat_map(group => group.addresses))
  missed = run_result.site.rollback_of(name).keys().filter(address => not planned.has(address))
  report.of_rollout(
    :rollback,
    groups + missed.map(address => Group { addresses: [address] }),
    run_result.outcomes + missed.map(_ => Outcome.held(:changed_meanwhile)),
  )
}

// `failure` is set if the origin has stopped taking changes, so that none of the rollback can be
// made.
data RollbackStart { index: Site, failure: Text? = none }

// A publish that was killed may have a change still on its way. Moving the site to its next version
// makes the origin refuse that, so it can't put a page up after the rollback has finished.
fn fenced_index(service: Origin, name: Str) -> RollbackStart {
  claim before Origin.commit(_, sent) { sent.change.is_empty() }

  before = index_at(service)
  empty = rules.approve(Knowledge(before, 0), Map()) catch _ { panic("it changes nothing") }
  answer = service.commit(empty)
  index = index_at(service)
  if index.version > before.version { return RollbackStart { index } }

  why = match answer {
    :refused(e) | :in_doubt(e) => e
    :accepted | :overtaken => origin.Error { message: "its version didn't change" }
  }

  if not why.is_unanswered or index.rollback_of(name).is_empty() {
    fail CannotBegin { message: "the origin isn't taking changes: {why.message}" }
  }

  RollbackStart { index, failure: why.message }
}

fn rehearse(folder: Path, trial: Trial) -> Report {
  // It changes nothing.
  claim never uses Http except [Origin.read_index]
  claim never uses files except [files.read]

  if trial.rollback {
    undone = Release.rollback(read_manifest(folder).name)
    index = index_for(trial)
    report.of_rehearsal(rehearsal.of(index, undone, rollback_groups(index, undone.name)))
  } else {
    wanted = read_release(folder, trial.only)
    index = index_for(trial)
    groups = publish_groups(index, wanted)
    report.of_rehearsal(rehearsal.of(index, wanted, groups))
  }
}

// Returns none if a strict run may start.
fn refusal(work: Rollout, index: Site) -> Report? {
  claim any rehearsal.of(judged, tried, groups) returned rehearsed {
    identical(judged, index)
      and identical(tried, work.release)
      and groups == work.groups
      and (result is none) == rehearsed.problems.is_empty()
  }

  claim if result is some(refused) { not refused.is_complete }

  rehearsed = rehearsal.of(index, work.release, work.groups)
  if rehearsed.problems.is_empty() { return none }
  Report { ..report.of_rehearsal(rehearsed), is_complete: false }
}

fn run(command: Command) -> Report {
  // The report names each failure that matters, so the client needn't log every attempt.
  with Http = client.new_pool(quiet: true) {
    match command {
      :plan(folder) => show_plan(read_release(folder.path()))
      :publish(folder, target, selection) =>
        publish(read_release(folder.path(), selection.only), target)
      :rollback(folder, target) => {
        listed = read_manifest(folder.path())
        roll_back(listed.name, listed.hosts, target)
      }
      :rehearse(folder, trial) => rehearse(folder.path(), trial)
    }
  }
}

fn run_and_report(command: Command) -> u8 {
  finished = run(command) catch e {
    return io.report(2, "publisher: {system.unquoted_line(e.message)}")
  }

  as_cleanup(() => io.write_stdout(finished.text)) catch e {
    return io.report(3, "publisher: the report was lost: {e}")
  }

  if finished.is_complete { 0 } else { 1 }
}

fn main() -> u8 {
  options = cli.read<Options>("publisher") catch e { return cli.report(e) }

  // A signal stops the waits, so the report still says how far each group got.
  (exit_code, received) =
    sockets.until_signal([:int, :term], 5s, () => run_and_report(options.command))
  if received is some(signal) { Signals.exit_with_signal(signal) }
  exit_code
}
