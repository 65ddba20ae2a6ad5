// The publish command, and `plan`, which shows its groups.
import ../origin { Origin }
import ../outage { Outages }
import ../plan { Group }
import ../release { Release }
import ../report { Report }
import ../rollout { Rollout }
import ../site { Site }
import ./connection { connect, index_at }
import ./options { Target }
import ./strict { refusal }

pub fn run(take wanted: Release, target: Target) -> Report {
  // It changes no other address.
  claim before Origin.commit(_, sent) {
    every address, _ in sent.change { (old wanted).contents.has(address) }
  }

  // A strict run starts only once that very work has been rehearsed, with no problem.
  claim before Rollout.run(work, start, _) {
    not target.strict or refusal(work, start) returned none
  }

  // Until then, it only reads the index.
  claim never uses Http except [Origin.read_index, Rollout.run]

  (service, watcher, ledger) = connect(target, wanted.hosts)
  with Outages = ledger {
    index = index_at(service)
    groups = publish_groups(index, wanted)
    work = Rollout { origin: service, watch: watcher, release: wanted, groups }
    if target.strict and refusal(work, index) is some(refused) { return refused }

    report.of_rollout(:publish, work.groups, work.run(index, target.jobs).outcomes)
  }
}

pub fn show_plan(wanted: Release) -> Report {
  groups = publish_groups(Site.empty(), wanted)
  report.of_plan(wanted, groups)
}

pub fn publish_groups(index: Site, wanted: Release) -> List<Group> {
  claim every group in result {
    every address in group.addresses { wanted.contents.has(address) }
  }

  change = wanted.change_to(index, wanted.contents.keys())
  groups = plan.for_publish(index, change, wanted.defects.keys())

  // A run would roll back any other address.
  if not groups.all(group => group.addresses.all(address => wanted.contents.has(address))) {
    panic("the plan has an address that isn't being published")
  }

  groups
}
