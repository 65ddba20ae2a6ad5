// The state that a run's tasks share: what's known of the site, and how each group has ended.
part proofs/board

import tasks
import ./knowledge { Knowledge }
import ./outcome { Failure, Outcome }
import ./plan { Group }
import ./release { Release }
import ./rules { Approved, Objection }
import ./site { Address, Content, Record, Site }

pub shared port Board = State {
  decide,
  is_made,
  accept,
  refresh,
  version,
  record,
  has_served,
  have_all_reached,
  saw_served,
  saw_version,
  is_done,
  finish,
  outcome,
  finish_left_out,
  left_out_check,
  rechecked,
}

pub type State {
  known: Knowledge,
  outcomes: Map<Size, Outcome> = Map(),
  left_out: LeftOutCheck = :under_way,
}

// The run's one check that every server has the pages that `--only` leaves out.
pub type LeftOutCheck = under_way | passed | failed(Failure)

pub fn State.new(take site: Site, server_count: Size) -> State {
  claim result.known.views.size == server_count

  State { known: Knowledge(site, server_count) }
}

pub type Decision = already_made | approved(Approved) | refused(Objection)

// The change is worked out afresh each time, since another run may have changed the site.
pub fn State.decide(self, release: Release, group: Group) -> Decision {
  // What's approved is the whole group, as the release has it, and has passed the spec's rules.
  claim if result is :approved(approved) {
    any rules.approve(known, _) returned checked {
      identical(known, @known) and identical(checked, approved)
    }
  }

  claim if result is :approved(approved) {
    every address: Address {
      approved.change.get(address)
        == if group.addresses.has(address) {
          @known.site.rewritten(address, release.name, release.content_for(@known.site, address))
        } else {
          none
        }
    }
  }

  // It unties no page from a partner that the release doesn't list.
  claim if result is :approved(approved) {
    every address in group.addresses {
      if release.contents.has(address) {
        keeps_ties(release, @known.site.content(address), approved.change.get(address)?.content())
      }
    }
  }

  // It undoes no newer release's work.
  claim if result is :approved(_) {
    every address in group.addresses {
      not rules.is_replaced(@known.site, release.name, address)
        and not rules.lowers_revision(
          @known.site,
          release.name,
          address,
          release.content_for(@known.site, address),
        )
    }
  }

  // It removes nothing that a page links to which the release's rollback has yet to bring back.
  claim if result is :approved(approved) {
    rules.spares_covered_links(@known.site, release.name, approved.change)
  }

  // It has none of the redirects that the plan found would close a circle.
  claim if result is :approved(_) { group.circular.is_empty() }

  // A group that goes last is approved only while every page that the run publishes is live.
  claim if result is :approved(approved) and group.is_last {
    approved.after == @known.site.version and every address, content in release.contents {
      if content is :page(_) { is_on_every_server(@known, release, address) }
    }
  }

  // If it takes a page away, so are those that the run leaves out.
  claim if result is :approved(_) and group.is_last {
    every address in group.addresses {
      if @known.site.content(address) is some(:page(_)) { left_out_pages_are_live(@known, release) }
    }
  }

  if @is_made(release, group) { return :already_made }
  if @overwrite(release, group) is some(objection) { return :refused(objection) }

  site = @known.site
  if group.is_last and @undone_page(release) is some(page) { return :refused(:page_undone(page)) }
  if group.retires_a_page(site) and @left_out_page(release) is some(objection) {
    return :refused(objection)
  }

  change = release.change_to(site, group.addresses)
  if rules.strands_covered(site, release.name, change) is some(objection) {
    return :refused(objection)
  }

  approved = rules.approve(@known, change) catch objection { return :refused(objection) }
  if group.circular.first() is some(from) { return :refused(:endless_redirect(from)) }
  :approved(approved)
}

// Whether there's nothing to send, and nothing to object to. Unlike the rest of `decide`, it
// doesn't search the whole site.
fn State.is_made(self, release: Release, group: Group) -> Bool {
  site = @known.site
  group.addresses.all(address => site.already_has(address, release.record_for(site, address)))
    and @overwrite(release, group) is none
}

// The first place where the group would undo a newer release's work.
fn State.overwrite(self, release: Release, group: Group) -> Objection? {
  claim if result is none {
    every address in group.addresses {
      not rules.is_replaced(@known.site, release.name, address)
        and not rules.lowers_revision(
          @known.site,
          release.name,
          address,
          release.content_for(@known.site, address),
        )
    }
  }

  site = @known.site
  for address in group.addresses {
    wanted = release.content_for(site, address)
    if rules.overwrites_newer(site, release.name, address, wanted) is some(objection) {
      return objection
    }
  }

  none
}

fn State.undone_page(self, release: Release) -> Address? {
  claim (result is none) == every address, content in release.contents {
    if content is :page(_) { is_on_every_server(@known, release, address) }
  }

  for address, content in release.contents {
    if content is :page(_) and not @known.is_done(release, address) { return address }
  }

  none
}

// An earlier run may have sent a page, and ended before every server had it.
fn State.left_out_page(self, release: Release) -> Objection? {
  claim if result is none { left_out_pages_are_live(@known, release) }

  if release.pages_to_come(@known.site).first() is some(page) { return :page_left_out(page) }

  unconfirmed = release.left_out_pages().filter(address => not @known.is_confirmed(address))
  if unconfirmed.is_empty() { none } else { :unconfirmed(unconfirmed) }
}

pub fn State.accept(edit self, approved: Approved) {
  require approved.after == @known.site.version

  @known.apply(approved.change)
}

fn State.refresh(edit self, take site: Site) { @known.refresh(site) }

fn State.version(self) -> Size { @known.site.version }

// An address that has never been used has been empty since version 0.
fn State.record(self, address: Str) -> Record {
  @known.site.records.get(address) else Record { editions: [], since: 0, changed_by: "" }
}

fn State.has_served(self, server: Size, address: Str) -> Bool {
  @known.views[server].served.get(address) == (@known.site.records.get(address)?.since else 0)
}

fn State.have_all_reached(self, version: Int) -> Bool { @known.have_all_reached(version) }

fn State.saw_served(edit self, server: Size, address: Str, since: Int) {
  claim before Knowledge.saw_served(_, noted_on, noted, noted_since) {
    noted_on == server and noted == address and noted_since == since
  }

  @known.saw_served(server, address, since)
}

fn State.saw_version(edit self, server: Size, version: Int) {
  claim before Knowledge.saw_version(_, noted_on, noted) { noted_on == server and noted == version }

  @known.saw_version(server, version)
}

fn State.is_done(self, release: Release, addresses: [Address]) -> Bool {
  claim result == every address in addresses { is_on_every_server(@known, release, address) }

  addresses.all(address => @known.is_done(release, address))
}

const finished = tasks.Notify.new()

fn State.finish(edit self, group: Size, take outcome: Outcome) {
  @outcomes[group] = outcome
  finished.derive(group).wake_all()
}

fn State.outcome(self, group: Size) -> Outcome? { @outcomes.get(group) }

const left_out_checked = tasks.Notify.new()

fn State.finish_left_out(edit self, take check: LeftOutCheck) {
  @left_out = check
  left_out_checked.wake_all()
}

fn State.left_out_check(self) -> LeftOutCheck { @left_out }

// Each group's outcome, and the latest index that the run has.
pub data RunResult { outcomes: List<Outcome>, site: Site }

// Another run may turn out to have changed a group after it finished.
fn State.rechecked(self, release: Release, groups: [Group], outcomes: [Outcome]) -> RunResult {
  claim identical(result.site, @known.site) and result.shows_undone(release, groups)
  claim result.outcomes.size == groups.size and every at, group in groups {
    (result.outcomes[at] is :done)
      == (outcomes.get(at) is some(:done)
        and every address in group.addresses { is_on_every_server(@known, release, address) })
  }

  rechecked = List.filled_by(groups.size, at => {
    is_undone = outcomes[at] is :done and not @is_done(release, groups[at].addresses)
    if is_undone { Outcome.unconfirmed(:changed_meanwhile) } else { copy outcomes[at] }
  })

  RunResult { outcomes: rechecked, site: @known.site }
}

// Returns none if the task is canceled first.
pub fn wait_for(group: Size) -> Outcome? {
  _ = finished.derive(group).wait_until(forever, () => Board.outcome(group) is not none)
  Board.outcome(group)
}

// Fails with what the check found, or if the task is canceled first.
pub fn wait_for_left_out() {
  _ = left_out_checked.wait_until(forever, () => Board.left_out_check() is not :under_way)
  match Board.left_out_check() {
    :passed => {}
    :failed(failure) => fail failure
    :under_way => fail Failure.interrupted
  }
}
