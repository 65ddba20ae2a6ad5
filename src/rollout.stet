// Takes every group as far as it can go, with a task for each.
import semaphore
import tasks
import ./board { Board, LeftOutCheck, RunResult }
import ./delivery
import ./jobs { Jobs }
import ./origin { Origin }
import ./outage { Fault, Outages, origin_name }
import ./outcome { Cause, Failure, Outcome }
import ./plan { Group }
import ./release { Release }
import ./rules { Objection }
import ./site { Address, Site }
import ./watch { Watch }

// Held from a change's approval until the origin has answered, so that this run's changes don't
// overtake each other, and while the index is read again.
shared port Turn = semaphore.Semaphore

pub data Rollout {
  origin: Origin,
  watch: Watch,
  release: Release,
  groups: List<Group>,
  min_version: Int = 0,  // no group is done until every server has reached this
}

// `site` is the origin's index, and `job_count` limits the uploads and checks that are made at
// once.
pub fn Rollout.run(self, site: Site, job_count: Size) -> RunResult {
  claim before board.State.new(_, server_count) { server_count == @watch.servers.size }
  claim result.shows_undone(@release, @groups)
  claim any board.State.rechecked(_, release, groups, _) returned run_result {
    identical(release, @release) and groups == @groups and identical(result, run_result)
  }

  with Board = board.State(site, @watch.servers.size),
      Jobs = semaphore.Semaphore.new(job_count),
      Turn = semaphore.Semaphore.new(1) {
    (_, outcomes) = tasks.all(
      () => Board.finish_left_out(@check_left_out(site)),
      () => tasks.map_index(@groups.size, at => {
        outcome = @advance(site, @groups[at])
        Board.finish(at, outcome)
        outcome
      }),
    )

    @reread_index()
    Board.rechecked(@release, @groups, outcomes)
  }
}

// The pages that are left out are checked once, for all the groups that wait for them.
fn Rollout.check_left_out(self, site: Site) -> LeftOutCheck {
  if @groups.any(group => group.retires_a_page(site)) and @release.pages_to_come(site).is_empty() {
    @confirm(@release.left_out_pages()) catch failure { return :failed(failure) }
  }

  :passed
}

fn Rollout.advance(self, site: Site, group: Group) -> Outcome {
  // A group is sent only if it has no defect, its drafts have arrived and those it needs are done.
  claim before Rollout.make_change(_, sent) {
    sent == group
      and (every address in group.addresses { not @release.defects.has(address) })
      and Rollout.deliver_drafts(addresses: group.addresses) returned _
      and Rollout.wait_for_earlier(group: group) returned none
  }

  claim if result is :done { last Board.is_done(@release, group.addresses) returned true }

  for address in group.addresses {
    if @release.defects.get(address) is some(defects) { return :held(:defect(address, defects[0])) }
  }

  // A group that an earlier run sent only has to be confirmed.
  if not Board.is_made(@release, group) {
    {
      @deliver_drafts(site, group.addresses)
      if @wait_for_earlier(group) is some(cause) { return :blocked(cause) }
      if group.retires_a_page(site) { board.wait_for_left_out() }
      @wait_to_remove(site, group)
      @make_change(group)
    } catch failure {
      return if failure is :change_in_doubt(_) { :unconfirmed(failure) } else { :held(failure) }
    }
  }

  {
    @confirm(group.addresses)
    if not Board.have_all_reached(@min_version) { @watch.for_version(@min_version) }
  } catch failure {
    return :unconfirmed(failure)
  }

  if Board.is_done(@release, group.addresses) { :done } else { :unconfirmed(:changed_meanwhile) }
}

// No reader can reach a draft, so these don't wait for other groups. A rollback uploads nothing,
// but the servers need the drafts that it brings back.
fn Rollout.deliver_drafts(self, site: Site, addresses: [Address]) {
  claim if succeeds {
    every address in addresses {
      if (@release.contents.get(address)
            else site.editions_below(address, @release.name).last()?.content)
          is some(:page(page)) {
        Watch.for_draft(@watch, address, page.draft) returned _
      }
    }
  }

  tasks.each_index(addresses.size, at => {
    address = addresses[at]
    record = @release.record_for(site, address)
    some(:page(page)) = record.content() else return

    if @release.run_kind is :publish { @upload(address, page.draft) }
    @watch.for_draft(address, page.draft)
  })
}

fn Rollout.upload(self, address: Address, draft: Str) {
  bytes = @release.drafts[draft]
  jobs.when_free(:upload, origin_name, draft, () => @origin.upload(draft, bytes)) catch e {
    if tasks.is_canceled() { fail Failure.interrupted }
    fail match e {
      origin.Error(why) => Failure.not_uploaded(address, why.message)
      Fault(fault) => Failure.not_uploaded(address, fault.reason)
      tasks.CancelReason(_) => Failure.interrupted
    }
  }
}

fn Rollout.wait_for_earlier(self, group: Group) -> Cause? {
  claim if succeeds and result is none {
    every at, other in @groups {
      if group.needs.has(at) or (group.is_last and not other.is_last) {
        board.wait_for(at) returned some(:done)
      }
    }
  }

  for at, other in @groups {
    if not (group.needs.has(at) or (group.is_last and not other.is_last)) { continue }

    outcome = board.wait_for(at) else fail Failure.interrupted
    if outcome.cause(at) is some(cause) { return cause }
  }

  none
}

// The rules would ask for this wait too, but only after a search of the whole site for each group.
fn Rollout.wait_to_remove(self, site: Site, group: Group) {
  removes = group.addresses.any(address => @release.record_for(site, address).content() is none)
  if removes and not Board.have_all_reached(site.version) { @watch.for_version(site.version) }
}

// Each wait is outside the turn, so that other groups can go ahead meanwhile.
fn Rollout.make_change(self, group: Group) {
  loop {
    objection = semaphore.with_permit(Turn, () => @commit(group)) catch tasks.CancelReason(_) {
      fail Failure.interrupted
    }

    match objection {
      none => return
      some(:unconfirmed(targets)) => @confirm(targets)
      some(:servers_below(version)) => @watch.for_version(version)
      some(lasting) => fail Failure.objection(lasting)
    }
  }
}

// Waits until every server has these addresses as the origin does. One that shows something else
// may be right, since another run may have changed them.
fn Rollout.confirm(self, addresses: [Address]) {
  loop {
    expected = addresses.map(address => Board.record(address).since)
    @watch.for_addresses(addresses) catch failure {
      if failure is :not_served(_, lag) and lag.version is not none {
        @reread_index(unless_at: lag.version)
      }

      if addresses.map(address => Board.record(address).since) == expected { fail failure }
      continue
    }

    return
  }
}

// Learns of other runs' changes, unless the run's copy has reached that version. If it's
// interrupted or the origin is down, the run goes by what it has seen so far.
fn Rollout.reread_index(self, unless_at: Int? = none) {
  semaphore.with_permit(Turn, () => {
    if Outages.reason_to_stop(:reread_index) is not none { return }
    if unless_at is some(version) and Board.version() >= version { return }

    site = @origin.read_index() catch e {
      Outages.note_unreadable_index(e.message)
      return
    }

    if site.version > Board.version() { Board.refresh(site) }
  }) catch tasks.CancelReason(_) {}
}

// Returns none once the origin has the change.
fn Rollout.commit(self, group: Group) -> Objection? {
  claim before Origin.commit(_, sent) {
    last Board.decide(@release, group) returned :approved(approved) and identical(sent, approved)
  }

  // The run's own copy of the index takes a change only once the origin has.
  claim before Board.accept(noted) {
    last Origin.commit(_, sent) returned :accepted and identical(sent, noted)
  }

  // This comes first, since deciding takes a while on a large site.
  if Outages.reason_to_stop(:change) is some(fault) { fail unsent_change(fault) }

  var is_repeat = false
  loop {
    approved = match Board.decide(@release, group) {
      :already_made => return none
      :refused(objection) => return objection
      :approved(approved) => approved
    }

    // This comes after deciding, since the earlier attempt may have made the change.
    if is_repeat and Outages.reason_to_stop(:repeat_change) is some(fault) {
      fail unsent_change(fault)
    }

    failure: Failure = match @origin.commit(approved) {
      :accepted => {
        Board.accept(approved)
        return none
      }
      :refused(_) if tasks.is_canceled() => fail Failure.interrupted
      :refused(e) => fail Failure.change_not_made(e.message)
      :overtaken => :change_not_made("it said that the site had changed")
      :in_doubt(e) => :change_in_doubt(e.message)
    }

    // Once the site has moved on, that request can no longer take effect, and the index shows
    // whether it did. Until then, a doubt remains.
    site = @origin.read_index() catch e {
      Outages.note_unreadable_index(e.message)
      fail failure
    }

    if site.version <= approved.after { fail failure }
    Board.refresh(site)
    is_repeat = true
  }
}

fn unsent_change(fault: Fault) -> Failure {
  if fault.server == origin_name { return :change_not_made(fault.reason) }
  :server_stopped(delivery.lag_for(fault))
}
