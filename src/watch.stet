// Polls the delivery servers until all of them show something, and notes it on the board.
import backoff
import tasks
import ./board { Board }
import ./delivery { Lag, Server, lag_for }
import ./jobs
import ./outage { Fault, Outages }
import ./outcome { Failure }
import ./site { Address }

pub data Watch {
  servers: List<Server>,
  wait: Duration,  // how long a server has to show each thing
}

pub fn Watch.for_draft(self, address: Address, draft: Str) {
  claim if succeeds {
    every server in @servers { Server.check_draft(server, draft) returned _ }
  }

  tasks.each_index(@servers.size, server => {
    @poll(@servers[server].name, draft, () => @servers[server].check_draft(draft)) catch Lag(lag) {
      fail Failure.draft_not_delivered(address, lag)
    }
  })
}

// Waits until every server has what the origin has at each of these addresses.
pub fn Watch.for_addresses(self, addresses: [Address]) {
  tasks.each_index(addresses.size, at => tasks.each_index(@servers.size, server => {
    @poll(
      @servers[server].name,
      addresses[at],
      () => @check_address(server, addresses[at]),
    ) catch Lag(lag) {
      fail Failure.not_served(addresses[at], lag)
    }
  }))
}

// The record is read at each poll, since another group may change it during the wait.
fn Watch.check_address(self, server: Size, address: Address) {
  // A record is noted as served only once that server has shown it.
  claim before Board.saw_served(noted_on, noted, since) {
    noted_on == server
      and noted == address
      and last Board.record(address) returned record
      and since == record.since
      and Server.check_served(@servers[server], address, record.content(), since) returned _
  }

  claim before Board.saw_version(noted_on, version) {
    noted_on == server and Server.check_served(self: @servers[server]) returned version
  }

  if Board.has_served(server, address) { return }

  record = Board.record(address)
  version = @servers[server].check_served(address, record.content(), record.since)
  Board.saw_version(server, version)
  Board.saw_served(server, address, record.since)
}

pub fn Watch.for_version(self, version: Int) {
  tasks.each_index(@servers.size, server => {
    @poll(@servers[server].name, "/", () => @check_version(server, version)) catch Lag(lag) {
      fail Failure.server_behind(lag)
    }
  })
}

fn Watch.check_version(self, server: Size, version: Int) {
  claim before Board.saw_version(noted_on, noted) {
    noted_on == server and Server.check_version(self: @servers[server]) returned noted
  }

  Board.saw_version(server, @servers[server].check_version(version))
}

// The wait runs from the first answer, so that a long queue for a permit doesn't use it up. A task
// holds no permit between polls, so a slow group doesn't keep the others waiting.
fn Watch.poll(self, server: Str, subject: Str, check: fn() fails Lag) {
  var first_lag: MonotonicTime? = none, failures = 0
  loop {
    lag = {
      jobs.when_free(:check, server, subject, check)
      return
    } catch e {
      match e {
        Lag(lag) => lag
        Fault(fault) => lag_for(fault)
        tasks.CancelReason(_) => fail Failure.interrupted
      }
    }

    now = Clock.monotonic()
    since = first_lag else now
    first_lag = since
    failures += 1
    time_left = @wait - (now - since)
    if tasks.is_canceled() { fail Failure.interrupted }
    if Outages.reason_to_stop(:check) is some(fault) { fail lag_for(fault) }
    if time_left <= 0s { fail lag }
    _ = tasks.sleep(min(backoff.delay_after(failures, 50ms, outage.longest_pause), time_left))
  }
}
