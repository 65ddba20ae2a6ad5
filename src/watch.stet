// Polls the delivery servers until all of them show something, and notes it on the board.
import backoff
import semaphore
import tasks
import ./board { Board }
import ./delivery { Lag, Server }
import ./outage { Outages }
import ./outcome { Failure }
import ./site { Address }

// Limits the uploads and checks that are under way. A task holds no permit between polls, so a slow
// group doesn't keep the others waiting.
pub shared port Jobs = semaphore.Semaphore

pub data Watch {
  servers: List<Server>,
  patience: Duration,  // how long a server has to show each thing
  timeout: Duration,   // how long one call may take
}

// Returns a server that has stopped working, if there is one. Nothing more can be confirmed then.
// The limit is as long as the wait for one thing can take, with its first and last calls.
pub fn Watch.stoppage(self) -> Lag? {
  for server in @servers {
    if Outages.stoppage(server.name, @patience + @timeout * 2) is some(reason) {
      return Lag { server: server.name, reason }
    }
  }

  none
}

pub fn Watch.for_draft(self, address: Address, draft: Str) {
  claim if succeeds {
    every server in @servers { Server.check_draft(server, draft) returned _ }
  }

  tasks.each_index(@servers.size, server => {
    @poll(@servers[server].name, draft, () => @servers[server].check_draft(draft)) catch Lag(lag) {
      fail Failure.draft_not_delivered(address, lag)
    }
  })
}

// Waits until every server has what the origin has at each of these addresses.
pub fn Watch.for_addresses(self, addresses: [Address]) {
  tasks.each_index(addresses.size, at => tasks.each_index(@servers.size, server => {
    @poll(
      @servers[server].name,
      addresses[at],
      () => @check_address(server, addresses[at]),
    ) catch Lag(lag) {
      fail Failure.not_served(addresses[at], lag)
    }
  }))
}

// The record is read at each poll, since another group may change it during the wait.
fn Watch.check_address(self, server: Size, address: Address) {
  // A record is noted as served only once that server has shown it.
  claim before Board.saw_served(noted_on, noted, since) {
    noted_on == server
      and noted == address
      and last Board.record(address) returned record
      and since == record.since
      and Server.check_served(@servers[server], address, record.content(), since) returned _
  }

  claim before Board.saw_version(noted_on, version) {
    noted_on == server and Server.check_served(self: @servers[server]) returned version
  }

  if Board.has_served(server, address) { return }

  record = Board.record(address)
  version = @servers[server].check_served(address, record.content(), record.since)
  Board.saw_version(server, version)
  Board.saw_served(server, address, record.since)
}

pub fn Watch.for_version(self, version: Int) {
  tasks.each_index(@servers.size, server => {
    @poll(@servers[server].name, "/", () => @check_version(server, version)) catch Lag(lag) {
      fail Failure.server_behind(lag)
    }
  })
}

fn Watch.check_version(self, server: Size, version: Int) {
  claim before Board.saw_version(noted_on, noted) {
    noted_on == server and Server.check_version(self: @servers[server]) returned noted
  }

  Board.saw_version(server, @servers[server].check_version(version))
}

// Patience runs from the first answer, so that a long queue for a permit doesn't use it up.
fn Watch.poll(self, server: Str, subject: Str, check: fn() fails Lag) {
  var first_lag: MonotonicTime? = none, failures = 0
  loop {
    asked = Clock.monotonic()
    lag = {
      semaphore.with_permit(Jobs, () => {
        if @stoppage() is some(stopped) { fail stopped }
        if Outages.failure_since(server, subject, asked) is some(reason) {
          fail Lag { server, reason }
        }

        check()
      })

      return
    } catch e {
      match e {
        Lag(lag) => lag
        tasks.CancelReason(_) => fail Failure.interrupted
      }
    }

    now = Clock.monotonic()
    since = first_lag else now
    first_lag = since
    failures += 1
    time_left = @patience - (now - since)
    if tasks.is_canceled() { fail Failure.interrupted }
    if @stoppage() is some(stopped) { fail stopped }
    if time_left <= 0s { fail lag }
    _ = tasks.sleep(min(backoff.delay_after(failures, 50ms, outage.longest_pause), time_left))
  }
}
