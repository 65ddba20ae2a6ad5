// Notes calls, each with its subject, its first and last second, and whether it failed.
fn Ledger.note_all(edit self, server: Str, calls: [(Str, Int, Int, Bool)]) {
  start = Clock.monotonic()
  for (subject, began, ended, has_failed) in calls {
    call = Call { server, subject, began: start + 1s * began, ended: start + 1s * ended }
    @note(call, if has_failed { "no response" } else { none })
  }
}

fn ledger_after(calls: [(Str, Int, Int, Bool)]) -> Ledger {
  var ledger = Ledger(timeout: 10s)
  ledger.note_all("one", calls)
  ledger
}

test "calls that overlap count once, and a long pause doesn't count" {
  expect ledger_after([("/a", 0, 10, true), ("/b", 1, 11, true)]).time_lost("one") == 11s
  expect ledger_after([("/a", 0, 10, true), ("/b", 99, 100, true)]).time_lost("one") == 13s
}

test "any answer starts the count again" {
  expect ledger_after([("/a", 0, 10, true), ("/b", 0, 11, false)]).time_lost("one") is none
  expect ledger_after([("/b", 0, 8, false), ("/a", 0, 10, true)]).time_lost("one") == 2s
}

test "a server has stopped only once more than one thing has failed, for long enough" {
  (second, ended) = (each("/a", "/b"), each(19, 20))
  ledger = ledger_after([("/a", 0, 10, true), (second, 10, ended, true)])
  expect (ledger.stopped("one", 20s) is not none) == (second == "/b" and ended == 20)
  expect ledger.stopped("two", 0s) is none
}

fn Ledger.stopped_steps(self) -> List<Step> {
  Step.all.filter(step => @reason_to_stop(step) is not none)
}

test "each server has its own limit, and stops just some steps" {
  var ledger = Ledger(timeout: 10s, wait: 5s, delivery_servers: ["one", "two"])
  (server, limit) = each((origin_name, 60), ("two", 25))
  seconds = limit - each(0, 1)
  ledger.note_all(server, [("/a", 0, 1, true), ("/b", 1, seconds, true)])

  stopped: List<Step> = if seconds < limit {
    []
  } else if server == origin_name {
    [:upload, :change, :repeat_change]
  } else {
    [:check, :change]
  }

  expect ledger.stopped_steps() == stopped
}

test "an index that can't be read again stops changes, and is the first reason that's given" {
  var ledger = Ledger(timeout: 1s, wait: 1s, delivery_servers: ["one"])
  ledger.note_unreadable_index("answered 401")
  expect ledger.stopped_steps() == [:change, :reread_index]

  for server in ["one", origin_name] {
    ledger.note_all(server, [("/a", 0, 1, true), ("/b", 1, 9, true)])
  }

  expect ledger.reason_to_stop(:change) == Fault { server: origin_name, reason: "answered 401" }
}
