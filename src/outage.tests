// Notes calls, each with its subject, its first and last second, and whether it failed.
fn ledger_after(calls: [(Str, Int, Int, Bool)]) -> Ledger {
  var ledger = Ledger()
  start = Clock.monotonic()
  for (subject, began, ended, has_failed) in calls {
    call = Call { server: "one", subject, began: start + 1s * began, ended: start + 1s * ended }
    ledger.note(call, if has_failed { "no response" } else { none })
  }

  ledger
}

test "calls that overlap count once, and a long pause doesn't count" {
  expect ledger_after([("/a", 0, 10, true), ("/b", 1, 11, true)]).time_lost("one") == 11s
  expect ledger_after([("/a", 0, 10, true), ("/b", 99, 100, true)]).time_lost("one") == 13s
}

test "any answer starts the count again" {
  expect ledger_after([("/a", 0, 10, true), ("/b", 0, 11, false)]).time_lost("one") is none
  expect ledger_after([("/b", 0, 8, false), ("/a", 0, 10, true)]).time_lost("one") == 2s
}

test "a server has stopped only once more than one thing has failed, for long enough" {
  (second, ended) = (each("/a", "/b"), each(19, 20))
  ledger = ledger_after([("/a", 0, 10, true), (second, 10, ended, true)])
  expect (ledger.stoppage("one", 20s) is not none) == (second == "/b" and ended == 20)
  expect ledger.stoppage("two", 0s) is none
}
