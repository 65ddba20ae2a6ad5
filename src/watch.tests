import semaphore
import sim
import ./jobs { Jobs }

with Jobs = semaphore.Semaphore.new(1), Outages = outage.Ledger(timeout: 1s, wait: 10s)

// Polls for something that appears after `delay`, and returns how long that took.
fn wait_for_something(delay: Duration) -> Duration {
  start = Clock.monotonic()
  Watch { servers: [], wait: 10s }.poll("one", "/a", () => {
    if Clock.monotonic() - start < delay { fail Lag { server: "one", reason: "not yet" } }
  })

  Clock.monotonic() - start
}

test "a server has until the last moment of the run's wait" {
  sim.set_max_delay(0ms)
  expect wait_for_something(0s) == 0s
  expect wait_for_something(10s) == 10s
  expect wait_for_something(10_001ms) fails Lag { reason: "not yet", .. }
}

test "one wait doesn't hold up another" {
  sim.set_max_delay(0ms)
  expect tasks.map([10s, 50ms], delay => wait_for_something(delay)) == [10s, 50ms]
}

test "an interruption isn't blamed on the server" {
  expect tasks.limit_waits(1s, () => wait_for_something(1m)) fails Failure.interrupted
}
