// Keeps track of the calls that go unanswered. A run's calls take turns, so without this each would
// sit through its own timeouts, one after another.
import tasks
import web

pub shared port Outages = Ledger { note, failure_since, time_lost, stoppage }

pub type Ledger { servers: Map<Text, Health> = Map() }

pub fn Ledger.new() -> Ledger { Ledger {} }

// A pause between two failed calls counts as failing too, up to this long.
pub const longest_pause = 2s

// A call's subject is the draft, the address or the change that it was about.
data Call { server: Text, subject: Text, began: MonotonicTime, ended: MonotonicTime }

data Failed { began: MonotonicTime, reason: Text }

// The calls that have failed since a server's last answer.
data Streak { subjects: Set<Text>, time_lost: Duration, reason: Text }

data Health {
  counted_until: MonotonicTime,  // when its latest call ended
  streak: Streak? = none,
  failures: Map<Text, Failed> = Map(),  // for each subject whose latest call failed
}

// Even a refusal or a missing page shows that the server is working.
pub fn is_answer(sent: web.SendResult) -> Bool {
  sent is :response(response) and response.status < 500 and response.status != 429
}

fn Ledger.note(edit self, call: Call, failure: Text?) {
  edit health = @servers.get_or_insert(call.server, Health { counted_until: call.began })
  counted_until = replace(edit health.counted_until, call.ended)
  reason = failure else {
    health.streak = none
    _ = health.failures.swap_remove(call.subject)
    return
  }

  // Calls overlap, and each moment counts once.
  from = if health.streak is none { call.began } else { call.began - longest_pause }
  var streak = health.streak.take() else Streak { subjects: Set(), time_lost: 0s, reason }
  streak.subjects.add(call.subject)
  streak.time_lost += call.ended - max(from, counted_until)
  streak.reason = reason

  health.streak = streak
  health.failures[call.subject] = Failed { began: call.began, reason }
}

// A call that has been queued since `asked` needn't be made if the same one has failed meanwhile.
fn Ledger.failure_since(self, server: Str, subject: Str, asked: MonotonicTime) -> Text? {
  failed = try @servers.get(server)?.failures.get(subject)
  if failed.began >= asked { failed.reason } else { none }
}

// Returns none if the server answered its latest call.
fn Ledger.time_lost(self, server: Str) -> Duration? { @servers.get(server)?.streak?.time_lost }

// Returns the latest failure, if the server has stopped working: it has failed every call for as
// long as `limit`, and not just those about one thing.
fn Ledger.stoppage(self, server: Str, limit: Duration) -> Text? {
  streak = try @servers.get(server)?.streak
  if streak.time_lost >= limit and streak.subjects.size > 1 { streak.reason } else { none }
}

// Makes a call, and notes how it went.
pub fn send(
  server: Str,
  subject: Str,
  api: web.Client,
  path: Url,
  request: web.Request,
) -> web.SendResult {
  began = Clock.monotonic()
  answer = api.send(path, request)
  if not tasks.is_canceled() {
    failure: Text? = if is_answer(answer) { none } else { answer.describe() }
    Outages.note(Call { server, subject, began, ended: Clock.monotonic() }, failure)
  }

  answer
}
