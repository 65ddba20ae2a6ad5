// Decides when a run gives up on a server. A run's calls take turns, so without this each would sit
// through its own timeouts, one after another.
import tasks
import web

pub shared port Outages = Ledger {
  reason_to_stop,
  failure_since,
  origin_time_left,
  note,
  note_unreadable_index,
}

pub type Ledger {
  origin_limit: Duration,
  delivery_limit: Duration,
  delivery_servers: List<Text>,
  health: Map<Text, Health> = Map(),  // by the server's name
  unreadable_index: Fault? = none,
}

pub const origin_name = "origin"  // No delivery server has this one, since theirs are URLs.

// ## When a run stops

// `timeout` is how long one call may take, and `wait` how long a delivery server has to show a
// thing.
pub fn Ledger.new(timeout: Duration, wait: Duration = 0s, delivery_servers: [Text] = []) -> Ledger {
  Ledger {
    // One write's attempts take four timeouts, so this leaves time to try another.
    origin_limit: timeout * 6,
    // This is as long as the wait for one thing can take, with its first and last calls.
    delivery_limit: wait + timeout * 2,
    delivery_servers,
  }
}

// What a run asks about before it goes ahead.
pub type Step =
  | upload
  | check  // of any delivery server
  | change
  | repeat_change  // after one that was overtaken or in doubt, and that the index doesn't have
  | reread_index

// A server's latest failure.
pub data Fault { server: Text, reason: Text }

// Returns none if the run may take the step.
fn Ledger.reason_to_stop(self, step: Step) -> Fault? {
  match step {
    :upload | :repeat_change => @stopped_origin()
    :check => @stopped_delivery_server()
    :change => @unreadable_index else @stopped_origin() else @stopped_delivery_server()
    :reread_index => @unreadable_index
  }
}

fn Ledger.stopped_origin(self) -> Fault? { @stopped(origin_name, @origin_limit) }

fn Ledger.stopped_delivery_server(self) -> Fault? {
  for server in @delivery_servers {
    if @stopped(server, @delivery_limit) is some(fault) { return fault }
  }

  none
}

// A server has stopped working once it has failed every call for as long as `limit`, and not just
// those about one thing. Of the origin's calls, only uploads and changes count.
fn Ledger.stopped(self, server: Str, limit: Duration) -> Fault? {
  streak = try @health.get(server)?.streak
  if streak.time_lost < limit or streak.subjects.size <= 1 { return none }
  Fault { server, reason: streak.reason }
}

// A call that has been queued since `asked` needn't be made if the same one has failed meanwhile.
fn Ledger.failure_since(self, server: Str, subject: Str, asked: MonotonicTime) -> Fault? {
  failed = try @health.get(server)?.failures.get(subject)
  if failed.began >= asked { Fault { server, reason: failed.reason } } else { none }
}

// How much longer its writes may go on failing. Returns none if it answered the latest.
fn Ledger.origin_time_left(self) -> Duration? { @origin_limit - (try @time_lost(origin_name)) }

// ## Noting how calls went

// A pause between two failed calls counts as failing too, up to this long.
pub const longest_pause = 2s

// A call's subject is the draft, the address or the change that it was about.
data Call { server: Text, subject: Text, began: MonotonicTime, ended: MonotonicTime }

data Failed { began: MonotonicTime, reason: Text }

// The calls that have failed since a server's last answer.
data Streak { subjects: Set<Text>, time_lost: Duration, reason: Text }

data Health {
  counted_until: MonotonicTime,  // when its latest call ended
  streak: Streak? = none,
  failures: Map<Text, Failed> = Map(),  // for each subject whose latest call failed
}

// Even a refusal or a missing page shows that the server is working.
pub fn is_answer(sent: web.SendResult) -> Bool {
  sent is :response(response) and response.status < 500 and response.status != 429
}

fn Ledger.note(edit self, call: Call, failure: Text?) {
  edit health = @health.get_or_insert(call.server, Health { counted_until: call.began })
  counted_until = replace(edit health.counted_until, call.ended)
  reason = failure else {
    health.streak = none
    _ = health.failures.swap_remove(call.subject)
    return
  }

  // Calls overlap, and each moment counts once.
  from = if health.streak is none { call.began } else { call.began - longest_pause }
  var streak = health.streak.take() else Streak { subjects: Set(), time_lost: 0s, reason }
  streak.subjects.add(call.subject)
  streak.time_lost += call.ended - max(from, counted_until)
  streak.reason = reason

  health.streak = streak
  health.failures[call.subject] = Failed { began: call.began, reason }
}

// Returns none if the server answered its latest call.
fn Ledger.time_lost(self, server: Str) -> Duration? { @health.get(server)?.streak?.time_lost }

// One failure to read the index again is enough, since that call has had its retries.
fn Ledger.note_unreadable_index(edit self, reason: Str) {
  @unreadable_index = Fault { server: origin_name, reason }
}

// Makes a call, and notes how it went.
pub fn send(
  server: Str,
  subject: Str,
  api: web.Client,
  path: Url,
  request: web.Request,
) -> web.SendResult {
  began = Clock.monotonic()
  answer = api.send(path, request)
  if not tasks.is_canceled() {
    failure: Text? = if is_answer(answer) { none } else { answer.describe() }
    Outages.note(Call { server, subject, began, ended: Clock.monotonic() }, failure)
  }

  answer
}
