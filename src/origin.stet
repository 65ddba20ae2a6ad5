// The origin, which keeps the drafts and the site's index. README.md describes its API.
import json { Json }
import system
import web
import ./outage { Outages, origin_name }
import ./rules { Approved }
import ./site { Change, Site }

pub type Origin { api: web.Client, timeout: Duration }

const max_version = 1 << 53  // JSON's numbers aren't exact for every reader beyond this.

pub data Error {
  message: Text,
  is_unanswered: Bool = false,  // it got no response, a 5xx or a 429, as opposed to a refusal
}

// Every call is safe to repeat. A draft's name is its hash, and a change names the one version that
// it may follow.
pub fn at(url: Url, auth: web.Auth?, timeout: Duration) -> Origin {
  Origin { api: web.Client { site: web.site(url), auth, timeout }, timeout }
}

// While writes are failing, a call's retries get just the time that's left before the run gives up.
fn Origin.client(self) -> web.Client {
  time_limit = Outages.origin_time_left().map(left => max(left, @timeout))
  retry = web.Retry { statuses: [429, 500, 502, 503, 504], budget: false, time_limit }
  web.Client { ..copy @api, retry }
}

pub fn Origin.read_index(self) -> Site {
  answer = @client().send("/site", web.Request { max_body: system.no_limit })
  :response(response) = answer else fail error_of(answer)
  if not response.ok() { fail error_of(answer) }
  parse_index(response.body)
}

// Reads an answer to GET /site.
pub fn parse_index(body: [u8]) -> Site {
  index = json.decode<Site>(body) catch e { fail Error { message: "its index is damaged: {e}" } }

  if index.version > max_version {
    fail Error { message: "its index has an impossible version" }
  }

  index
}

pub fn Origin.upload(self, draft: Str, bytes: [u8]) {
  call = web.Request { method: "PUT", body: :bytes("application/octet-stream", bytes) }
  answer = outage.send(origin_name, draft, @client(), "/drafts/{draft}", call)
  if not is_success(answer) { fail error_of(answer) }
}

data Proposal is Json { after: Size, records: Change }

pub type Answer =
  | accepted
  | overtaken  // the site is no longer at the version that was approved
  | refused(Error)
  | in_doubt(Error)  // it may have been made, or may yet be

pub fn Origin.commit(self, approved: Approved) -> Answer {
  body = json.encode(Proposal { after: approved.after, records: approved.change })
  call = web.Request { method: "POST", body: :json(body), effect: :repeatable }
  answer = outage.send(origin_name, approved.change.keys().join(" "), @client(), "/changes", call)
  if is_success(answer) { return :accepted }
  if not answer.shows_not_done() { return :in_doubt(error_of(answer)) }
  if answer.status() == 409 { :overtaken } else { :refused(error_of(answer)) }
}

fn is_success(answer: web.SendResult) -> Bool { answer is :response(response) and response.ok() }

fn error_of(answer: web.SendResult) -> Error {
  Error { message: answer.describe(), is_unanswered: not outage.is_answer(answer) }
}
