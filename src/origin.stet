// The origin, which keeps the drafts and the site's index. README.md describes its API.
import json { Json }
import system
import web
import ./rules { Approved }
import ./site { Change, Site }

pub type Origin { api: web.Client }

const max_version = 1 << 53  // JSON's numbers aren't exact for every reader beyond this.

pub data Error { message: Text }

// Every call is safe to repeat. A draft's name is its hash, and a change names the one version that
// it may follow.
pub fn at(url: Url, auth: web.Auth?, timeout: Duration) -> Origin {
  retry = web.Retry { statuses: [429, 500, 502, 503, 504], budget: false }
  Origin { api: web.Client { site: web.site(url), auth, timeout, retry } }
}

pub fn Origin.read_index(self) -> Site {
  answer = @api.send("/site", web.Request { max_body: system.no_limit })
  :response(response) = answer else fail error_of(answer)
  if not response.ok() { fail error_of(answer) }
  parse_index(response.body)
}

// Reads an answer to GET /site.
pub fn parse_index(body: [u8]) -> Site {
  index = json.decode<Site>(body) catch e { fail Error { message: "its index is damaged: {e}" } }

  if index.version > max_version {
    fail Error { message: "its index has an impossible version" }
  }

  index
}

pub fn Origin.upload(self, draft: Str, bytes: [u8]) {
  call = web.Request { method: "PUT", body: :bytes("application/octet-stream", bytes) }
  answer = @api.send("/drafts/{draft}", call)
  if not is_success(answer) { fail error_of(answer) }
}

data Proposal is Json { after: Size, records: Change }

pub type Answer =
  | accepted
  | overtaken  // the site is no longer at the version that was approved
  | refused(Error)
  | in_doubt(Error)  // it may have been made, or may yet be

pub fn Origin.commit(self, approved: Approved) -> Answer {
  body = json.encode(Proposal { after: approved.after, records: approved.change })
  answer =
    @api.send("/changes", web.Request { method: "POST", body: :json(body), effect: :repeatable })
  if is_success(answer) { return :accepted }
  if not answer.shows_not_done() { return :in_doubt(error_of(answer)) }
  if answer.status() == 409 { :overtaken } else { :refused(error_of(answer)) }
}

fn is_success(answer: web.SendResult) -> Bool { answer is :response(response) and response.ok() }

fn error_of(answer: web.SendResult) -> Error { Error { message: answer.describe() } }
