// A delivery server, which is only ever read, and in the way that a reader would.
import system
import web
import ./links
import ./outage
import ./release { draft_id }
import ./site { Address, Content }

// `hosts` are the names that the site is served under.
pub type Server { pub readonly name: Text, api: web.Client, hosts: List<Text> }

// Why a server doesn't show what it should, so far.
pub data Lag {
  server: Text,
  reason: Text,
  version: Int? = none,  // set if the server isn't behind, and yet shows something else
}

pub Lag is Shown {
  fn text(self) -> Text { "{@server}: {@reason}" }
}

pub fn lag_for(fault: outage.Fault) -> Lag { Lag { server: fault.server, reason: fault.reason } }

// Calls aren't retried here, since the caller polls.
pub fn at(url: Url, timeout: Duration, hosts: [Text]) -> Server {
  Server { name: Str(url), api: web.Client { site: web.site(url), timeout }, hosts }
}

// Fails unless the server has an intact copy of the draft.
pub fn Server.check_draft(self, draft: Str) {
  claim if succeeds {
    any Server.get(server, _, _) returned response {
      server.name == @name and response.status == 200 and draft_id(response.body) == draft
    }
  }

  response = @get(draft, "/_drafts/{draft}")
  if response.status != 200 { fail @lag("it responds {response.status}") }
  if draft_id(response.body) != draft { fail @lag("its copy is damaged") }
}

// Fails unless the server has reached `version`, and returns the one that it's at.
pub fn Server.check_version(self, version: Int) -> Int {
  claim if succeeds {
    result >= version
      and any Server.get(server, _, _) returned response {
        server.name == @name and is_at_version(response, result)
      }
  }

  @reached(@get("/", "/"), version)
}

// Fails unless the server has reached `version` and serves `content` at the address. The content
// alone wouldn't do: a server that's behind could have the same page, and be about to remove it.
pub fn Server.check_served(self, address: Address, content: Content?, version: Int) -> Int {
  claim if succeeds {
    result >= version
      and any Server.get(server, _, _) returned response {
        server.name == @name and is_at_version(response, result) and @shows(response, content)
      }
  }

  response = @get(address, path_to(address) else fail @lag("it can't be asked for that address"))
  reached = @reached(response, version)
  if @mismatch(response, content) is some(reason) {
    fail Lag { server: @name, reason, version: reached }
  }

  reached
}

spec fn is_at_version(response: web.Response, version: Int) -> Bool {
  response.header("site-version") is some(header) and header.to_int() == version
}

spec fn Server.shows(self, response: web.Response, content: Content?) -> Bool {
  match content {
    none => response.status is 404 | 410
    some(:page(page)) => response.status == 200 and draft_id(response.body) == page.draft
    some(:redirect(redirect)) => response.status is 301 | 302 | 307 | 308
      and response.header("location") is some(location)
      and (location.percent_decode() == redirect.to or @is_url_for(location, redirect.to))
  }
}

fn Server.mismatch(self, response: web.Response, content: Content?) -> Text? {
  match (content, response.status) {
    (none, 404 | 410) => none
    (some(:page(page)), 200) => if draft_id(response.body) == page.draft {
      none
    } else {
      "it serves other bytes"
    }
    (some(:redirect(redirect)), 301 | 302 | 307 | 308) => {
      is_right = response.header("location") is some(location)
        and (location.percent_decode() == redirect.to or @is_url_for(location, redirect.to))
      if is_right { none } else { "it redirects somewhere else" }
    }
    (_, status) => "it responds {status}"
  }
}

// Whether it's a full URL for the address, at one of the site's hosts or at this server's own.
fn Server.is_url_for(self, location: Str, address: Address) -> Bool {
  if links.address_in_url(location, @hosts) == address { return true }

  // Another port of the same machine may be another server.
  (some(own), some(given)) = (Url.raw_parts(@name), Url.raw_parts(location)) else return false
  if given.port is not none | some(80 | 443) and given.port != own.port { return false }

  host = own.host else return false
  path = links.address_in_url(location, [host]) else return false
  path == address
    or own.path.trim_suffix("/").percent_decode() is some(root) and path == root + address
}

fn Server.reached(self, response: web.Response, version: Int) -> Int {
  reached = response.header("site-version")?.to_int()
    else fail @lag("it responds {response.status}, with no site-version")
  if reached < version { fail @lag("it's at version {reached}, and needs {version}") }
  reached
}

// `subject` is the draft or the address that's asked for.
fn Server.get(self, subject: Str, path: Url) -> web.Response {
  match outage.send(@name, subject, @api, path, web.Request { max_body: system.no_limit }) {
    :response(response) => response
    other => fail @lag(other.describe())
  }
}

fn Server.lag(self, reason: Str) -> Lag { Lag { server: @name, reason } }

// Returns none for an address that a URL can't name, which only the origin's index could list.
fn path_to(address: Address) -> Url? {
  if address == "/" { return "/" }
  path = try web.object_path("/", address.trim_prefix("/").trim_suffix("/"))
  if address.ends_with("/") { "{path}/" } else { path }
}
