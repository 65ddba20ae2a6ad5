// A delivery server, which is only ever read, and in the way that a reader would.
import system
import web
import ./release { draft_id }
import ./site { Address, Content }

pub type Server { pub readonly name: Text, api: web.Client }

// Why a server doesn't show what it should, so far.
pub data Lag {
  server: Text,
  reason: Text,
  version: Int? = none,  // set if the server isn't behind, and yet shows something else
}

pub Lag is Shown {
  fn text(self) -> Text { "{@server}: {@reason}" }
}

// Calls aren't retried here, since the caller polls.
pub fn at(url: Url, timeout: Duration) -> Server {
  Server { name: Str(url), api: web.Client { site: web.site(url), timeout } }
}

// Fails unless the server has an intact copy of the draft.
pub fn Server.check_draft(self, draft: Str) {
  claim if succeeds {
    any Server.get(server, _) returned response {
      server.name == @name and response.status == 200 and draft_id(response.body) == draft
    }
  }

  response = @get("/_drafts/{draft}")
  if response.status != 200 { fail @lag("it responds {response.status}") }
  if draft_id(response.body) != draft { fail @lag("its copy is damaged") }
}

// Fails unless the server has reached `version`, and returns the one that it's at.
pub fn Server.check_version(self, version: Int) -> Int {
  claim if succeeds {
    result >= version
      and any Server.get(server, _) returned response {
        server.name == @name and is_at_version(response, result)
      }
  }

  @reached(@get("/"), version)
}

// Fails unless the server has reached `version` and serves `content` at the address. The content
// alone wouldn't do: a server that's behind could have the same page, and be about to remove it.
pub fn Server.check_served(self, address: Address, content: Content?, version: Int) -> Int {
  claim if succeeds {
    result >= version
      and any Server.get(server, _) returned response {
        server.name == @name and is_at_version(response, result) and shows(response, content)
      }
  }

  response = @get(path_to(address) else fail @lag("it can't be asked for that address"))
  reached = @reached(response, version)
  if mismatch(response, content) is some(reason) {
    fail Lag { server: @name, reason, version: reached }
  }

  reached
}

spec fn is_at_version(response: web.Response, version: Int) -> Bool {
  response.header("site-version") is some(header) and header.to_int() == version
}

spec fn shows(response: web.Response, content: Content?) -> Bool {
  match content {
    none => response.status is 404 | 410
    some(:page(page)) => response.status == 200 and draft_id(response.body) == page.draft
    some(:redirect(redirect)) => response.status is 301 | 302 | 307 | 308
      and response.header("location")?.percent_decode() == redirect.to
  }
}

fn mismatch(response: web.Response, content: Content?) -> Text? {
  match (content, response.status) {
    (none, 404 | 410) => none
    (some(:page(page)), 200) => if draft_id(response.body) == page.draft {
      none
    } else {
      "it serves other bytes"
    }
    (some(:redirect(redirect)), 301 | 302 | 307 | 308) => {
      location = response.header("location")?.percent_decode()
      if location == redirect.to { none } else { "it redirects somewhere else" }
    }
    (_, status) => "it responds {status}"
  }
}

fn Server.reached(self, response: web.Response, version: Int) -> Int {
  reached = response.header("site-version")?.to_int()
    else fail @lag("it responds {response.status}, with no site-version")
  if reached < version { fail @lag("it's at version {reached}, and needs {version}") }
  reached
}

fn Server.get(self, path: Url) -> web.Response {
  match @api.send(path, web.Request { max_body: system.no_limit }) {
    :response(response) => response
    other => fail @lag(other.describe())
  }
}

fn Server.lag(self, reason: Str) -> Lag { Lag { server: @name, reason } }

// Returns none for an address that a URL can't name, which only the origin's index could list.
fn path_to(address: Address) -> Url? {
  if address == "/" { return "/" }
  path = try web.object_path("/", address.trim_prefix("/").trim_suffix("/"))
  if address.ends_with("/") { "{path}/" } else { path }
}
