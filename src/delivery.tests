import ./outage { Outages }
import ./site { Page, Redirect }

with Outages = outage.Ledger(timeout: 10s)

fn reply(status: u16, body: Str = "", version: Str = "3", location: Str = "") -> web.SendResult {
  web.reply(status, body, headers: [("site-version", version), ("location", location)])
}

// Returns why the server's answer doesn't confirm `content` at version 3.
fn lag_of(answer: web.SendResult, content: Content?) -> Text? {
  var http = web.FakeHttp { replies: [answer] }
  server = at("https://one.example/eu/", 10s, ["g.example"])
  with Http = edit http {
    _ = server.check_served("/a", content, 3) catch lag { return lag.reason }
  }

  none
}

fn draft_lag_of(answer: web.SendResult) -> Text? {
  var http = web.FakeHttp { replies: [answer] }
  server = at("https://one.example/eu/", 10s, ["g.example"])
  with Http = edit http {
    server.check_draft(draft_id("whole")) catch lag { return lag.reason }
  }

  none
}

test "a draft is confirmed only by an intact copy" {
  expect draft_lag_of(reply(200, "whole")) is none
  expect draft_lag_of(reply(200, each("", "whol", "whale", "whole\n"))) == "its copy is damaged"
  expect draft_lag_of(reply(404, "whole")) == "it responds 404"
}

test "a page is confirmed by its bytes and the server's version" {
  page = Content.page(Page { draft: draft_id("new"), revision: 1 })
  expect lag_of(reply(200, "new", each("3", "4")), page) is none
  expect lag_of(reply(200, "old"), page) == "it serves other bytes"
  expect lag_of(reply(404, "new"), page) == "it responds 404"
  expect lag_of(reply(200, "new", "2"), page) == "it's at version 2, and needs 3"
  expect lag_of(reply(200, "new", ""), page) == "it responds 200, with no site-version"
}

test "a redirect is confirmed by where it leads" {
  redirect = Content.redirect(Redirect { to: "/tŷ" })
  status: u16 = each(301, 302, 307, 308)
  expect lag_of(reply(status, location: "/t%C5%B7"), redirect) is none
  expect lag_of(reply(status, location: "/b"), redirect) == "it redirects somewhere else"
  expect lag_of(reply(200), redirect) == "it responds 200"

  other: u16 = each(300, 303, 304)
  expect lag_of(reply(other, location: "/t%C5%B7"), redirect) == "it responds {other}"
}

test "a server whose URL has a path may put that before the address" {
  redirect = Content.redirect(Redirect { to: "/b" })
  expect lag_of(reply(302, location: "https://one.example/eu/b"), redirect) is none
  location = each("https://one.example/us/b", "https://g.example/eu/b", "https://g.example", "")
  expect lag_of(reply(302, location: location), redirect) == "it redirects somewhere else"
}

test "a server that's broken doesn't confirm a removal" {
  expect lag_of(reply(404), none) is none
  expect lag_of(each(reply(200), reply(500), :timed_out), none) is not none
}

test "an address keeps its slashes" {
  (address, path) = each(("/", "/"), ("/a/b/", "/a/b/"), ("/cy/tŷ a", "/cy/t%C5%B7%20a"))
  expect path_to(address) is some(url) and Str(url) == path
}
