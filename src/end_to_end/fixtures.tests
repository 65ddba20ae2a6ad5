// The releases and saved indexes that tests on several topics start from.
import json
import server/scenarios { Peers, write_file }
import ../release
import ../releases { Draft, write_release }
import ../site { Edition, Page, Record, Redirect, Site }
import ../stand_ins { StandIns }
import ./runs { expect_done }

with scenarios
with Peers = StandIns {}

// ## Releases

// Publishes the site as it was before the grant, and writes the grant's release.
pub fn prepare_grant() {
  write_release("base", [Draft { address: "/contact" }, Draft { address: "/old" }])
  expect_done("publish base")
  write_grant()
}

// A bilingual start page, a circle of two, a form, a page that stands alone and a retired address.
pub fn write_grant() {
  write_release(
    "grant",
    [
      Draft { address: "/grant", links: ["/apply", "/contact"], welsh_revision: 1 },
      Draft { address: "/apply", links: ["/check", "/form"] },
      Draft { address: "/check", links: ["/apply"] },
      Draft { address: "/form" },
      Draft { address: "/news" },
    ],
    [("/old", "/grant")],
  )
}

pub const grant_is_live = """
  Live: 5 of 5 groups
    /form
    /apply, /check
    /cy/grant, /grant
    /news
    /old

  """

// Publishes pages at /a, /b and /c, and writes a release that would make a circle with the live
// redirects from /x and /y.
pub fn prepare_circle() {
  pages = [Draft { address: "/a" }, Draft { address: "/b" }, Draft { address: "/c" }]
  write_release("base", pages, [("/x", "/b"), ("/y", "/a")])
  expect_done("publish base")
  write_release("tidy", [Draft { address: "/d" }], [("/a", "/x"), ("/b", "/y"), ("/c", "/d")])
}

// /old is a page, /via is a redirect and /short is empty.
pub fn prepare_retirement() {
  write_release("base", [Draft { address: "/old" }], [("/via", "/old")])
  expect_done("publish base")
  write_release(
    "r",
    [Draft { address: "/a" }, Draft { address: "/b" }, Draft { address: "/c" }],
    [("/old", "/a"), ("/via", "/a"), ("/short", "/a")],
  )
}

// ## An index in site.json, for a rehearsal to read

pub fn page_from(
  name: Str,
  text: Str,
  revision: Int = 1,
  links: List<Text> = [],
  partners: List<Text> = [],
  media_type: Str = "text/html; charset=utf-8",
) -> Edition {
  page = Page { draft: release.draft_id(text), revision, media_type, links, partners }
  Edition { release: name, content: :page(page) }
}

pub fn redirect_from(name: Str, to: Str) -> Edition {
  Edition { release: name, content: :redirect(Redirect { to }) }
}

// Saves an index with these editions, oldest first. The grant emptied any address that has none.
pub fn save_index(histories: [(Str, List<Edition>)]) {
  var index = Site { version: histories.size, records: Map() }
  for at, (address, editions) in histories {
    changed_by = editions.last()?.release else "grant"
    index.records[address] = Record { editions, since: at + 1, changed_by }
  }

  write_file("site.json", json.encode(index))
}
