// What holds a group back from being published, and what the report then says.
import server/scenarios {
  Behavior, CommandResult, Peers, checkpoint, peer_address, remove_file, set_peer,
  set_peer_behavior,
}
import ../main { with_tool }
import ../releases { Draft, Pdf, write_release }
import ../stand_ins { StandIns }
import ./fixtures { grant_is_live, page_from, prepare_circle, prepare_grant, save_index }
import ./runs { expect_circle, expect_done, rehearsal_on_index, site_texts, tool }

with scenarios
with Peers = StandIns {}

// Publishes a release that has just this page, and expects the failure that holds its group back.
fn expect_held(draft: Draft, failure: Str) {
  before = Peers.version()
  write_release("r", [draft])
  run = tool("publish r")
  expect run.exit_code == 1 and run.stdout.starts_with("Live: 0 of 1 group\nHeld back:\n")
  expect run.stdout.lines()[3] == "    {failure}" and Peers.version() == before
}

// ## Servers

test "a draft that one server lacks holds back only what depends on it, until it appears" {
  with_tool(() => {
    prepare_grant()
    Peers.withheld_text = "grant/2.html"
    failure = "the draft of /check didn't appear on {peer_address("three")}: it responds 404"
    expect tool("publish grant") == CommandResult {
      exit_code: 1,
      stdout: """
        Live: 2 of 5 groups
          /form
          /news
        Held back:
          /apply, /check
            {failure}
          /cy/grant, /grant
            waits for /apply: {failure}
          /old
            waits for /apply: {failure}

        """,
    }

    expect Peers.text_at("/apply") == "" and Peers.text_at("/old") == "1 from base/1.html "

    Peers.withheld_text = none
    expect tool("publish grant") == CommandResult { stdout: grant_is_live }
  })
}

test "a page that one server doesn't serve isn't called live, and nothing links to it" {
  with_tool(() => {
    write_release("r", [Draft { address: "/a", links: ["/b"] }, Draft { address: "/b" }])
    Peers.broken_address = "/b"
    failure = "/b isn't confirmed on {peer_address("three")}: it responds 404"
    for _ in 0..2 {
      expect tool("publish r") == CommandResult {
        exit_code: 1,
        stdout: """
          Live: 0 of 2 groups
          Sent, but not confirmed:
            /b
              {failure}
          Held back:
            /a
              waits for /b: {failure}

          """,
      }
    }
  })
}

test "a damaged copy of a translation's draft holds back its group, until it's mended" {
  with_tool(() => {
    Peers.damaged_text = "r/0.cy.html"
    expect_held(
      Draft { address: "/a", welsh_revision: 1 },
      "the draft of /cy/a didn't appear on {peer_address("three")}: its copy is damaged",
    )

    Peers.damaged_text = none
    expect_done("publish r")
  })
}

test "a server that's down, or an origin that refuses, is named" {
  with_tool(() => {
    set_peer("two", :down)
    write_release("r", [Draft { address: "/a" }])
    run = tool("publish r")
    expect run.exit_code == 1 and run.stdout.contains("didn't appear on {peer_address("two")}: ")

    set_peer("two", :ok)
    set_peer_behavior("origin", Behavior { path: "/changes", response: :status(403) })
    expect_held(Draft { address: "/a" }, "the origin didn't make the change: answered 403")
    set_peer_behavior("origin", Behavior { path: "/drafts", response: :status(413) })
    expect_held(Draft { address: "/a" }, "the draft of /a wasn't uploaded: answered 413")
  })
}

// ## Links

test "a link outside the release has to be live on every server" {
  with_tool(() => {
    prepare_grant()
    expect_held(
      Draft { address: "/a", links: ["/typo"] },
      "/a leads to /typo, which isn't on the site",
    )

    Peers.broken_address = "/contact"
    expect_held(
      Draft { address: "/a", links: ["/contact"] },
      "/contact isn't confirmed on {peer_address("three")}: it responds 404",
    )
  })
}

test "a link to a redirect needs the page behind it to be live on every server" {
  with_tool(() => {
    write_release("base", [Draft { address: "/contact" }], [("/phone", "/contact")])
    expect_done("publish base")
    Peers.broken_address = "/contact"
    expect_held(
      Draft { address: "/a", links: ["/phone"] },
      "/contact isn't confirmed on {peer_address("three")}: it responds 404",
    )

    Peers.broken_address = none
    expect_done("publish r")
  })
}

test "a translated PDF waits for the page that release.json says it links to" {
  with_tool(() => {
    welsh = Pdf { language: "cy", address: "/cy/form", links: ["/cy/help"] }
    expect_held(
      Draft { address: "/form", pdfs: [welsh] },
      "/cy/form leads to /cy/help, which isn't on the site",
    )
  })
}

test "a group that's held back through another is told the first failure, and its group" {
  with_tool(() => {
    write_release("r", [
      Draft { address: "/a", links: ["/b"] },
      Draft { address: "/b", links: ["/c"] },
      Draft { address: "/c", links: ["/typo"] },
    ])
    expect tool("publish r").stdout
      .ends_with("  /a\n    waits for /c: /c leads to /typo, which isn't on the site\n")
  })
}

// ## Translations and revisions

test "an original can't leave its translation behind, even one from an earlier release" {
  with_tool(() => {
    write_release("base", [Draft { address: "/a", welsh_revision: 1 }])
    expect_done("publish base")
    expect_held(
      Draft { address: "/a", revision: 2, welsh_revision: 1 },
      "/a is at revision 2, but its cy translation is at 1",
    )
    expect_held(
      Draft { address: "/a", revision: 2 },
      "/a and /cy/a wouldn't have the same revision",
    )
  })
}

test "an original can't leave its second required translation behind" {
  with_tool(() => {
    gaelic = Pdf { language: "gd", address: "/gd/a" }
    write_release("base", [Draft { address: "/a", welsh_revision: 1, pdfs: [gaelic] }])
    expect tool("publish base").stdout == "Live: 1 of 1 group\n  /a, /cy/a, /gd/a\n"
    expect_held(
      Draft { address: "/a", revision: 2, welsh_revision: 2 },
      "/a and /gd/a wouldn't have the same revision",
    )
  })
}

test "an original and its translation stay tied when each is corrected alone" {
  with_tool(() => {
    write_release("base", [Draft { address: "/a", welsh_revision: 1 }])
    write_release("english", [Draft { address: "/a" }])
    write_release("welsh", [Draft { address: "/cy/a" }])
    for name in ["base", "english", "welsh"] { expect_done("publish {name}") }

    before = site_texts()
    if each(true, false) {
      write_release("r", [Draft { address: each("/a", "/cy/a"), revision: 2 }])
    } else {
      write_release("r", [], [("/cy/a", "/a")])
    }

    expect tool("publish r").stdout.ends_with(" wouldn't have the same revision\n")
    expect site_texts() == before

    // It takes a release that lists both to untie them.
    write_release("both", [Draft { address: "/a" }, Draft { address: "/cy/a" }])
    expect_done("publish both")
    expect_done("publish r")
  })
}

test "an old release can't replace newer guidance" {
  with_tool(() => {
    write_release("r", [Draft { address: "/a", revision: 2 }])
    write_release("later", [
      Draft { address: "/a", revision: 2 },
      Draft { address: "/b", revision: 2 },
    ])
    expect_done("publish r")
    expect_done("publish later")
    expect_held(Draft { address: "/a", revision: 2 }, "the later release later has replaced /a")
    expect_held(Draft { address: "/b" }, "/b would go back from revision 2 to 1")
  })
}

test "a changed release can't go below the revision that it replaced either" {
  with_tool(() => {
    write_release("base", [Draft { address: "/a", revision: 2 }])
    expect_done("publish base")

    // It may take back a revision of its own.
    for revision in [30, 3] {
      write_release("r", [Draft { address: "/a", revision }])
      expect_done("publish r")
    }

    expect_held(Draft { address: "/a" }, "/a would go back from revision 2 to 1")
  })
}

// ## Redirects

test "a page that's unrelated to a redirect still holds it back" {
  with_tool(() => {
    prepare_grant()
    remove_file("grant/4.html")
    expect tool("publish grant").stdout.ends_with(
      "  /old\n    waits for /news: /news can't be read: grant/4.html: no such file or folder\n"
    )
  })
}

test "a moved translation's redirect goes with its group, while another redirect is held back" {
  with_tool(() => {
    save_index([
      ("/cy/rates", [page_from("base", "Cyfraddau", partners: ["/rates"])]),
      ("/rates", [page_from("base", "Rates", partners: ["/cy/rates"])]),
      ("/old", [page_from("base", "Old")]),
    ])
    moved = Pdf { language: "cy", address: "/cy/cyfraddau" }
    write_release(
      "new",
      [
        Draft { address: "/rates", revision: 2, pdfs: [moved] },
        Draft { address: "/news", revision: 2, links: ["/typo"] },
      ],
      [("/cy/rates", "/cy/cyfraddau"), ("/old", "/rates")],
    )
    expect rehearsal_on_index("new") == CommandResult {
      exit_code: 1,
      stdout: """
        Would publish 3 of 5 addresses
          add /cy/cyfraddau
          retire /cy/rates (base)
          hold /news
          hold /old
          replace /rates (base)
        Problems:
          /news leads to /typo, which isn't on the site

        """,
    }
  })
}

test "no part of a circle of redirects is published" {
  with_tool(() => {
    write_release("base", [Draft { address: "/a" }, Draft { address: "/b" }])
    expect_done("publish base")

    (version, since) = (Peers.version(), checkpoint())
    write_release("r", [], [("/a", "/b"), ("/b", "/a")])
    expect_circle(tool("publish r"), ["/a", "/b"])
    expect Peers.version() == version and since.outgoing_calls("").is_empty()
  })
}

test "every redirect that would close a circle through live ones is held back" {
  with_tool(() => {
    prepare_circle()
    expect simulate(only: [], () => tool("publish tidy")) == CommandResult {
      exit_code: 1,
      stdout: """
        Live: 2 of 4 groups
          /d
          /c
        Held back:
          /a
            the redirect from /a would go round in a circle
          /b
            the redirect from /b would go round in a circle

        """,
    }
  })
}
