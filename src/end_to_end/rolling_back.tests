// `rollback`, against servers that work or lag. What it keeps for the pages that it restores is in
// restoring.tests.
import server/scenarios {
  Behavior, CommandResult, Peers, peer_address, run_command, set_peer_behavior, wait,
}
import ../main { with_tool }
import ../releases { Draft, page_in, write_json_release, write_release }
import ../stand_ins { StandIns }
import ./fixtures { grant_is_live, page_from, prepare_grant, redirect_from, save_index }
import ./runs { expect_done, no_record_of, rehearsal_on_index, site_texts, tool, with_target }

with scenarios
with Peers = StandIns {}

// ## Undoing a release

test "a rollback restores the site, and the release can then be published again" {
  with_tool(() => {
    prepare_grant()
    before = site_texts()
    expect_done("publish grant")
    expect tool("rollback grant") == CommandResult {
      stdout: """
        Rolled back: 5 of 5 groups
          /old
          /cy/grant, /grant
          /apply, /check
          /form
          /news

        """,
    }

    expect site_texts() == before

    expect_done("rollback grant")
    expect site_texts() == before
    expect tool("publish grant") == CommandResult { stdout: grant_is_live }
  })
}

test "an original and its translation go back together, and a later release's pages stay" {
  with_tool(() => {
    for revision in 1..=3 {
      shared = Draft { address: "/a", revision, welsh_revision: revision }
      write_release("r{revision}", [shared, Draft { address: "/{revision}", links: ["/a"] }])
      expect_done("publish r{revision}")
    }

    run = tool("rollback r2")
    expect run.exit_code == 1 and run.stdout.contains("the later release r3 has replaced /a")
    expect Peers.text_at("/2") == "" and Peers.text_at("/a").starts_with("3 ")

    expect_done("rollback r3")
    expect_done("rollback r2")
    expect Peers.text_at("/a").starts_with("1 ") and Peers.text_at("/cy/a").starts_with("1 ")
  })
}

test "a rollback that's tried too soon doesn't keep the later release from being rolled back" {
  with_tool(() => {
    // The later release replaces /a, which relies on the first release's other page.
    if each(true, false) {
      write_release("first", [Draft { address: "/a", welsh_revision: 1 }])
    } else {
      write_release("first", [
        Draft { address: "/a", links: ["/cy/a"] },
        Draft { address: "/cy/a", links: ["/a"] },
      ])
    }

    write_release("later", [Draft { address: "/a" }])
    expect_done("publish first")
    expect_done("publish later")
    run = tool("rollback first")

    expect_done("rollback later")
    expect_done("rollback first")
    expect site_texts().is_empty()
    expect run == CommandResult {
      exit_code: 1,
      stdout: """
        Rolled back: 0 of 2 groups
        Held back:
          /a
            the later release later has replaced /a
          /cy/a
            waits for /a: the later release later has replaced /a

        """,
    }
  })
}

test "a circle of redirects that's half live can be rolled back from its folder" {
  with_tool(() => {
    write_release("base", [Draft { address: "/a" }, Draft { address: "/b" }])
    write_release("r", [], [("/a", "/b")])
    for name in ["base", "r"] { expect_done("publish {name}") }

    write_release("r", [], [("/a", "/b"), ("/b", "/a")])
    expect_done("rollback r")
    expect Peers.text_at("/a") == "1 from base/0.html "
  })
}

test "a rollback brings back none of the redirects that would make a circle" {
  with_tool(() => {
    write_release(
      "one",
      [Draft { address: "/x" }, Draft { address: "/y" }],
      [("/a", "/x"), ("/b", "/y")],
    )
    write_release("r", [Draft { address: "/a" }, Draft { address: "/b" }])
    write_release("two", [], [("/x", "/b"), ("/y", "/a")])
    for name in ["one", "r", "two"] { expect_done("publish {name}") }

    expect simulate(only: [], () => tool("rollback r")) == CommandResult {
      exit_code: 1,
      stdout: """
        Rolled back: 0 of 2 groups
        Held back:
          /a
            the redirect from /a would go round in a circle
          /b
            the redirect from /b would go round in a circle

        """,
    }
  })
}

// ## Pages that are still linked to

test "a rollback keeps what another release links to, and all that that links to" {
  with_tool(() => {
    prepare_grant()
    write_release("advice", [Draft { address: "/advice", links: ["/check"] }])
    expect_done("publish grant")
    expect_done("publish advice")
    expect tool("rollback grant") == CommandResult {
      exit_code: 1,
      stdout: """
        Rolled back: 3 of 5 groups
          /old
          /cy/grant, /grant
          /news
        Held back:
          /apply, /check
            /advice is live and still links to /check
          /form
            waits for /apply: /advice is live and still links to /check

        """,
    }

    expect_done("rollback advice")
    expect_done("rollback grant")
    expect site_texts().keys().sorted() == ["/contact", "/old"]
  })
}

test "a page stays while a server that's behind still links to it" {
  with_tool(() => {
    write_release("r", [Draft { address: "/b" }])
    write_release("other", [Draft { address: "/a", links: ["/b"] }])
    expect_done("publish r")
    expect_done("publish other")
    Peers.stuck_at = Peers.version() + 1  // It gets the empty change that begins a rollback.
    for _ in 0..2 { expect tool("rollback other").exit_code == 1 }

    run = tool("rollback r")
    expect run.exit_code == 1 and Peers.text_at("/b") != ""
    expect run.stdout.contains("old pages may still be live on {peer_address("three")}: ")

    Peers.stuck_at = none
    expect_done("rollback r")
    expect_done("rollback other")
    expect site_texts().is_empty()
  })
}

fn publish_page_with_logo() {
  write_release("img", [page_in("/logo.png", "logo.png", "A logo")])
  write_release("pg", [page_in("/q", "q.html", `<p style="background:url(/logo.png)">`)])
  for name in ["img", "pg"] { expect_done("publish {name}") }
}

fn expect_logo_is_kept() {
  run = tool("rollback img")
  expect run.exit_code == 1 and run.stdout.ends_with(" /q is live and still links to /logo.png\n")
  expect Peers.text_at("/logo.png") == "A logo"
}

test "a rollback keeps a picture while a live page's style uses it" {
  with_tool(() => {
    publish_page_with_logo()
    expect_logo_is_kept()

    for name in ["pg", "img"] { expect_done("rollback {name}") }
    expect site_texts().is_empty()
  })
}

test "a page that went live without its style's links gains them when it's published again" {
  with_tool(() => {
    publish_page_with_logo()
    var record = Peers.history[2].records["/q"]
    if edit record.editions[0].content is :page(page) { page.links.clear() }
    Peers.history[2].records["/q"] = record

    expect_done("publish pg")
    expect_logo_is_kept()
  })
}

// ## Servers that are behind

test "a rollback doesn't bring back a page whose draft a server has lost" {
  with_tool(() => {
    for name in ["base", "r"] {
      write_release(name, [Draft { address: "/a" }])
      expect_done("publish {name}")
    }

    Peers.withheld_text = "base/0.html"
    expect tool("rollback r").stdout
      .ends_with("the draft of /a didn't appear on {peer_address("three")}: it responds 404\n")
    expect Peers.text_at("/a") == "1 from r/0.html "

    Peers.withheld_text = none
    expect_done("rollback r")
  })
}

test "a rollback that a server never showed isn't called done the next time either" {
  with_tool(() => {
    write_release("r", [Draft { address: "/a" }])
    expect_done("publish r")
    Peers.stuck_at = Peers.version() + 1  // It gets the empty change that begins a rollback.
    for _ in 0..2 {
      expect tool("rollback r").stdout.starts_with("Rolled back: 0 of 1 group\nSent, but not")
    }
  })
}

test "a rollback isn't done while a server has its page, at an address that's since been reused" {
  with_tool(() => {
    write_release("r", [Draft { address: "/a", links: ["/b"] }, Draft { address: "/b" }])
    write_release("later", [Draft { address: "/b" }])
    expect_done("publish r")
    Peers.stuck_at = Peers.version() + 2  // It gets the empty change, and the removal of /a.
    for command in ["rollback r", "publish later"] { expect tool(command).exit_code == 1 }

    expect Peers.text_on("three", "/b") == "1 from r/1.html "
    expect tool("rollback r") == CommandResult {
      exit_code: 1,
      stdout: """
        Rolled back: 0 of 1 group
        Sent, but not confirmed:
          /a
            old pages may still be live on {peer_address("three")}: it's at version 4, and needs 6

        """,
    }

    Peers.stuck_at = 6
    expect_done("rollback r")
  })
}

test "wherever a server stalls, a rollback is done only if no reader can get the release" {
  with_tool(() => {
    drafts = [
      Draft { address: "/a", links: ["/b"] },
      Draft { address: "/b", links: ["/c"] },
      Draft { address: "/c" },
    ]
    reused = drafts.filter(_ => each(true, false))
    write_release("r", drafts)
    write_release("later", reused.map(draft => Draft { address: draft.address }))
    expect_done("publish r")

    Peers.stuck_at = Peers.version() + each(0..=4)
    for command in ["rollback r", "publish later"] { _ = run_command(with_target(command, 1s)) }
    run = run_command(with_target("rollback r", 1s))
    expect run.exit_code != 0
      or drafts.all(draft => not Peers.text_on("three", draft.address).contains("from r/"))
  })
}

// ## When it can't begin

test "a rollback that finds nothing is an error, but one that's repeated isn't" {
  with_tool(() => {
    for name in ["a", "aa"] { write_release(name, [Draft { address: "/x" }]) }
    expect_done("publish a")
    expect tool("rollback aa") == no_record_of("aa")
    expect Peers.text_at("/x") == "1 from a/0.html "

    for _ in 0..2 {
      expect tool("rollback a") == CommandResult { stdout: "Rolled back: 1 of 1 group\n  /x\n" }
    }
  })
}

test "the origin has no record of a release that was all held back" {
  with_tool(() => {
    write_release("r", [Draft { address: "/a", links: ["/b"] }, Draft { address: "/b" }])
    Peers.withheld_text = "r/1.html"
    expect tool("publish r").exit_code == 1
    expect tool("rollback r") == no_record_of("r")
  })
}

test "a change that arrives after the rollback isn't made" {
  with_tool(() => {
    write_release("r", [Draft { address: "/a" }])
    set_peer_behavior("origin", Behavior { path: "/changes", response: :late(20s) })
    run = tool("publish r")
    expect run.exit_code == 1 and run.stdout.contains("Sent, but not confirmed:\n  /a\n")
    expect tool("rollback r").exit_code == 2

    set_peer_behavior("origin", Behavior { path: "/changes" })
    expect tool("rollback r") == no_record_of("r")
    wait(1m)
    expect site_texts().is_empty()
  })
}

test "a rollback can't begin if the origin refuses changes, or doesn't know the release" {
  with_tool(() => {
    for name in ["r", "other"] { write_release(name, [Draft { address: "/a" }]) }
    expect_done("publish r")
    (name, status) = each(("r", 403), ("other", 503))
    set_peer_behavior("origin", Behavior { path: "/changes", response: :status(status) })
    run = tool("rollback {name}")
    expect run == CommandResult { exit_code: 2, stderr: run.stderr }
      and run.stderr.starts_with("publisher: the origin isn't taking changes: ")
  })
}

// ## Rehearsing a rollback

test "a rehearsal says what a rollback would remove and restore, without the pages' files" {
  with_tool(() => {
    save_index([
      ("/contact", [page_from("base", "Contact")]),
      ("/boiler", [page_from("base", "Boiler"), redirect_from("grant", "/heating")]),
      ("/rates", [page_from("base", "Old rates"), page_from("grant", "Rates", 2, ["/heating"])]),
      ("/form.txt", []),
      ("/heating", [page_from("grant", "Heating", 1, ["/rates"])]),
    ])
    write_json_release(
      "grant",
      `"pages":[{"address":"/rates","file":"rates.html","revision":2},`
        + `{"address":"/heating","file":"heating.html","revision":1}],`
        + `"redirects":[{"from":"/boiler","to":"/heating"}]`,
    )
    expect rehearsal_on_index("r --rollback") == CommandResult {
      stdout: """
        Would roll back 4 of 4 addresses
          restore /boiler (base)
          keep /form.txt
          remove /heating
          restore /rates (base)

        """,
    }
  })
}

test "a rehearsal lists all that keeps a rollback from being finished" {
  with_tool(() => {
    save_index([
      ("/b", [page_from("grant", "B")]),
      ("/d", [page_from("grant", "D")]),
      ("/e", [page_from("grant", "E")]),
      ("/a", [page_from("grant", "A", 1, ["/b"])]),
      ("/c", [page_from("grant", "C", 1, ["/d"]), page_from("news", "New C", 2)]),
      ("/n", [page_from("news", "N", 1, ["/a"])]),
      ("/short", [redirect_from("news", "/a")]),
    ])
    write_json_release("grant", `"pages":[]`)
    expect rehearsal_on_index("r --rollback") == CommandResult {
      exit_code: 1,
      stdout: """
        Would roll back 1 of 5 addresses
          hold /a
          hold /b
          hold /c
          hold /d
          remove /e
        Problems:
          /n is live and still links to /a
          /short is live and still links to /a
          the later release news has replaced /c

        """,
    }
  })
}
