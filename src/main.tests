// These tests run the real main on a simulated machine. The stand-ins check the spec's rules at
// every change, in every test.
import server/scenarios {
  CommandResult, Peers, checkpoint, peer_address, remove_file, run_command, write_file,
}
import ./releases { Draft, write_release }
import ./stand_ins { StandIns, servers }

with scenarios
with Peers = StandIns {}

fn with_tool(story: fn()) {
  scenarios.run(main, autostart: false, settings: ["PUBLISH_TOKEN=placeholder"], story)
}

fn with_target(command: Str) -> Text {
  "{command} --wait 5s --origin {peer_address("origin")}"
    + servers.map(server => " --server {peer_address(server)}").join("")
}

fn tool(command: Str) -> CommandResult { run_command(with_target(command)) }

fn expect_done(command: Str) {
  run = tool(command)
  expect run == CommandResult { stdout: run.stdout }
}

// Publishes the site as it was before the grant, and writes the grant's release.
fn prepare_grant() {
  write_release("base", [Draft { address: "/contact" }, Draft { address: "/old" }])
  expect_done("publish base")
  write_grant()
}

// A bilingual start page, a circle of two, a form, a page that stands alone and a retired address.
fn write_grant() {
  write_release(
    "grant",
    [
      Draft { address: "/grant", links: ["/apply", "/contact"], welsh_revision: 1 },
      Draft { address: "/apply", links: ["/check", "/form"] },
      Draft { address: "/check", links: ["/apply"] },
      Draft { address: "/form" },
      Draft { address: "/news" },
    ],
    [("/old", "/grant")],
  )
}

// ## Planning

test "the plan lists the groups in order" {
  with_tool(() => {
    write_grant()
    expect run_command("plan grant") == CommandResult {
      stdout: """
        Release grant, in 5 groups:
          1. /form
          2. /apply, /check (after 1)
          3. /cy/grant, /grant (after 2)
          4. /news
          5. /old (last)
        These have to be live already: /contact

        """,
    }
  })
}

test "the plan shows each defect" {
  with_tool(() => {
    write_release("r", [
      Draft { address: "/a", revision: 2, welsh_revision: 1 },
      Draft { address: "/b" },
    ])
    remove_file("r/1.html")
    expect run_command("plan r") == CommandResult {
      exit_code: 1,
      stdout: """
        Release r, in 2 groups:
          1. /a, /cy/a
             ! /a is at revision 2, but its cy translation is at 1
          2. /b
             ! /b can't be read: r/1.html: no such file or folder

        """,
    }
  })
}

test "a release can't name a file outside its folder" {
  with_tool(() => {
    write_file("secret.html", "")
    page = `{"address":"/a","file":"../secret.html","revision":1}`
    write_file("r/release.json", `{"name":"r","hosts":["g.example"],"pages":[` + page + "]}")
    run = run_command("plan r")
    expect run.exit_code == 1 and run.stdout.contains("! /a can't be read")
  })
}

test "nothing begins without a sound manifest" {
  with_tool(() => {
    expect run_command("plan r")
      == CommandResult { exit_code: 2, stderr: "publisher: r: no such file or folder\n" }

    write_release("r", [Draft { address: "/a" }], [("/a", "/b")])
    expect run_command("plan r")
      == CommandResult { exit_code: 2, stderr: "publisher: release.json: /a is listed twice\n" }
  })
}

// ## Publishing

const grant_is_live = """
  Live: 5 of 5 groups
    /form
    /apply, /check
    /cy/grant, /grant
    /news
    /old

  """

test "a release goes live on every server, and publishing it again sends nothing" {
  with_tool(() => {
    prepare_grant()
    expect tool("publish grant") == CommandResult { stdout: grant_is_live }
    for server in servers { expect Peers.version_on(server, Clock.now()) == 2 + 5 }
    expect Peers.text_at("/form") == "1 from grant/3.html " and Peers.text_at("/old") == "-> /grant"

    since = checkpoint()
    expect tool("publish grant") == CommandResult { stdout: grant_is_live }
    expect since.outgoing_calls("PUT").is_empty() and since.outgoing_calls("POST").is_empty()
  })
}

test "a redirect waits until every server has every page" {
  with_tool(() => {
    prepare_grant()
    expect_done("publish grant")
    last = Peers.history[Peers.version()]
    expect last.changed == ["/old"] and last.slowest == Peers.version() - 1
  })
}
