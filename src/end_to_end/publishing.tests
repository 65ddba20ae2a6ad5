// `publish`, when the release is sound.
import server/scenarios { CommandResult, Peers, checkpoint, peer_address, run_command, set_peer }
import ../main { with_tool }
import ../releases { Draft, write_release }
import ../stand_ins { StandIns, servers }
import ./fixtures { grant_is_live, prepare_grant, write_grant }
import ./runs { expect_done, rehearsal_at_origin, tool, with_target }

with scenarios
with Peers = StandIns {}

test "a release goes live on every server, and publishing it again sends nothing" {
  with_tool(() => {
    prepare_grant()
    expect tool("publish grant") == CommandResult { stdout: grant_is_live }
    for server in servers { expect Peers.version_on(server) == 2 + 5 }
    expect Peers.text_at("/form") == "1 from grant/3.html " and Peers.text_at("/old") == "-> /grant"

    since = checkpoint()
    expect tool("publish grant") == CommandResult { stdout: grant_is_live }
    expect since.outgoing_calls("PUT").is_empty() and since.outgoing_calls("POST").is_empty()
  })
}

test "a release that has nothing in it is still a publish, and not a rollback" {
  with_tool(() => {
    write_release("r", [Draft { address: "/a" }])
    expect_done("publish r")

    write_release("r", [])
    expect rehearsal_at_origin("r") == CommandResult { stdout: "Would publish 0 of 0 addresses\n" }
    expect tool("publish r") == CommandResult { stdout: "Live: 0 of 0 groups\n" }
    expect Peers.text_at("/a") == "1 from r/0.html "
  })
}

test "a redirect waits until every server has every page" {
  with_tool(() => {
    prepare_grant()
    expect_done("publish grant")
    last = Peers.history[Peers.version()]
    expect last.changed == ["/old"] and last.slowest == Peers.version() - 1
  })
}

test "a page is confirmed by every server that's named, whichever is the slowest" {
  with_tool(() => {
    Peers.lags[each("one", "two")] = 2s
    write_release("r", [Draft { address: "/a", links: ["/b"] }, Draft { address: "/b" }])
    for command in ["publish r", "rollback r"] {
      expect_done(command)
      for server in servers { expect Peers.version_on(server) == Peers.version() }
    }
  })
}

test "drafts go up at the same time, as far as --jobs allows" {
  with_tool(() => {
    write_release("r", List.filled_by(8, at => Draft { address: "/{at}" }))
    set_peer("origin", :slow(1s))
    (jobs, rounds) = each((8, 1), (4, 2), (1, 8))
    expect_done("publish r --jobs {jobs}")

    times = Peers.drafts.values().map(draft => draft.1).sorted()
    expect 1s * (rounds - 1) <= times[7] - times[0] < 1s * rounds
  })
}

test "a slow server can be given longer for each call" {
  with_tool(() => {
    write_release("r", [Draft { address: "/a" }])
    set_peer(each("origin", "two"), :slow(15s))
    expect tool("publish r").exit_code != 0
    expect_done("publish r --timeout 20s")
  })
}

test "publishing can't begin without the origin, the token or a server" {
  with_tool(() => {
    write_grant()
    origin = peer_address("origin")
    expect run_command("publish grant --origin {origin}").exit_code == 2
    expect run_command("publish grant --origin {origin} --server nowhere")
      == CommandResult { exit_code: 2, stderr: "publisher: nowhere isn't an http or https URL\n" }
    expect tool("PUBLISH_TOKEN=wrong publish grant")
      == CommandResult { exit_code: 2, stderr: "publisher: can't read the origin: answered 401\n" }
  })
}

// ## Confirming a redirect

test "a temporary redirect is confirmed, if it leads to the right page on every server" {
  with_tool(() => {
    Peers.redirect_status = each(302, 307)
    write_release("r", [Draft { address: "/new" }], [("/old", "/new")])
    if each(true, false) {
      Peers.wrong_location = "/elsewhere"
      expect tool("publish r") == CommandResult {
        exit_code: 1,
        stdout: """
          Live: 1 of 2 groups
            /new
          Sent, but not confirmed:
            /old
              /old isn't confirmed on {peer_address("three")}: it redirects somewhere else

          """,
      }

      Peers.wrong_location = none
    }

    expect tool("publish r") == CommandResult { stdout: "Live: 2 of 2 groups\n  /new\n  /old\n" }
  })
}

test "a redirect that's a full URL is confirmed, for publishing and rolling back" {
  with_tool(() => {
    Peers.redirect_status = 302
    Peers.location = each("https://guidance.examplePATH", "http://OWNPATH")
    write_release("r", [Draft { address: "/new" }], [("/old", "/new")])
    expect tool("publish r") == CommandResult { stdout: "Live: 2 of 2 groups\n  /new\n  /old\n" }

    write_release("linker", [Draft { address: "/a", links: ["/old"] }])
    write_release("cover", [Draft { address: "/old" }])
    for command in ["publish linker", "publish cover", "rollback cover"] { expect_done(command) }
  })
}

// Ways to write what comes before a path, and whether they name this site.
table Prefix   | url: Str                                 | is_right: Bool {
  bare         | ""                                       | true
  secure       | "https://guidance.example"               | true
  spelled      | "HTTP://Guidance.Example.:8080"          | true
  own          | "http://OWN"                             | true
  own_secure   | "https://127.0.0.1"                      | true
  other_server | "http://127.0.0.1:1"                     | false
  other_host   | "https://other.example"                  | false
  longer       | "https://guidance.example.other.example" | false
  below        | "https://www.guidance.example"           | false
  user         | "https://guidance.example@other.example" | false
  in_query     | "https://other.example?guidance.example" | false
  other_scheme | "ftp://guidance.example"                 | false
  folder       | "https://guidance.example/in"            | false
}

test "a redirect is confirmed just if it names the right address on this site" {
  with_tool(() => {
    (prefix, path) =
      (each(Prefix.all), each("/a/t%C5%B7", "/a/t%c5%b7", "/a/t%C5%B7/", "/A/t%C5%B7"))
    Peers.location = prefix.url + path
    write_release("r", [Draft { address: "/a/tŷ" }], [("/old", "/a/tŷ")])

    run = run_command(with_target("publish r", 1s))
    if prefix.is_right and path.percent_decode() == "/a/tŷ" {
      expect run.exit_code == 0
    } else {
      expect run.exit_code == 1 and run.stdout.ends_with(": it redirects somewhere else\n")
    }
  })
}
