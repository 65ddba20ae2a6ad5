// Runs that end early, because they're interrupted or a server has stopped working.
import server/scenarios {
  Behavior, Peers, checkpoint, peer_address, set_peer, set_peer_behavior, start_command, wait,
  write_file,
}
import ../main { with_tool }
import ../release
import ../releases { Draft, write_release }
import ../site { Change, Record }
import ../stand_ins { Outage, Snapshot, StandIns, Symptom }
import ./fixtures { page_from }
import ./runs { expect_done, finished_in, site_texts, with_target }

with scenarios
with Peers = StandIns {}

test "an interrupted run says how far it got" {
  with_tool(() => {
    write_release("r", [Draft { address: "/a" }, Draft { address: "/b" }], [("/old", "/a")])
    Peers.withheld_text = "r/1.html"
    process = start_command(with_target("publish r"))
    wait(3s)
    process.signal(:int)
    expect process.wait_for_exit(1s) == 130
    expect process.stdout() == """
      Live: 1 of 3 groups
        /a
      Held back:
        /b
          the run was interrupted
        /old
          the run was interrupted

      """
  })
}

test "an origin that hangs is given up on once, and not once for each group" {
  with_tool(() => {
    write_release("r", List.filled_by(10, at => Draft { address: "/{at}" }))
    Peers.lags["three"] = 3s
    process = start_command(with_target("publish r"))
    wait(1s)
    set_peer("origin", :stall)
    expect process.wait_for_exit(2m) == 1
    expect process.stdout().count("the origin didn't say whether it made the change") == 1
    expect process.stdout().count("the origin didn't make the change") == 9
  })
}

test "what every server has shown is called live, even if the origin has gone down since" {
  with_tool(() => {
    write_release("r", [Draft { address: "/a" }])
    Peers.stuck_at = 0
    process = start_command(with_target("publish r"))
    wait(1s)
    set_peer("origin", :down)
    Peers.stuck_at = none
    expect process.wait_for_exit(1m) == 0 and process.stdout() == "Live: 1 of 1 group\n  /a\n"
  })
}

// ## A server that has stopped working

// None links to another.
fn write_bilingual_pages(name: Str, count: Size) {
  write_release(name, List.filled_by(count, at => Draft { address: "/{at}", welsh_revision: 1 }))
}

// Expects the command to give up within 90 s of the outage's start, and to name it for each group
// that isn't done.
fn expect_prompt_report(command: Str, outage: Outage) {
  Peers.outage = outage
  process = start_command(with_target(command))
  while Peers.outage?.began is none { expect process.wait_for_exit(1s) is none }
  expect process.wait_for_exit(89s) == 1

  names: List<Text> = match (outage.peer, outage.part) {
    ("origin", "POST") => ["the origin didn't "]
    ("origin", _) => [" wasn't uploaded: ", "the origin didn't "]
    (server, _) => [peer_address(server)]
  }

  failures = process.stdout().lines().filter(line => line.starts_with("    "))
  expect not failures.is_empty() and failures.all(line => names.any(name => line.contains(name)))
}

test "a publish reports a failing server within 90 s" {
  set_time_limit(120s)
  with_tool(() => {
    write_bilingual_pages("r", 73)
    expect_prompt_report(
      "publish r",
      each(
        Outage { peer: "two" },
        Outage { peer: "origin", part: "PUT" },
        Outage { peer: "origin", part: "POST" },
        Outage { peer: "origin", part: "POST", symptom: :maintenance },
      ),
    )
  })
}

test "a rollback reports a failing server within 90 s, even if its empty change fails" {
  set_time_limit(120s)
  with_tool(() => {
    write_bilingual_pages("r", 73)
    expect_done("publish r")
    before = site_texts()
    expect_prompt_report(
      "rollback r",
      each(
        Outage { peer: "two" },
        Outage { peer: "origin", part: "POST", spared: 1 },
        Outage { peer: "origin", part: "POST", spared: 1, symptom: :maintenance },
        Outage { peer: "origin", part: "POST" },
        Outage { peer: "origin", part: "POST", symptom: :maintenance },
      ),
    )
    expect site_texts() == before
  })
}

// With healthy servers these runs would take two minutes, so they can't just work through the rest.
test "however and whenever a server stops working, the report comes within 90 s" {
  set_time_limit(300s)
  with_tool(() => {
    write_release("r", List.filled_by(40, at => Draft { address: "/{at}" }))
    (command, outage) = each(
      ("publish r", Outage { peer: "two" }),
      ("publish r --jobs 1", Outage { peer: "one", part: "_drafts", spared: 5 }),
      ("publish r", Outage { peer: "one", spared: 42 }),
      ("publish r --jobs 2", Outage { peer: "origin", part: "PUT", spared: 3 }),
      ("publish r", Outage { peer: "origin", part: "POST", spared: 3 }),
      ("publish r", Outage { peer: "origin", spared: 10 }),
      ("publish r", Outage { peer: "origin", spared: 45 }),
      ("rollback r", Outage { peer: "two" }),
      ("rollback r", Outage { peer: "one", spared: 42 }),
      ("rollback r", Outage { peer: "origin", part: "POST", spared: 3 }),
    )
    if command == "rollback r" { expect_done("publish r") }

    Peers.change_delay = 3s
    expect_prompt_report(command, Outage { ..outage, symptom: each(Symptom.all) })
  })
}

test "once the origin has stopped, a change that's in doubt is looked for, but isn't sent again" {
  with_tool(() => {
    write_release("r", [Draft { address: "/a" }, Draft { address: "/b" }])
    Peers.outage = Outage { peer: "origin", part: "POST" }
    process = start_command(with_target("publish r --jobs 1"))

    // By then one group's change has timed out, and the other's is on its way. The site moves on,
    // by that change or by somebody else's.
    wait(50s)
    is_made = each(true, false)
    var records = Change()
    if is_made {
      editions = [page_from("r", "1 from r/1.html ")]
      records["/b"] = Record { editions, since: 1, changed_by: "r" }
    }

    Peers.history.push(Snapshot { records, at: Clock.monotonic() })
    Peers.outage = Outage { peer: "origin", part: `"after":0` }

    expect process.wait_for_exit(1m) == 1 and Peers.version() == 1
    expect process.stdout().contains(
      if is_made {
        "Live: 1 of 2 groups\n  /b\n"
      } else {
        "  /b\n    the origin didn't make the change"
      }
    )
  })
}

test "once the index can't be read again, no more changes are sent" {
  with_tool(() => {
    write_release("r", [Draft { address: "/a" }, Draft { address: "/b" }])
    Peers.withheld_text = "r/1.html"
    set_peer_behavior("origin", Behavior { path: "/changes", response: :status(409) })
    Peers.outage = Outage { peer: "origin", part: "GET", symptom: :overload, spared: 1, length: 2s }
    process = start_command(with_target("publish r", 30s))
    wait(10s)

    since = checkpoint()
    Peers.withheld_text = none
    expect process.wait_for_exit(1m) == 1 and since.outgoing_calls("POST").is_empty()
    expect process.stdout().ends_with("  /b\n    the origin didn't make the change: answered 503\n")
  })
}

test "pages that share one draft don't each wait for it to fail" {
  with_tool(() => {
    write_release("r", List.filled_by(80, at => Draft { address: "/{at}" }))
    for at in 0..80 { write_file("r/{at}.html", "Coming soon") }
    expect_prompt_report("publish r", Outage { peer: each("two", "origin"), spared: 1 })
  })
}

test "a brief outage is ridden out" {
  set_time_limit(120s)
  with_tool(() => {
    write_bilingual_pages("r", 10)
    outage = each(
      Outage { peer: "two", length: 19s, symptom: :hang },
      Outage { peer: "two", length: 19s, symptom: :overload },
      Outage { peer: "two", length: 19s, symptom: :slow_gateway },
      Outage { peer: "origin", length: 29s, symptom: :hang },
      Outage { peer: "origin", length: 14s, symptom: :maintenance },
      Outage { peer: "origin", length: 300ms, symptom: :overload },
    )
    spared = each(1, 24)
    for command in ["publish r", "rollback r"] {
      Peers.outage = Outage { ..outage, spared: if command == "publish r" { spared } else { 3 } }
      expect start_command(with_target(command, 30s)).wait_for_exit(2m) == 0
      expect Peers.outage?.began is not none
    }
  })
}

test "one failing draft, page or change holds back only its group and what waits for that" {
  set_time_limit(120s)
  with_tool(() => {
    write_release("base", [Draft { address: "/contact" }])
    expect_done("publish base")

    // Many pages link to /contact, and a chain keeps the run going for longer than any failure.
    linkers = List.filled_by(20, at => Draft { address: "/link{at}", links: ["/contact"] })
    chain = List.filled_by(8, at => Draft { address: "/{at}", links: ["/{min(at + 1, 7)}"] })
    first = [Draft { address: "/bad", welsh_revision: 1 }, Draft { address: "/x", links: ["/bad"] }]
    wanted = releases.written_release("r", first + linkers + chain, [])

    with_bad: List<Text> = ["/bad", "/cy/bad", "/x"]
    (peer, part, held) = each(
      ("origin", "from r/0.", with_bad),
      ("origin", `"/cy/bad"`, with_bad),
      ("two", "_drafts/{release.draft_id(wanted["/bad"])}", with_bad),
      ("two", "/bad", with_bad),
      ("two", "GET/contact", linkers.map(linker => copy linker.address)),
    )
    Peers.outage = Outage { peer, part, symptom: each(Symptom.hang, Symptom.maintenance) }
    Peers.change_delay = 5s

    process = start_command(with_target("publish r --jobs {each(1, 8)}"))
    expect process.wait_for_exit(10m) == 1
    expect finished_in(process.stdout()).sorted()
      == wanted.keys().filter(address => not held.has(address)).sorted()
  })
}
