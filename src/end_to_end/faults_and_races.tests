// Runs whose calls are lost or late, that are killed, or that race with other runs.
import tasks
import server/scenarios { CommandResult, Peers, set_peer, start_command, wait }
import ../main { with_tool }
import ../releases { Draft, Pdf, write_release }
import ../stand_ins { StandIns }
import ./fixtures { prepare_retirement }
import ./runs { expect_done, expect_truthful, finished_in, site_texts, tool, with_target }

with scenarios
with Peers = StandIns {}

// ## Faults

// A smaller release than the grant, with one group of each kind.
fn prepare_small() {
  write_release("base", [Draft { address: "/old" }])
  expect_done("publish base")
  write_release(
    "small",
    [Draft { address: "/a", links: ["/b"], welsh_revision: 1 }, Draft { address: "/b" }],
    [("/old", "/a")],
  )
}

fn expect_small_is_live() {
  expect Peers.text_at("/old") == "-> /a" and site_texts().size == 4
  redirected = Peers.history.find_last_where(snapshot => snapshot.changed.has("/old"))
  expect redirected is some(at) and Peers.history[at].slowest == at - 1
}

test "whatever fails in a publish, the rules hold and the next run finishes it" {
  set_time_limit(120s)
  with_tool(() => {
    prepare_small()
    simulate(() => {
      run = tool("publish small")
      expect_truthful(run)
      expect finished_in(run.stdout).all(address => Peers.text_at(address) != "")
    })

    expect_done("publish small")
    expect_small_is_live()
    expect Peers.version() == 1 + 3  // No group was sent twice.
  })
}

test "whatever fails in a rollback, the rules hold and the next run finishes it" {
  set_time_limit(120s)
  with_tool(() => {
    prepare_small()
    before = site_texts()
    expect_done("publish small")
    simulate(() => expect_truthful(tool("rollback small")))

    expect_done("rollback small")
    expect site_texts() == before
  })
}

test "whatever fails as a revised translation moves, the rules hold and it can be undone" {
  set_time_limit(120s)
  with_tool(() => {
    write_release("base", [Draft { address: "/a", welsh_revision: 1 }])
    expect_done("publish base")
    before = site_texts()

    moved = Pdf { language: "cy", address: "/moved" }
    write_release("r", [Draft { address: "/a", revision: 2, pdfs: [moved] }], [("/cy/a", "/moved")])
    simulate(() => expect_truthful(tool("publish r")))

    expect_done("publish r")
    expect Peers.version() == 2 and Peers.history[2].changed.sorted() == ["/a", "/cy/a", "/moved"]
    expect Peers.text_at("/cy/a") == "-> /moved"

    expect_done("rollback r")
    expect site_texts() == before
  })
}

test "whatever fails as a release goes up in parts, its old page is retired last" {
  set_time_limit(120s)
  with_tool(() => {
    prepare_retirement()
    expect_done("publish r --only /a --only /b")
    simulate(() => {
      for address in ["/c", "/old"] { expect_truthful(tool("publish r --only {address}")) }
    })

    expect_done("publish r --only /c --only /old")
    expect Peers.version() == 2 + 4
    expect Peers.history[6].changed == ["/old"] and Peers.history[6].slowest == 5
  })
}

test "a late reply about an address's old page doesn't unconfirm its redirect" {
  with_tool(() => {
    write_release("base", [Draft { address: "/a" }, Draft { address: "/b" }])
    expect_done("publish base")
    write_release("r", [Draft { address: "/c" }], [("/a", "/b"), ("/b", "/c")])
    old_page = Peers.text_at("/b")
    Peers.slow_pages[("two", old_page)] = 700
    Peers.slow_pages[("three", old_page)] = 3000
    Peers.lags["three"] = 1s
    expect tool("publish r") == CommandResult { stdout: "Live: 3 of 3 groups\n  /c\n  /a\n  /b\n" }
  })
}

// ## Several runs at once

test "two people can publish the same release at once, through a flaky origin" {
  set_time_limit(120s)
  with_tool(() => {
    prepare_small()
    set_peer("origin", :flaky(30))
    simulate(only: [], () => tasks.each_index(2, _ => expect_truthful(tool("publish small"))))

    set_peer("origin", :ok)
    expect_done("publish small")
    expect_small_is_live()
    expect Peers.version() == 1 + 3
  })
}

test "three people can each publish a part of a release at once" {
  set_time_limit(120s)
  with_tool(() => {
    prepare_small()
    parts = ["--only /b", "--only /a --only /cy/a --only /b", "--only /old"]
    gap = 200ms * each(0..8)
    simulate(only: [], () => tasks.each_index(parts.size, at => {
      wait(gap * at)
      expect_truthful(tool("publish small {parts[at]}"))
    }))

    expect_done("publish small --only /old")
    expect_small_is_live()
    expect Peers.version() == 1 + 3
  })
}

test "if a page is rolled back while a link to it is published, just one of them happens" {
  set_time_limit(120s)
  with_tool(() => {
    write_release("target", [Draft { address: "/b" }])
    write_release("linker", [Draft { address: "/a", links: ["/b"] }])
    expect_done("publish target")

    head_start = 100ms * each(-3..=3)
    (published, rolled_back) = simulate(
      only: [],
      () => tasks.all(
        () => {
          wait(max(0s, head_start))
          tool("publish linker")
        },
        () => {
          wait(max(0s, 0s - head_start))
          tool("rollback target")
        },
      ),
    )

    expect published.exit_code + rolled_back.exit_code == 1
    expect site_texts().size == if published.exit_code == 0 { 2 } else { 0 }
  })
}

// Publishes r, whose second page is held up until `meanwhile` has run, and returns the report. That
// page's change is then overtaken, which is how the run learns of the others.
fn publish_around(meanwhile: fn()) -> Text {
  Peers.withheld_text = "r/1.html"
  process = start_command(with_target("publish r", 50s))
  wait(3s)
  meanwhile()
  Peers.withheld_text = none
  wait(5s)
  Peers.stuck_at = none
  expect process.wait_for_exit(1m) == 1
  process.stdout()
}

test "a page that another run replaces before it's confirmed isn't called live, or linked to" {
  with_tool(() => {
    write_release("r", [
      Draft { address: "/a" },
      Draft { address: "/slow" },
      Draft { address: "/linker", links: ["/a"] },
    ])
    write_release("later", [Draft { address: "/a", revision: 2 }])
    Peers.stuck_at = 0
    expect publish_around(() => { _ = tool("publish later") }) == """
      Live: 1 of 3 groups
        /slow
      Sent, but not confirmed:
        /a
          another run changed it meanwhile
      Held back:
        /linker
          waits for /a: another run changed it meanwhile

      """
    expect Peers.text_at("/a").starts_with("2 ") and Peers.text_at("/linker") == ""
  })
}

test "a page that another run is found to have changed since it was confirmed isn't called live" {
  with_tool(() => {
    write_release("r", [Draft { address: "/a" }, Draft { address: "/slow" }])
    write_release("later", [Draft { address: "/a", revision: 2 }])
    other = each("rollback r", "publish later")
    expect publish_around(() => expect_done(other)) == """
      Live: 1 of 2 groups
        /slow
      Sent, but not confirmed:
        /a
          another run changed it meanwhile

      """
  })
}

test "a page that another run removes and puts back isn't called live while a server lacks it" {
  with_tool(() => {
    write_release("r", [Draft { address: "/a" }, Draft { address: "/slow" }])
    report = publish_around(() => {
      expect_done("rollback r")
      Peers.broken_address = "/a"
      _ = tool("publish r")
    })

    expect Peers.text_at("/a") != "" and finished_in(report) == ["/slow"]
  })
}

test "an old address keeps its page if another run has taken a new page down again" {
  with_tool(() => {
    write_release("base", [Draft { address: "/old" }])
    expect_done("publish base")
    write_release("r", [Draft { address: "/a" }, Draft { address: "/slow" }], [("/old", "/slow")])
    expect publish_around(() => expect_done("rollback r")).ends_with(
      "Held back:\n  /old\n    /a has to be live first, and another run changed it meanwhile\n"
    )
    expect Peers.text_at("/old") == "1 from base/0.html "

    expect_done("publish r")
  })
}

test "a page that another run has removed isn't called live, though no change was overtaken" {
  with_tool(() => {
    write_release("r", [Draft { address: "/a" }, Draft { address: "/slow" }])
    Peers.withheld_text = "r/1.html"
    process = start_command(with_target("publish r"))
    wait(2s)
    expect_done("rollback r")
    expect process.wait_for_exit(1m) == 1
    expect process.stdout().starts_with(
      "Live: 0 of 2 groups\nSent, but not confirmed:\n  /a\n    another run changed it meanwhile\n"
    )
  })
}

test "a rollback isn't done if another run has published more of the release meanwhile" {
  with_tool(() => {
    write_release("r", [Draft { address: "/a" }, Draft { address: "/slow" }])
    Peers.withheld_text = "r/1.html"
    publishing = start_command(with_target("publish r", 50s))
    wait(3s)
    Peers.stuck_at = Peers.version() + 1  // It gets the empty change that begins a rollback.
    rolling_back = start_command(with_target("rollback r", 50s))
    wait(3s)
    Peers.withheld_text = none
    wait(5s)
    Peers.stuck_at = none

    expect publishing.wait_for_exit(1m) == 1 and Peers.text_at("/slow") != ""
    expect rolling_back.wait_for_exit(1m) == 1
    expect rolling_back.stdout() == """
      Rolled back: 1 of 2 groups
        /a
      Held back:
        /slow
          another run changed it meanwhile

      """

    expect_done("rollback r")
    expect site_texts().is_empty()
  })
}

test "a page goes live although another run has revised one that it links to" {
  with_tool(() => {
    write_release("base", [Draft { address: "/contact" }])
    write_release("later", [Draft { address: "/contact", revision: 2 }])
    write_release("r", [Draft { address: "/a", links: ["/contact"] }])
    expect_done("publish base")

    Peers.withheld_text = "from r/0.html"
    process = start_command(with_target("publish r"))
    wait(1s)
    expect_done("publish later")
    Peers.withheld_text = none
    exit_code = process.wait_for_exit(1m)
    expect process.stdout() == "Live: 1 of 1 group\n  /a\n" and exit_code == 0
  })
}
