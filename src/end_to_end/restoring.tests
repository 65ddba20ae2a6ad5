// A rollback keeps what the pages that it restores rely on. That comes up when another release was
// published between a release's parts.
import server/scenarios { CommandResult, Peers }
import ../main { with_tool }
import ../releases { Draft, Form, write_json_release, write_release }
import ../site { Edition }
import ../stand_ins { StandIns }
import ./fixtures { page_from, redirect_from, save_index }
import ./runs { expect_done, rehearsal_on_index, site_texts, tool }

with scenarios
with Peers = StandIns {}

// ## Real runs

// Between big's two parts, banner links /home to the first of them.
fn publish_around_banner(home_links: List<Text>) {
  write_release("base", [Draft { address: "/home" }])
  write_release("banner", [Draft { address: "/home", links: ["/rates"] }])
  write_release("big", [
    Draft { address: "/rates" },
    Draft { address: "/apply" },
    Draft { address: "/home", links: home_links },
  ])
  for part in ["base", "big --only /rates", "banner", "big"] { expect_done("publish {part}") }
}

test "a rollback keeps what the page that it restores links to, and undoes the rest" {
  with_tool(() => {
    publish_around_banner(if each(true, false) { ["/rates", "/apply"] } else { ["/apply"] })
    expect tool("rollback big") == CommandResult {
      exit_code: 1,
      stdout: """
        Rolled back: 2 of 3 groups
          /home
          /apply
        Held back:
          /rates
            /home is live and still links to /rates

        """,
    }

    expect Peers.text_at("/home").starts_with("1 from banner/") and Peers.text_at("/apply") == ""

    for name in ["banner", "big"] { expect_done("rollback {name}") }
    expect site_texts().values() == ["1 from base/0.html "]
  })
}

test "a rollback that's tried too soon keeps what the page that it will restore links to" {
  with_tool(() => {
    publish_around_banner([])
    write_release("later", [Draft { address: "/home" }])
    expect_done("publish later")
    expect tool("rollback big").stdout
      .ends_with("  /rates\n    waits for /home: the later release later has replaced /home\n")

    expect_done("rollback later")
    expect tool("rollback big").exit_code == 1
    for name in ["banner", "big"] { expect_done("rollback {name}") }
  })
}

test "a restored page doesn't wait for one that's tied to what it keeps" {
  with_tool(() => {
    write_release("base", [Draft { address: "/home" }, Draft { address: "/rates" }])
    write_release("banner", [Draft { address: "/home", links: ["/rates", "/cy/rates"] }])
    write_release("big", [
      Draft { address: "/rates", revision: 2, welsh_revision: 2 },
      Draft { address: "/home" },
    ])
    for part in ["base", "big --only /rates --only /cy/rates", "banner", "big"] {
      expect_done("publish {part}")
    }

    expect tool("rollback big").stdout.ends_with(
      "  /home\nHeld back:\n  /cy/rates, /rates\n    /home is live and still links to /cy/rates\n"
    )
    for name in ["banner", "big"] { expect_done("rollback {name}") }
  })
}

// ## Rehearsals

fn expect_rollback_rehearsal(stdout: Str) {
  write_json_release("grant", `"pages":[]`)
  expect rehearsal_on_index("r --rollback") == CommandResult { exit_code: 1, stdout }
}

fn home_under_grant(links: List<Text>) -> List<Edition> {
  [
    page_from("base", "Home"),
    page_from("banner", "Banner", 1, ["/rates"]),
    page_from("grant", "New home", 1, links),
  ]
}

test "a rehearsal holds back what a restored page links to" {
  with_tool(() => {
    save_index([
      ("/home", home_under_grant(["/rates", "/apply"])),
      ("/rates", [page_from("grant", "Rates")]),
      ("/apply", [page_from("grant", "Apply")]),
    ])
    expect_rollback_rehearsal("""
      Would roll back 2 of 3 addresses
        remove /apply
        restore /home (banner)
        hold /rates
      Problems:
        /home is live and still links to /rates

      """)
  })
}

test "a rehearsal holds back what a kept page links to in turn" {
  with_tool(() => {
    save_index([
      ("/home", home_under_grant(["/apply"])),
      ("/form", [page_from("grant", "Form")]),
      ("/rates", [page_from("grant", "Rates", 1, ["/form"])]),
      ("/apply", [page_from("grant", "Apply")]),
    ])
    expect_rollback_rehearsal("""
      Would roll back 2 of 4 addresses
        remove /apply
        hold /form
        restore /home (banner)
        hold /rates
      Problems:
        /home is live and still links to /rates

      """)
  })
}

test "a rehearsal holds back what a page links to that can't be restored yet" {
  with_tool(() => {
    save_index([
      ("/home", home_under_grant([]) + [page_from("later", "Later home")]),
      ("/rates", [page_from("grant", "Rates")]),
      ("/apply", [page_from("grant", "Apply")]),
    ])
    expect_rollback_rehearsal("""
      Would roll back 1 of 3 addresses
        remove /apply
        hold /home
        hold /rates
      Problems:
        the later release later has replaced /home

      """)
  })
}

test "a rehearsal holds back what a restored redirect leads to" {
  with_tool(() => {
    save_index([
      ("/home", [page_from("base", "Home")]),
      ("/rates", [page_from("grant", "Rates")]),
      ("/prices", [redirect_from("short", "/rates"), page_from("grant", "Prices")]),
    ])
    expect_rollback_rehearsal("""
      Would roll back 1 of 2 addresses
        restore /prices (short)
        hold /rates
      Problems:
        /prices is live and still links to /rates

      """)
  })
}

test "a restored redirect doesn't wait for one that's kept, further on its way" {
  with_tool(() => {
    save_index([
      ("/home", [page_from("base", "Home")]),
      ("/last", [redirect_from("grant", "/home")]),
      ("/next", [redirect_from("short", "/last")]),
      ("/first", [redirect_from("short", "/next"), page_from("grant", "First")]),
    ])
    expect_rollback_rehearsal("""
      Would roll back 1 of 2 addresses
        restore /first (short)
        hold /last
      Problems:
        /next is live and still links to /last

      """)
  })
}

test "a page isn't restored if it links to an address that's already empty" {
  with_tool(() => {
    save_index([
      ("/home", [page_from("second", "Home", 1, ["/x"]), page_from("grant", "New home")]),
      ("/news", [page_from("grant", "News")]),
    ])
    expect_rollback_rehearsal("""
      Would roll back 1 of 2 addresses
        hold /home
        remove /news
      Problems:
        /home leads to /x, which isn't on the site

      """)
  })
}

test "a rollback keeps a restored page's partner, unless an older one can come back for it" {
  with_tool(() => {
    older = page_from("base", "Hen", each(1, 2))
    save_index([
      ("/a", [page_from("fix", "Fixed", 2, [], ["/cy/a"]), page_from("grant", "A", 2)]),
      ("/home", [page_from("base", "Home")]),
      ("/cy/a", [older, redirect_from("fix", "/home"), page_from("grant", "Newydd", 2)]),
    ])
    write_json_release("grant", `"pages":[]`)
    expect rehearsal_on_index("r --rollback").stdout.lines()[1..3]
      == if older.content.revision() == 1 {
        ["  restore /a (fix)", "  hold /cy/a"]
      } else {
        ["  hold /a", "  restore /cy/a (fix)"]
      }
  })
}
