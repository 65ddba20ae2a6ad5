// Publishing a release when some of its pages are live already.
import server/scenarios { CommandResult, Peers, write_file }
import ../main { with_tool }
import ../releases { Draft, page_in, write_release }
import ../stand_ins { StandIns }
import ./fixtures { page_from, save_index }
import ./runs { expect_done, rehearsal_at_origin, rehearsal_on_index, tool }

with scenarios
with Peers = StandIns {}

// Publishes just /rates, which is in a circle with a /help that has a broken link.
fn publish_rates_alone() {
  write_release("base", [Draft { address: "/help" }])
  write_release("r", [
    Draft { address: "/rates", links: ["/help"] },
    Draft { address: "/help", links: ["/rates", "/none"] },
    Draft { address: "/fresh", links: ["/rates"] },
  ])
  for part in ["base", "r --only /rates"] { expect_done("publish {part}") }
}

const help_is_broken = "/help leads to /none, which isn't on the site"

test "a page that's already live isn't held back by its group, nor is one that links to it" {
  with_tool(() => {
    publish_rates_alone()
    expect rehearsal_at_origin("r") == CommandResult {
      exit_code: 1,
      stdout: "Would publish 2 of 3 addresses\n  add /fresh\n  hold /help\n  keep /rates\n"
        + "Problems:\n  {help_is_broken}\n",
    }

    expect tool("publish r") == CommandResult {
      exit_code: 1,
      stdout: "Live: 2 of 3 groups\n  /rates\n  /fresh\nHeld back:\n  /help\n    {help_is_broken}\n",
    }
  })
}

test "a live page that has been edited since is held back with its group" {
  with_tool(() => {
    publish_rates_alone()
    write_file("r/0.html", `1 edited <a href="/help">`)
    expect rehearsal_at_origin("r") == CommandResult {
      exit_code: 1,
      stdout: "Would publish 0 of 3 addresses\n  hold /fresh\n  hold /help\n  hold /rates\n"
        + "Problems:\n  {help_is_broken}\n",
    }
  })
}

test "a live page with a defect of its own is held back, but its live translation isn't" {
  with_tool(() => {
    write_release("r", [Draft { address: "/a", welsh_revision: 1 }])
    expect_done("publish r")
    listed = scenarios.read_file("r/release.json") else panic("it was written")
    write_file("r/release.json", listed.replace(`["cy"]`, `["cy","pl"]`))
    expect rehearsal_at_origin("r") == CommandResult {
      exit_code: 1,
      stdout: """
        Would publish 1 of 2 addresses
          hold /a
          keep /cy/a
        Problems:
          /a has no pl translation, which is required

        """,
    }

    expect tool("publish r").stdout
      == "Live: 1 of 2 groups\n  /cy/a\nHeld back:\n  /a\n    /a has no pl translation, which is required\n"
  })
}

test "a live page with a broken link of its own stays in its group, and holds it back" {
  with_tool(() => {
    rates = `<a href="/help">x</a><a href="/gone">x</a>`
    save_index([
      ("/help", [page_from("base", "Help")]),
      ("/rates", [page_from("new", rates, links: ["/help", "/gone"])]),
    ])
    write_release("new", [
      page_in("/rates", "rates.html", rates),
      page_in("/help", "help.html", `<a href="/rates">x</a>`),
    ])
    expect rehearsal_on_index("new") == CommandResult {
      exit_code: 1,
      stdout: """
        Would publish 0 of 2 addresses
          hold /help
          hold /rates
        Problems:
          /rates leads to /gone, which isn't on the site

        """,
    }
  })
}

test "a live page with a broken link is kept if it's in a group by itself" {
  with_tool(() => {
    rates = `<a href="/gone">x</a>`
    save_index([("/rates", [page_from("new", rates, links: ["/gone"])])])
    write_release("new", [page_in("/rates", "rates.html", rates)])
    expect rehearsal_on_index("new") == CommandResult {
      stdout: """
        Would publish 1 of 1 address
          keep /rates
        Problems:
          /rates leads to /gone, which isn't on the site

        """,
    }
  })
}
