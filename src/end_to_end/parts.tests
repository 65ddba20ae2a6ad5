// Publishing part of a release, with `--only`.
import server/scenarios { CommandResult, Peers, checkpoint, remove_file, run_command, write_file }
import ../main { with_tool }
import ../releases { Draft, Form, write_json_release, write_release }
import ../site { Edition }
import ../stand_ins { StandIns }
import ./fixtures {
  grant_is_live, page_from, prepare_grant, prepare_retirement, save_index, write_grant,
}
import ./runs {
  expect_circle, expect_done, rehearsal_at_origin, rehearsal_on_index, site_texts, tool,
}

with scenarios
with Peers = StandIns {}

// ## What a rehearsal says of a part

// `more` may give one of these addresses another history.
fn save_base_index(more: [(Str, List<Edition>)] = []) {
  base: List<(Str, List<Edition>)> = [
    ("/rates", [page_from("base", "Old rates")]),
    ("/contact", [page_from("base", "Contact")]),
    ("/boiler", [page_from("base", "Boiler")]),
    ("/cy/help", [page_from("base", "Cymorth", partners: ["/help"])]),
    ("/help", [page_from("base", "Help", partners: ["/cy/help"])]),
  ]
  save_index(base + more)
}

const new_rates = `{"address":"/rates","file":"rates.html","revision":2}`

const new_heating = `{"address":"/heating","file":"heating.html","revision":1}`

fn pages_field(pages: [Str]) -> Text { "\"pages\":[{pages.join(",")}]" }

test "a rehearsal lists no defect or broken link of a page that isn't named" {
  with_tool(() => {
    save_base_index()
    apply = `{"address":"/apply","file":"apply.html","revision":1,"required_languages":["cy"]}`
    write_json_release(
      "grant",
      pages_field([new_rates, new_heating, apply])
        + `,"redirects":[{"from":"/boiler","to":"/heating"}]`,
      [
        ("rates.html", `New rates<a href="/contact">x</a>`),
        ("heating.html", `<a href="/contcat">x</a>`),
      ],
    )
    expect rehearsal_on_index("r --only /rates")
      == CommandResult { stdout: "Would publish 1 of 1 address\n  replace /rates (base)\n" }
  })
}

test "a live page that isn't named will do, even if the two link to each other" {
  with_tool(() => {
    save_base_index()
    write_json_release(
      "grant",
      pages_field([new_rates, `{"address":"/contact","file":"contact.html","revision":2}`]),
      [
        ("rates.html", `New rates<a href="/contact">x</a>`),
        (
          "contact.html",
          each(`<a href="/rates">x</a>`, `<a href="/rates">x</a><a href="/100%">x</a>`),
        ),
      ],
    )
    expect rehearsal_on_index("r --only /rates")
      == CommandResult { stdout: "Would publish 1 of 1 address\n  replace /rates (base)\n" }
  })
}

test "addresses can be named in any order, and more than once" {
  with_tool(() => {
    save_base_index()
    heating =
      `{"address":"/heating","file":"heating.html","revision":1,"required_languages":["cy"],`
        + `"translations":{"cy":{"address":"/cy/heating","file":"cy-heating.html","revision":1}}}`
    write_json_release(
      "grant",
      pages_field([new_rates, heating, `{"address":"/form.txt","file":"form.txt","revision":1}`])
        + `,"redirects":[{"from":"/boiler","to":"/heating"}]`,
      [
        ("rates.html", "New rates"),
        ("heating.html", `<a href="/form.txt">x</a><a href="/boiler">x</a>`),
        ("cy-heating.html", `<a href="/form.txt">x</a>`),
        ("form.txt", "Form"),
      ],
    )
    expect rehearsal_on_index(
      "r --only /heating --only /form.txt --only /cy/heating --only /form.txt"
    )
      == CommandResult {
        stdout: "Would publish 3 of 3 addresses\n  add /cy/heating\n  add /form.txt\n  add /heating\n",
      }
  })
}

test "an optional translation can be named alone" {
  with_tool(() => {
    save_base_index()
    write_json_release(
      "grant",
      `"pages":[{"address":"/rates","file":"rates.html","revision":2,`
        + `"translations":{"pl":{"address":"/pl/rates","file":"pl-rates.html","revision":1}}}]`,
      [("rates.html", "New rates"), ("pl-rates.html", `Stawki<a href="/rates">x</a>`)],
    )
    expect rehearsal_on_index("r --only /pl/rates")
      == CommandResult { stdout: "Would publish 1 of 1 address\n  add /pl/rates\n" }
  })
}

test "a named page is held back for its own defects and broken links" {
  with_tool(() => {
    save_base_index()
    broken = each("/contcat", "/apply")  // The second is in the release, but isn't named or live.
    write_json_release(
      "grant",
      pages_field([
        new_rates,
        new_heating,
        `{"address":"/apply","file":"apply.html","revision":1}`,
      ]),
      [
        ("rates.html", "New rates"),
        ("heating.html", "<a href=\"{broken}\">x</a><a href=\"/100%\">x</a>"),
        ("apply.html", `<a href="/nowhere">x</a>`),
      ],
    )
    expect rehearsal_on_index("r --only /rates --only /heating") == CommandResult {
      exit_code: 1,
      stdout: """
        Would publish 1 of 2 addresses
          hold /heating
          replace /rates (base)
        Problems:
          /heating has a link that can't be resolved: /100%
          /heating leads to {broken}, which isn't on the site

        """,
    }
  })
}

test "a named redirect retires a page once the release's pages are live" {
  with_tool(() => {
    heating = `<a href="/rates">x</a>`
    save_base_index([
      ("/rates", [page_from("base", "Old rates"), page_from("grant", "New rates", 2)]),
      ("/heating", [page_from("grant", heating, links: ["/rates"])]),
    ])
    write_json_release(
      "grant",
      pages_field([new_rates, new_heating])
        + `,"redirects":[{"from":"/boiler","to":"/heating"},{"from":"/warm","to":"/heating"}]`,
      [("rates.html", "New rates"), ("heating.html", heating)],
    )
    expect rehearsal_on_index("r --only /boiler --only /heating") == CommandResult {
      stdout: "Would publish 2 of 2 addresses\n  retire /boiler (base)\n  keep /heating\n",
    }
  })
}

// ## What's refused

test "an address that release.json doesn't list is refused before any server is called" {
  with_tool(() => {
    prepare_grant()
    since = checkpoint()
    other = each("/contact", "/news/", "/News", "news", "/n%65ws", "/news,/form")
    refused = CommandResult {
      exit_code: 2,
      stderr: "publisher: --only: release.json doesn't list {other}\n",
    }

    expect tool("publish grant --only /news --only {other}") == refused
    expect rehearsal_at_origin("grant --only /news --only {other}") == refused
    expect tool("publish grant --only /y --only /x --only /y").stderr.ends_with(" list /x, /y\n")
    expect since.outgoing_calls("").is_empty()
  })
}

test "a mistake in release.json stops a run that doesn't name it" {
  with_tool(() => {
    write_release("r", [Draft { address: "/new" }], [("/a", "/b"), ("/b", "/a")])
    expect_circle(tool("publish r --only /new"), ["/a", "/b"])
    expect_circle(rehearsal_at_origin("r --only /new"), ["/a", "/b"])
  })
}

test "a plan or a rollback refuses --only" {
  with_tool(() => {
    prepare_grant()
    since = checkpoint()
    for run in [
      run_command("plan base --only /old"),
      tool("rollback base --only /old"),
      rehearsal_at_origin("base --rollback --only /old"),
    ] {
      expect run == CommandResult { exit_code: 2, stderr: run.stderr }
        and run.stderr.contains("--only")
    }

    expect since.outgoing_calls("").is_empty()
  })
}

// ## Going up a part at a time

test "a release goes up a part at a time, and one rollback undoes it all" {
  with_tool(() => {
    prepare_grant()
    (before, since) = (site_texts(), checkpoint())
    remove_file("grant/4.html")
    expect tool("publish grant --strict --only /form")
      == CommandResult { stdout: "Live: 1 of 1 group\n  /form\n" }
    expect tool("publish grant --strict --only /news --only /apply --only /check").exit_code == 1
    expect since.outgoing_calls("PUT").size == 1 and since.outgoing_calls("POST").size == 1

    expect tool("publish grant --only /check --only /apply")
      == CommandResult { stdout: "Live: 1 of 1 group\n  /apply, /check\n" }

    write_grant()
    expect tool("publish grant") == CommandResult { stdout: grant_is_live }
    expect Peers.version() == 2 + 5  // No group was sent twice.

    expect_done("rollback grant")
    expect site_texts() == before
  })
}

test "an original or its translation can be corrected alone, but not revised" {
  with_tool(() => {
    write_release("base", [Draft { address: "/a", welsh_revision: 1 }])
    expect_done("publish base")
    (named, other) = each(("/a", "/cy/a"), ("/cy/a", "/a"))

    write_release("r", [Draft { address: "/a", revision: 2, welsh_revision: 2 }])
    why = "/a and /cy/a wouldn't have the same revision"
    expect rehearsal_at_origin("r --only {named}") == CommandResult {
      exit_code: 1,
      stdout: "Would publish 0 of 1 address\n  hold {named}\nProblems:\n  {why}\n",
    }

    expect tool("publish r --only {named}").exit_code == 1 and Peers.version() == 1

    write_release("r", [Draft { address: "/a", welsh_revision: 1 }])
    expect_done("publish r --only {named}")
    rest = rehearsal_at_origin("r").stdout
    expect rest.contains("  keep {named}\n") and rest.contains("  replace {other} (base)\n")
  })
}

test "a release can end a tie one page at a time" {
  with_tool(() => {
    write_release("base", [Draft { address: "/a", welsh_revision: 1 }])
    write_release("r", [Draft { address: "/a", revision: 2 }, Draft { address: "/cy/a" }])
    expect_done("publish base")

    expect tool("publish r --only /a").stdout
      .ends_with("/cy/a and /a wouldn't have the same revision\n")
    for address in ["/cy/a", "/a"] { expect_done("publish r --only {address}") }
    expect rehearsal_at_origin("r").stdout.ends_with("\n  keep /a\n  keep /cy/a\n")
  })
}

const is_awaited = "has to be live before any page is retired, and --only doesn't name it"

test "a named redirect waits for a page that isn't named only if it retires a page" {
  with_tool(() => {
    save_index([("/old", [page_from("base", "Old")])])
    write_release(
      "new",
      [Draft { address: "/a" }, Draft { address: "/b" }],
      [("/old", "/a"), ("/short", "/a")],
    )
    expect rehearsal_on_index("new --only /a --only /old --only /short") == CommandResult {
      exit_code: 1,
      stdout: """
        Would publish 2 of 3 addresses
          add /a
          hold /old
          add /short
        Problems:
          /b {is_awaited}

        """,
    }
  })
}

test "an old address keeps its page until those that aren't named are live too" {
  with_tool(() => {
    prepare_retirement()
    named = "--only /a --only /old --only /via --only /short"
    rehearsed = rehearsal_at_origin("r {named}")
    expect rehearsed == CommandResult {
      exit_code: 1,
      stdout: """
        Would publish 3 of 4 addresses
          add /a
          hold /old
          add /short
          retire /via (base)
        Problems:
          /b {is_awaited}
          /c {is_awaited}

        """,
    }

    expect tool("publish r --strict {named}") == rehearsed
    expect tool("publish r {named}") == CommandResult {
      exit_code: 1,
      stdout: "Live: 3 of 4 groups\n  /a\n  /via\n  /short\nHeld back:\n  /old\n    /b {is_awaited}\n",
    }

    expect_done("publish r --only /b --only /c")
    expect tool("publish r --only /old") == CommandResult { stdout: "Live: 1 of 1 group\n  /old\n" }
  })
}

test "an old address keeps its page while one that isn't named is edited, or missing on a server" {
  with_tool(() => {
    prepare_retirement()
    expect_done("publish r --only /a --only /b --only /c")
    why = if each(true, false) {
      write_file("r/2.html", "1 edited")
      is_awaited
    } else {
      Peers.broken_address = "/c"
      "isn't confirmed on"
    }

    run = tool("publish r --only /old")
    expect run.exit_code == 1 and run.stdout.contains("Held back:\n  /old\n    /c {why}")
    expect Peers.text_at("/old") == "1 from base/0.html "
  })
}
