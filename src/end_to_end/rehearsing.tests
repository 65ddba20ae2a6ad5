// `rehearse`, and `--strict`, which rehearses first. The tests of `rehearse --rollback` are with
// those of rollbacks.
import server/scenarios {
  CommandResult, Peers, checkpoint, peer_address, remove_file, run_command, set_peer, write_file,
}
import ../main { with_tool }
import ../releases { Draft, Form, write_json_release, write_release }
import ../stand_ins { StandIns }
import ./fixtures {
  grant_is_live, page_from, prepare_circle, prepare_grant, redirect_from, save_index, write_grant,
}
import ./runs { expect_done, no_record_of, rehearsal_at_origin, rehearsal_on_index, tool }

with scenarios
with Peers = StandIns {}

test "a rehearsal says what publishing would add, cover and keep" {
  with_tool(() => {
    save_index([
      ("/rates", [page_from("base", "Old rates")]),
      ("/contact", [page_from("base", "Contact")]),
      ("/boiler", [page_from("base", "Boiler")]),
      ("/form.txt", [page_from("grant", "Form", media_type: "text/plain; charset=utf-8")]),
      ("/help", [page_from("grant", "Old help")]),
    ])
    write_json_release(
      "grant",
      `"pages":[{"address":"/rates","file":"rates.html","revision":2},`
        + `{"address":"/heating","file":"heating.html","revision":1},`
        + `{"address":"/form.txt","file":"form.txt","revision":1},`
        + `{"address":"/help","file":"help.html","revision":1}],`
        + `"redirects":[{"from":"/boiler","to":"/heating"},{"from":"/warm","to":"/heating"}]`,
      [
        ("rates.html", "New rates"),
        ("heating.html", `<a href="/rates">x</a><a href="/contact">x</a><a href="/form.txt">x</a>`),
        ("form.txt", "Form"),
        ("help.html", "Help"),
      ],
    )
    expect rehearsal_on_index("r") == CommandResult {
      stdout: """
        Would publish 6 of 6 addresses
          retire /boiler (base)
          keep /form.txt
          add /heating
          replace /help (grant)
          replace /rates (base)
          add /warm

        """,
    }
  })
}

test "a rehearsal lists every defect and broken link, but not what only waits" {
  with_tool(() => {
    save_index([
      ("/contact", [page_from("base", "Contact")]),
      ("/rates", [page_from("base", "Old rates")]),
      ("/boiler", [page_from("base", "Boiler")]),
    ])
    write_json_release(
      "grant",
      `"pages":[{"address":"/a","file":"a.html","revision":2,"required_languages":["cy","pl"],`
        + `"translations":{"cy":{"address":"/cy/a","file":"cy-a.html","revision":1}}},`
        + `{"address":"/b","file":"b.html","revision":1},`
        + `{"address":"/c","file":"c.html","revision":1},`
        + `{"address":"/rates","file":"rates.html","revision":2}],`
        + `"redirects":[{"from":"/boiler","to":"/rates"},{"from":"/gone","to":"/nowhere"}]`,
      [
        (
          "a.html",
          `<a href="/b"><a href="/x2"><a href="/x1"><a href="/x2#top"><a href="/contact">`,
        ),
        ("cy-a.html", `<a href="/cy/x">x</a>`),
        (
          "b.html",
          `<a href="/a">x</a><a href="/100%">x</a><a href="/x1">x</a><a href="/50%">x</a>`,
        ),
        ("c.html", `<a href="/a">x</a>`),
        ("rates.html", "New rates"),
      ],
    )
    expect rehearsal_on_index("r") == CommandResult {
      exit_code: 1,
      stdout: """
        Would publish 1 of 7 addresses
          hold /a
          hold /b
          hold /boiler
          hold /c
          hold /cy/a
          hold /gone
          replace /rates (base)
        Problems:
          /a has no pl translation, which is required
          /a is at revision 2, but its cy translation is at 1
          /a leads to /x1, which isn't on the site
          /a leads to /x2, which isn't on the site
          /b has a link that can't be resolved: /100%
          /b has a link that can't be resolved: /50%
          /b leads to /x1, which isn't on the site
          /cy/a leads to /cy/x, which isn't on the site
          /gone leads to /nowhere, which isn't on the site

        """,
    }

    // The links of /b that could be read still have no part in the plan.
    expect run_command("plan r").stdout.starts_with(
      "Release grant, in 6 groups:\n  1. /b\n     ! /b has a link that can't be resolved: /100%\n  2. "
    )
  })
}

test "a rehearsal lists each clash with the revisions and releases that are live" {
  with_tool(() => {
    save_index([
      ("/cy/talu", [page_from("base", "Talu", partners: ["/pay"])]),
      ("/pay", [page_from("base", "Pay", partners: ["/cy/talu"])]),
      ("/rates", [page_from("base", "Rates", 3)]),
      ("/news", [page_from("grant", "News"), page_from("fix", "Fixed news", 2)]),
    ])
    write_json_release(
      "grant",
      `"pages":[{"address":"/pay","file":"pay.html","revision":2},`
        + `{"address":"/rates","file":"rates.html","revision":2},`
        + `{"address":"/news","file":"news.html","revision":1},`
        + `{"address":"/new","file":"new.html","revision":1}]`,
      [
        ("pay.html", "Pay more"),
        ("rates.html", `<a href="/x">x</a>`),
        ("news.html", "News"),
        ("new.html", "New"),
      ],
    )
    expect rehearsal_on_index("r") == CommandResult {
      exit_code: 1,
      stdout: """
        Would publish 1 of 4 addresses
          add /new
          hold /news
          hold /pay
          hold /rates
        Problems:
          /cy/talu and /pay wouldn't have the same revision
          /rates leads to /x, which isn't on the site
          /rates would go back from revision 3 to 2
          the later release fix has replaced /news

        """,
    }
  })
}

test "a rehearsal lists each redirect that would close a circle" {
  with_tool(() => {
    prepare_circle()
    expect rehearsal_at_origin("tidy") == CommandResult {
      exit_code: 1,
      stdout: """
        Would publish 2 of 4 addresses
          hold /a
          hold /b
          retire /c (base)
          add /d
        Problems:
          the redirect from /a would go round in a circle
          the redirect from /b would go round in a circle

        """,
    }
  })
}

test "a rehearsal follows links through redirects, and names the first on the way" {
  with_tool(() => {
    save_index([
      ("/dead", [redirect_from("base", "/nowhere")]),
      ("/round", [redirect_from("base", "/round")]),
    ])
    write_json_release(
      "grant",
      `"pages":[{"address":"/a","file":"a.html","revision":1},`
        + `{"address":"/lost","file":"lost.pdf","revision":1,"links":["/x"]}],`
        + `"redirects":[{"from":"/1","to":"/2"},{"from":"/2","to":"/x"}]`,
      [("a.html", `<a href="/dead"><a href="/round"><a href="/2"><a href="/lost">`)],
    )
    run = rehearsal_on_index("r")
    expect run.stdout.cut_text("Problems:\n").1 == """
        /1 leads to /x, which isn't on the site
        /2 leads to /x, which isn't on the site
        /dead leads to /nowhere, which isn't on the site
        /lost can't be read: r/lost.pdf: no such file or folder
        /lost leads to /x, which isn't on the site
        the redirect from /round would go round in a circle

      """
  })
}

test "a rehearsal counts with commas" {
  with_tool(() => {
    save_index([("/a", [page_from("base", "A")])])
    redirects = List.filled_by(1001, at => "\{\"from\":\"/{at}\",\"to\":\"/a\"}")
    write_json_release("grant", "\"redirects\":[{redirects.join(",")}]")
    expect rehearsal_on_index("r").stdout
      .starts_with("Would publish 1,001 of 1,001 addresses\n  add /0\n  add /1\n  add /10\n")
  })
}

test "a rehearsal's only call reads the index" {
  with_tool(() => {
    write_release("r", [Draft { address: "/a" }])
    expect_done("publish r")
    write_release("r", [Draft { address: "/a", revision: 2 }])

    (options, stdout) = each(
      ("", "Would publish 1 of 1 address\n  replace /a (r)\n"),
      ("--rollback", "Would roll back 1 of 1 address\n  remove /a\n"),
    )
    since = checkpoint()
    expect rehearsal_at_origin("r {options}") == CommandResult { stdout }
    expect since.outgoing_calls("").size == 1 and since.outgoing_calls("GET").size == 1
  })
}

test "a rehearsal needs just one index, and one that can be read" {
  with_tool(() => {
    write_release("r", [Draft { address: "/a" }])
    write_file("site.json", `{"version": 0, "records": {}}`)
    write_file("cut.json", `{"version": 3, "records": {"/a": {"edi`)
    write_file("huge.json", `{"version": 9007199254740993, "records": {}}`)
    set_peer("origin", :slow(15s))
    at = "--origin {peer_address("origin")}"
    expect run_command("rehearse r {at} --timeout 20s").exit_code == 0

    run = run_command(
      each(
        "rehearse r",
        "rehearse r {at} --index site.json",
        "rehearse r --index cut.json",
        "rehearse r --index huge.json",
        "rehearse r --index gone.json --rollback",
        "rehearse r {at}",
        "PUBLISH_TOKEN=wrong rehearse r {at} --timeout 20s",
      )
    )
    expect run == CommandResult { exit_code: 2, stderr: run.stderr }
      and run.stderr.contains("index")
  })
}

test "a rehearsal says why it can't read the index" {
  with_tool(() => {
    write_release("r", [Draft { address: "/a" }])
    write_file("huge.json", `{"version": 9007199254740993, "records": {}}`)
    (command, why) = each(
      ("rehearse r --index gone.json", "gone.json: no such file or folder"),
      ("rehearse r --index huge.json", "its index has an impossible version"),
      ("rehearse r --origin nowhere", "nowhere isn't an http or https URL"),
      ("PUBLISH_TOKEN=wrong rehearse r --origin {peer_address("origin")}", "answered 401"),
    )
    expect run_command(command)
      == CommandResult { exit_code: 2, stderr: "publisher: can't read the origin's index: {why}\n" }
  })
}

test "a rehearsal stops where the real command would, with its message" {
  with_tool(() => {
    write_release("twice", [Draft { address: "/a" }], [("/a", "/b")])
    write_release("circle", [], [("/a", "/b"), ("/b", "/a")])
    name = each("twice", "circle", "gone")
    for (real, options) in [("publish", ""), ("rollback", "--rollback")] {
      run = rehearsal_at_origin("{name} {options}")
      expect run.exit_code == 2 and run == tool("{real} {name}")
    }

    write_release("grnat", [Draft { address: "/a" }])
    save_index([("/a", [page_from("grant", "A")])])
    expect rehearsal_on_index("grnat --rollback") == no_record_of("grnat")
  })
}

// ## Refusing to start

test "a strict publish sends nothing until it has no problem" {
  with_tool(() => {
    prepare_grant()
    remove_file("grant/4.html")
    rehearsed = rehearsal_at_origin("grant")
    expect rehearsed.exit_code == 1 and rehearsed.stdout.contains("  add /form\n")

    since = checkpoint()
    expect tool("publish grant --strict") == rehearsed
    expect since.outgoing_calls("").size == 1 and since.outgoing_calls("GET").size == 1

    write_grant()
    expect tool("publish grant --strict") == CommandResult { stdout: grant_is_live }
  })
}

test "a strict rollback makes only its empty change until it has no problem" {
  with_tool(() => {
    prepare_grant()
    write_release("advice", [Draft { address: "/advice", links: ["/check"] }])
    expect tool("rollback advice --strict") == no_record_of("advice")
    for name in ["grant", "advice"] { expect_done("publish {name}") }
    rehearsed = rehearsal_at_origin("grant --rollback")
    expect rehearsed.exit_code == 1 and rehearsed.stdout.contains("  remove /news\n")

    version = Peers.version()
    expect tool("rollback grant --strict") == rehearsed
    expect Peers.version() == version + 1 and Peers.history[version + 1].changed.is_empty()

    expect_done("rollback advice --strict")
    expect tool("rollback grant --strict").stdout.starts_with("Rolled back: 5 of 5 groups\n")
  })
}

test "a strict run refuses a problem that would hold nothing back" {
  with_tool(() => {
    write_release("r", [Draft { address: "/a", links: ["/b"] }])
    write_release("base", [Draft { address: "/b" }])
    for name in ["base", "r"] { expect_done("publish {name}") }
    _ = Peers.history[2].records.swap_remove("/b")  // Something else has changed the index.

    stdout = "Would publish 1 of 1 address\n  keep /a\nProblems:\n"
      + "  /a leads to /b, which isn't on the site\n"
    expect rehearsal_at_origin("r") == CommandResult { stdout }
    expect tool("publish r --strict") == CommandResult { exit_code: 1, stdout }
  })
}

test "a failing server can still stop a strict run partway" {
  with_tool(() => {
    prepare_grant()
    Peers.withheld_text = "grant/2.html"
    run = tool("publish grant --strict")
    expect run.exit_code == 1 and run.stdout.starts_with("Live: 2 of 5 groups\n")
  })
}
