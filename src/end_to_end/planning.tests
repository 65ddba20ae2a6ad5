// `plan`, and the mistakes in release.json that stop any run.
import server/scenarios { CommandResult, Peers, remove_file, run_command, write_file }
import ../main { with_tool }
import ../releases { Draft, write_json_release, write_release }
import ../stand_ins { StandIns }
import ./fixtures { write_grant }
import ./runs { expect_circle }

with scenarios
with Peers = StandIns {}

test "the plan lists the groups in order" {
  with_tool(() => {
    write_grant()
    expect run_command("plan grant") == CommandResult {
      stdout: """
        Release grant, in 5 groups:
          1. /form
          2. /apply, /check (after 1)
          3. /cy/grant, /grant (after 2)
          4. /news
          5. /old (last)
        These have to be live already: /contact

        """,
    }
  })
}

test "the plan shows each defect" {
  with_tool(() => {
    write_release("r", [
      Draft { address: "/a", revision: 2, welsh_revision: 1 },
      Draft { address: "/b" },
    ])
    remove_file("r/1.html")
    expect run_command("plan r") == CommandResult {
      exit_code: 1,
      stdout: """
        Release r, in 2 groups:
          1. /a, /cy/a
             ! /a is at revision 2, but its cy translation is at 1
          2. /b
             ! /b can't be read: r/1.html: no such file or folder

        """,
    }
  })
}

test "an optional translation is read from its own file" {
  with_tool(() => {
    write_json_release(
      "r",
      `"pages":[{"address":"/a","file":"a.html","revision":1,`
        + `"translations":{"pl":{"address":"/pl/a","file":"a.pl.html","revision":1}}}]`,
      [
        ("a.html", `<a href="/pl/a">Polski</a>`),
        ("a.pl.html", `<a href="/pl/kontakt">Kontakt</a>`),
      ],
    )
    expect run_command("plan r") == CommandResult {
      stdout: """
        Release r, in 2 groups:
          1. /pl/a
          2. /a (after 1)
        These have to be live already: /pl/kontakt

        """,
    }
  })
}

test "the plan follows listed links and a frame's, and a redirect that's linked to isn't last" {
  with_tool(() => {
    write_json_release(
      "r",
      `"pages":[{"address":"/a","file":"a.html","revision":1},`
        + `{"address":"/form.pdf","file":"form.pdf","revision":1,"links":["/contact"]}],`
        + `"redirects":[{"from":"/short","to":"/form.pdf"},{"from":"/old","to":"/a"}]`,
      [
        ("a.html", `<img srcset="/s.png 1x, /l.png 2x"><iframe srcdoc="<a href=/short>"></iframe>`),
        ("form.pdf", `<a href="/unread">x</a>`),
      ],
    )
    expect run_command("plan r") == CommandResult {
      stdout: """
        Release r, in 4 groups:
          1. /form.pdf
          2. /short (after 1)
          3. /a (after 2)
          4. /old (last)
        These have to be live already: /contact, /l.png, /s.png

        """,
    }
  })
}

test "a release can't name a file outside its folder" {
  with_tool(() => {
    write_file("secret.html", "")
    write_json_release("r", `"pages":[{"address":"/a","file":"../secret.html","revision":1}]`)
    run = run_command("plan r")
    expect run.exit_code == 1 and run.stdout.contains("! /a can't be read")
  })
}

test "nothing begins without a sound manifest" {
  with_tool(() => {
    expect run_command("plan r")
      == CommandResult { exit_code: 2, stderr: "publisher: r: no such file or folder\n" }

    write_release("r", [Draft { address: "/a" }], [("/a", "/b")])
    expect run_command("plan r")
      == CommandResult { exit_code: 2, stderr: "publisher: release.json: /a is listed twice\n" }
  })
}

test "a circle of redirects is a mistake in the manifest" {
  with_tool(() => {
    write_json_release(
      "r",
      `"pages":[{"address":"/new","file":"new.html","revision":1}],"redirects":[`
        + `{"from":"/old","to":"/new"},`
        + `{"from":"/a","to":"/b"},{"from":"/b","to":"/c"},{"from":"/c","to":"/a"}]`,
      [("new.html", "New")],
    )
    expect_circle(run_command("plan r"), ["/a", "/b", "/c"])

    write_json_release("r", `"pages":[],"redirects":[{"from":"/a","to":"/a"}]`)
    expect_circle(run_command("plan r"), ["/a"])
  })
}
