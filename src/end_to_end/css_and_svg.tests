// The links in style sheets and SVG files.
import server/scenarios { CommandResult, Peers, run_command }
import ../main { with_tool }
import ../releases { page_in, write_release }
import ../stand_ins { StandIns }
import ./runs { tool }

with scenarios
with Peers = StandIns {}

test "a style sheet's links are resolved against its own address" {
  with_tool(() => {
    sheet = """
      @import "print.css";
      body \{ background: URL( '../img/crest.png?v=2' ) }

      """
    write_release("r", [
      page_in("/a", "a.html", `<link rel="stylesheet" href="/css/site.css">`),
      page_in("/css/site.css", "site.css", sheet),
    ])
    expect run_command("plan r") == CommandResult {
      stdout: """
        Release r, in 2 groups:
          1. /css/site.css
          2. /a (after 1)
        These have to be live already: /css/print.css, /img/crest.png

        """,
    }
  })
}

test "a page's own styles are resolved against its base" {
  with_tool(() => {
    page = `<base href="/assets/"><style>h1{background:url(h.png);clip-path:url(#c)}</style>`
      + `<p style="background:url(&quot;/logo.png&quot;)">url(/text.png)</p>`
    write_release("r", [page_in("/a", "a.html", page)])
    expect run_command("plan r") == CommandResult {
      stdout: """
        Release r, in 1 group:
          1. /a
        These have to be live already: /assets/h.png, /logo.png

        """,
    }
  })
}

test "a style sheet's comments, quoted text and data aren't links" {
  with_tool(() => {
    sheet = """
      /* url(/old.png) */
      a::after \{ content: "url(/said.png) /*" }
      b \{ background: url("data:image/svg+xml,<svg fill='url(/in.png)'/>") }
      i \{ background: url(https://other.example/x.png),
        url("https://guidance.example/map(1).png") }

      """
    write_release("r", [page_in("/s.css", "s.css", sheet)])
    expect run_command("plan r") == CommandResult {
      stdout: "Release r, in 1 group:\n  1. /s.css\nThese have to be live already: /map(1).png\n",
    }
  })
}

test "an SVG file has the links that it would have inside a page" {
  with_tool(() => {
    picture = "<?xml version=\"1.0\"?>\n"
      + `<svg xmlns="http://www.w3.org/2000/svg" xmlns:xlink="http://www.w3.org/1999/xlink">`
      + `<style>@import url(/chart.css);</style><!-- <a href="/gone"/> -->`
      + `<a href="/a"><text>Back</text></a><a href="/apply"><image xlink:href="tick.png"/></a>`
      + "</svg>\n"
    write_release("r", [
      page_in("/a", "a.html", `<object data="/img/flow.svg"></object>`),
      page_in("/img/flow.svg", "flow.svg", picture),
    ])
    expect run_command("plan r") == CommandResult {
      stdout: """
        Release r, in 1 group:
          1. /a, /img/flow.svg
        These have to be live already: /apply, /chart.css, /img/tick.png

        """,
    }
  })
}

fn expect_picture_needs(picture: Str, addresses: Str) {
  write_release("r", [page_in("/flow.svg", "flow.svg", picture)])
  expect run_command("plan r") == CommandResult {
    stdout: "Release r, in 1 group:\n  1. /flow.svg\nThese have to be live already: {addresses}\n",
  }
}

test "an SVG file's links count under whichever prefix is bound to SVG or XLink" {
  with_tool(
    () => expect_picture_needs(
      `<svg:svg xmlns:svg="http://www.w3.org/2000/svg" xmlns:ns1="http://www.w3.org/1999/xlink"`
        + ` xmlns:note="urn:example:notes"><svg:style>rect { fill: url(/paint.svg#p) }</svg:style>`
        + `<svg:a ns1:href="/apply" note:href="/draft"><svg:image ns1:href="tick.png"/></svg:a>`
        + "</svg:svg>\n",
      "/apply, /paint.svg, /tick.png",
    )
  )
}

test "a self-closed element in an SVG file ends there" {
  with_tool(
    () => expect_picture_needs(
      `<svg xmlns="http://www.w3.org/2000/svg">`
        + `<foreignObject><script xmlns="http://www.w3.org/1999/xhtml"/></foreignObject><a href="/a"/>`
        + `<foreignObject><iframe xmlns="http://www.w3.org/1999/xhtml"/></foreignObject><a href="/b"/>`
        + `<foreignObject><textarea xmlns="http://www.w3.org/1999/xhtml"/></foreignObject>`
        + "<a href=\"/c\"/></svg>\n",
      "/a, /b, /c",
    )
  )
}

test "a style sheet with a link that can't be resolved has a defect" {
  with_tool(() => {
    write_release("r", [page_in("/s.css", "s.css", "p \{ background: url(/100%) }\n")])
    expect run_command("plan r") == CommandResult {
      exit_code: 1,
      stdout: """
        Release r, in 1 group:
          1. /s.css
             ! /s.css has a link that can't be resolved: /100%

        """,
    }
  })
}

test "a style sheet that lacks its picture is held back, and so is the page that uses it" {
  with_tool(() => {
    write_release("r", [
      page_in("/p", "p.html", `<link rel="stylesheet" href="/s.css">`),
      page_in("/s.css", "s.css", `body{background:url(/crest.png)}`),
    ])
    expect tool("publish r") == CommandResult {
      exit_code: 1,
      stdout: """
        Live: 0 of 2 groups
        Held back:
          /s.css
            /s.css leads to /crest.png, which isn't on the site
          /p
            waits for /s.css: /s.css leads to /crest.png, which isn't on the site

        """,
    }
  })
}
