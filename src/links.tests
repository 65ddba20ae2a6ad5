const hosts: Hosts = ["guidance.example", "www.guidance.example"]

fn links_of(page: Str) -> Links { find(page, :html, "/grant/tŷ", hosts) }

fn found(page: Str) -> List<Address> {
  links = links_of(page)
  expect links.unresolved.is_empty()
  links.addresses
}

fn target(link: Str) -> Address? { copy found("<a href=\"{link}\">").first() }

test "a link is resolved against the page's address" {
  expect target("apply") == "/grant/apply"
  expect target("../contact?from=grant#phone") == "/contact"
  expect target("./") == "/grant/"
  expect target(each("", "#top", "?print", "t%C5%B7", "t&#375;")) == "/grant/tŷ"
  expect target(" \\forms\\a\n b.pdf ") == "/forms/a b.pdf"
}

test "a full address counts if it names one of the site's hosts" {
  expect target(each("HTTP://Guidance.Example./a", "//www.guidance.example:443/a")) == "/a"
  expect target("https://guidance.example") == "/"
  expect target(each("https://other.example/a", "//münchen.example/100%")) is none
  expect target(each("mailto:a@guidance.example", "tel:+44 20", "data:,%")) is none
}

test "a link that can't be resolved isn't passed over" {
  link = each("/100%", "/a%2Fb", "https:///a", "/%ff")
  expect links_of("<a href=\"{link}\">") == Links { addresses: [], unresolved: [link] }
}

test "a link that can't be resolved hides no other" {
  expect links_of(
    `<a href=/1%><a href=/a><iframe srcdoc="<a href=/2%><a href=/b>"></iframe><a href=/1%>`
  ) == Links { addresses: ["/a", "/b"], unresolved: ["/1%", "/2%"] }
  expect find("url(/1%) url(/a) url(/2%)", :css, "/s.css", hosts)
    == Links { addresses: ["/a"], unresolved: ["/1%", "/2%"] }
  expect links_of(`<a href=/1%><base href="https:///"><a href=a>`)
    == Links { addresses: ["/grant/a"], unresolved: ["https:///", "/1%"] }
}

test "forms, pictures, styles and refreshes are links too" {
  expect found(`<form action=/a><button formaction=/b><link href=/c><script src=/d></script>`)
    == ["/a", "/b", "/c", "/d"]
  expect found(`<img srcset="/a,1.png 1x,/b 2x, /c, /d"><object data=/e><video poster=/f>`)
    == ["/a,1.png", "/b", "/c", "/d", "/e", "/f"]
  content = each("0; URL='/a'", "5,/a", "0 url = /a")
  expect found("<meta http-equiv=Refresh content=\"{content}\">") == ["/a"]
}

test "text that only looks like a link isn't one, and repeats count once" {
  expect found(`<!-- <a href=/x> --><script>"<a href=/y>"</script><a href=/a><A HREF=/a>`) == ["/a"]
  expect found(`<meta http-equiv=refresh content=30><meta name=x content="0; url=/a">`) == []
}

test "the first base element applies to the whole page" {
  expect found(`<a href=a><base href="/forms/"><base href="/no/">`) == ["/forms/a"]
  expect found(`<base href="https://other.example/"><a href=/a>`) == []
}

test "no attribute can crash the reader" (value: Text) {
  _ = links_of("<meta http-equiv=refresh content='{value}' srcset='{value}'><a href='{value}'>")
}

test "a frame's own text has links too" {
  expect found(`<iframe srcdoc="<a href=/a>"></iframe>`) == ["/a"]
}

test "a background is a picture" { expect found(`<body background=/a>`) == ["/a"] }

test "an escaped or full-width host is still the site's" {
  expect target(each("//guidance%2Eexample/a", "//ｇuidance.example/a")) == "/a"
}

test "a base that browsers ignore hides no link" {
  base = each(`<template><base href="//other.example/"></template>`, `<base href="data:,">`)
  expect found("{base}<a href=/a>") == ["/a"]
}

test "a base that only some browsers obey can't be resolved" {
  expect links_of(`<noscript><base href="//other.example/"></noscript><a href=/a>`)
    == Links { addresses: ["/a"], unresolved: ["//other.example/"] }
}

test "a refresh's address ends at its closing quote, if it has an opening one" {
  expect found(`<meta http-equiv=refresh content="0; url='/a' now">`) == ["/a"]
  expect found(`<meta http-equiv=refresh content="0; url=/carers'">`) == ["/carers'"]
}

test "a form with an empty action doesn't lead to the base" {
  expect found(`<base href="/forms/"><form action="">`) == []
}

// ## One link, written in every way

table Carrier | markup: Str {
  anchor      | `<a href="LINK">`
  drawing     | `<svg><a xlink:href="LINK"></a></svg>`
  form        | `<form action="LINK"><button formaction="">`
  picture     | `<img src="" srcset="LINK 2x">`
  background  | `<table background="LINK">`
  style       | `<p style="background:url(LINK)">`
  refresh     | `<meta http-equiv=refresh content="0; url='LINK' now">`
  fallback    | `<noscript><a href="LINK"></a></noscript>`
}

// None of these changes where a link leads.
table Decoy | markup: Str {
  nothing   | ""
  template  | `<template><template></template><base href="//other.example/"></template>`
  stray_end | `</template><template><base href="//other.example/"></template>`
  drawing   | `<svg><base href="//other.example/"/></svg>`
  frame     | `<iframe srcdoc="<base href=//other.example/>"></iframe>`
  fallback  | `<noscript></noscript>`
}

// With each of these, `path` leads to /forms/a.
table Setting | markup: Str                     | path: Str {
  no_base     | ""                              | "../forms/a"
  folder      | `<base href="/forms/">`         | "a"
  relative    | `<base href="b/">`              | "../../forms/a"
  inline_data | `<base href="data:,">`          | "../forms/a"
  script      | `<base href=" JavaScript:x/y">` | "../forms/a"
}

type Spelling = plain | capital | escaped | wide | escaped_wide | hyphenated

fn spelled(letter: u8, spelling: Spelling) -> Text {
  wide = if letter == '.' { '。' } else { Char.of(u32(letter) + 0xfee0) else panic("it's wide") }
  match spelling {
    :plain => "{Char(letter)}"
    :capital => "{Char(letter)}".upper_ascii()
    :escaped => "%{letter.hex(2)}"
    :wide => "{wide}"
    :escaped_wide => "{wide}".percent_encode()
    :hyphenated => "&shy;{Char(letter)}"
  }
}

test "a link is found however it's written, in frames or not" (
  carrier: Carrier,
  decoy: Decoy,
  setting: Setting,
  host: [Spelling; 16]?,
  is_framed: [Bool; 2],
) {
  link = match host {
    some(spellings) => "//"
      + List.filled_by(16, at => spelled("guidance.example"[at], spellings[at])).join("")
      + "/forms/a"
    none => copy setting.path
  }

  var page = carrier.markup.replace("LINK", link)
  if is_framed[0] { page = framed(page) }
  page = "{decoy.markup}{setting.markup}{page}"
  if is_framed[1] { page = framed(page) }
  expect found(page) == ["/forms/a"]
}

fn framed(page: Str) -> Text {
  "<iframe srcdoc=\"{page.replace("&", "&amp;").replace("\"", "&quot;")}\"></iframe>"
}

test "a mistake in an SVG file hides no link" {
  picture = each(
    `<svg><a xlink:href="/a"/></svg>`,
    `<svg xmlns="&outside;" xmlns:xlink="&outside;"><a xlink:href="/a"/></svg>`,
    `</g><svg>1 < 2 <g <a download / ="" HREF=/a></svg>`,
  )
  expect find(picture, :svg, "/p.svg", hosts).addresses == ["/a"]
}

test "an HTML page has no namespaces, and its scripts don't close themselves" {
  expect found(`<svg xmlns:l="http://www.w3.org/1999/xlink"><a l:href="/a"/></svg>`) == []
  expect found(`<script/><a href="/a">`) == []
}
