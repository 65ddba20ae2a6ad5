import ./samples

fn read_sample(file: Str) -> List<u8> {
  match file {
    "en.html" | "form.pdf" => copy `<a href="/contact">`.bytes
    "cy.HTM" => copy `<a href="cyswllt">`.bytes
    "notes.txt" => copy "Notes".bytes
    "latin1.html" => [0xe9]
    "bad-link.html" => copy `<a href="/100%">`.bytes
    "bad-links.html" => copy `<a href="/100%"><a href="/contact"><a href="/50%">`.bytes
    else => fail io.error("./{file}", :missing)
  }
}

// A release that requires Welsh, with one original at /en that has these fields.
fn release_with(file: Str, fields: Str) -> Release {
  start = `{"name":"r","hosts":["g.example"],"required_languages":["cy"],"pages":[{"address":"/en",`
  source = start + "\"revision\":2,\"file\":\"{file}\",{fields}}]}"
  assemble(manifest.parse(source), read_sample)
}

fn translated(welsh_revision: Int) -> Text {
  `"translations":{"fr":{"address":"/fr","file":"en.html","revision":1},`
    + `"cy":{"address":"/cy/grant","file":"cy.HTM","revision":`
    + "{welsh_revision}}}"
}

fn Release.page(self, address: Str) -> Page {
  some(:page(page)) = @contents.get(address) else panic("there's no such page")
  page
}

test "only a required translation is tied to its original" {
  release = release_with("en.html", translated(2))
  expect release.defects.is_empty() and release.drafts.size == 2
  expect release.page("/en").partners == ["/cy/grant"]
  expect release.page("/cy/grant").partners == ["/en"]
  expect release.page("/cy/grant").links == ["/cy/cyswllt"]
  expect release.page("/fr").partners == []
}

test "part of a release has just the named addresses, and their own defects" {
  var release = release_with("latin1.html", translated(1))
  release.narrow_to(Set.of([copy "/cy/grant", "/en"]))
  expect release.contents.keys() == ["/en", "/cy/grant"] and release.defects.keys() == ["/en"]

  release.narrow_to(Set.of([copy "/cy/grant"]))
  expect release.contents.keys() == ["/cy/grant"] and release.defects.is_empty()
  expect release.left_out.keys() == ["/fr", "/en"]
}

test "a named page is tied just as the whole release would tie it" {
  live = samples.site_of([("/en", samples.page(partners: ["/cy/grant", "/fr", "/unlisted"]))])
  var release = release_with("en.html", translated(2))
  if each(true, false) { release.narrow_to(Set.of([copy "/en"])) }
  expect release.content_for(live, "/en")?.partners() == ["/cy/grant", "/unlisted"]
}

test "each translation has its own file's bytes, type and links, whether or not it's required" {
  required = each(`[]`, `["cy"]`, `["fr"]`, `["cy","fr"]`)
  release = release_with("notes.txt", "\"required_languages\":{required},{translated(2)}")
  (address, file, media_type, targets) = each(
    ("/en", "notes.txt", "text/plain; charset=utf-8", ""),
    ("/fr", "en.html", "text/html; charset=utf-8", "/contact"),
    ("/cy/grant", "cy.HTM", "text/html; charset=utf-8", "/cy/cyswllt"),
  )

  page = release.page(address)
  expect release.drafts[page.draft] == read_sample(file)
  expect page.media_type == media_type and page.links.join(" ") == targets
}

// Requires Welsh, Gaelic and Polish. Each translation is a PDF with a link to its own contact page.
fn in_three_languages(polish_revision: Int) -> Text {
  translations = [("cy", 2), ("gd", 2), ("pl", polish_revision)].map(((language, revision)) => {
    "\"{language}\":\{\"address\":\"/{language}\",\"file\":\"form.pdf\","
      + "\"revision\":{revision},\"links\":[\"/{language}/contact\"]}"
  })

  `"required_languages":["cy","gd","pl"],"translations":{` + translations.join(",") + "}"
}

test "every required translation is tied to its original, and keeps its own listed links" {
  release = release_with("en.html", in_three_languages(2))
  expect release.defects.is_empty() and release.page("/en").partners == ["/cy", "/gd", "/pl"]

  translation = each("/cy", "/gd", "/pl")
  expect release.page(translation).partners == ["/en"]
  expect release.page(translation).links == ["{translation}/contact"]
}

test "the last required language counts as much as the first" {
  expect release_with("en.html", in_three_languages(1)).defects.get("/en")
    == [:translation_differs("pl", 1, 2)]
}

test "a required translation can't be missing, behind or ahead" {
  expect release_with("en.html", `"translations":{}`).defects.get("/en")
    == [:missing_translation("cy")]

  revision = each(1, 3)
  expect release_with("en.html", translated(revision)).defects.get("/en")
    == [:translation_differs("cy", revision, 2)]
}

test "a PDF has no links of its own, and can do without translations" {
  release = release_with("form.pdf", `"required_languages":[]`)
  expect release.defects.is_empty()
  expect release.page("/en").links == [] and release.page("/en").media_type == "application/pdf"
}

test "the manifest can add links to those that were found" {
  expect release_with("form.pdf", `"links":["/a"]`).page("/en").links == ["/a"]
  expect release_with("en.html", `"links":["/a"]`).page("/en").links == ["/a", "/contact"]
}

test "a page whose links can't be read has a defect" {
  expect release_with("gone.html", translated(2)).defects.get("/en") is some([:unreadable_file(_)])
  expect release_with("latin1.html", translated(2)).defects.get("/en") == [:not_utf8("latin1.html")]
  expect release_with("bad-link.html", translated(2)).defects.get("/en")
    == [:unreadable_link("/100%")]
}

test "a page has all of its defects, and its file's come first" {
  release = release_with("bad-links.html", `"required_languages":["pl","cy"],` + translated(1))
  expect release.defects["/en"] == [
    :unreadable_link("/100%"),
    :unreadable_link("/50%"),
    :missing_translation("pl"),
    :translation_differs("cy", 1, 2),
  ]
  expect release.page("/en").links == [] and release.other_links["/en"] == ["/contact"]
}

test "a file's last extension gives its media type" {
  (file, media_type) = each(
    ("a.b.CSS", "text/css; charset=utf-8"),
    ("a.js", "text/javascript; charset=utf-8"),
    ("a.svg", "image/svg+xml"),
    ("a.html.zip", "application/octet-stream"),
    ("html", "application/octet-stream"),
  )
  expect release_with(file, translated(2)).page("/en").media_type == media_type
}

// ## CSS, written in every way and in every place

table Reference    | css: Str {
  bare             | `a{background:url(LINK)}`
  spaced           | "a\{background:red URL(\r\n\tLINK )}"
  quoted           | `a{background:url("LINK")}`
  single_quoted    | `@font-face{src:Url( 'LINK?#iefix' )format("eot")}`
  nested           | `@media print{a{--b:image-set(url(LINK) 1x)}}`
  escaped_name     | `a{background:\75 r\l(LINK)}`
  after_comment    | `a{background:red/**/url(LINK)}`
  imported         | `@import "LINK" supports(content: "/no");`
  imported_tightly | `@IMPORT'LINK';`
  imported_url     | `@import url(LINK) print;`
  imported_later   | `@\69mport /* "/no" */ /**/"LINK";`
}

// None of these has a link, or hides the next.
table Filler       | css: Str {
  nothing          | ""
  comment          | `/* it's url(/no) @import "/no" **/`
  short_comment    | `/*/ url(/no) */`
  text             | `a{content:"url(/no) /* ' \" url(/no) \\"}`
  single_quoted    | `a{content:'@import "/no" \' url(/no)'}`
  continued_text   | "a\{content:'\\\r\nurl(/no)'}"
  unclosed_text    | "a\{content:'url(/no)\n}"
  other_function   | `a{b:my-url(/no) éurl(/no) 1url(/no) #url(/no) url (/no) u/**/rl(/no)}`
  other_rule       | `@charset "/no";@important "/no";@url(/no);a{b:import "/no"}`
  escaped_selector | `.a\"\/*,.b\'\(,.url{}`
  inline_data      | `a{b:url("DATA:,<a b='url(/no)'>") url(data:a/*;base64,//==)}`
  own_part         | `a{b:url(#c) url(" #c") url(\23 c)}`
  empty            | `a{b:url() url("")}`
  other_site       | `a{b:url(//other.example/*)}`
}

table Written | link: Str             | address: Str {
  relative    | "../a.png"            | "/a.png"
  beside      | "b.png?v=1#c"         | "/in/b.png"
  full        | "https://g.example/c" | "/c"
  escaped     | `/d\(1\)\ \'\"`       | `/d(1) '"`
  coded       | `\2f t\177 \000061b`  | "/tŷab"
  starred     | "/ŷ/*e*/"             | "/ŷ/*e*/"
}

table Holder        | file: Str | text: Str {
  sheet             | "a.css"   | "RAW"
  marked_sheet      | "a.CSS"   | "\u{feff}RAW"
  element           | "a.html"  | "url(/no)<style><!-- RAW --></style>url(/no)"
  unclosed_element  | "a.html"  | "<style>/*</style><STYLE/>RAW"
  attribute         | "a.html"  | `<p title="url(/no)" style="ESCAPED">`
  inline_drawing    | "a.html"  | "<svg><style>ESCAPED</svg>url(/no)"
  drawing           | "a.svg"   | "<svg><style/>url(/no)<style><!--url(/no)-->ESCAPED</style></svg>"
  drawing_data      | "a.svg"   | "<svg><style><g>url(/no)</g><g/><![CDATA[RAW]]></style></svg>"
  drawing_attribute | "a.SVG"   | `<?xml version="1.0"?><svg style="ESCAPED"/>`
}

// A release that has just this file, at /in/a.
fn release_of(file: Str, bytes: [u8]) -> Release {
  page = Original { address: "/in/a", file, revision: 1, required_languages: none }
  assemble(Manifest { name: "r", hosts: ["g.example"], pages: [page] }, _ => copy bytes)
}

test "a file's links are just those that a browser would follow from its CSS" (
  rules: List<(Filler, Reference, Written)>,
  holder: Holder,
) {
  css = rules
    .map(((filler, reference, written)) => filler.css + reference.css.replace("LINK", written.link))
    .join("")
  escaped = css.replace("<", "&lt;").replace("\"", "&quot;")
  release = release_of(holder.file, holder.text.replace("RAW", css).replace("ESCAPED", escaped))

  expect release.defects.is_empty()
  expect release.page("/in/a").links == Set.of(rules.map(rule => copy rule.2.address)).keys()
}

test "any file that links are read from has to be UTF-8, and they have to be resolved" {
  holder = each(Holder.all)
  expect release_of(holder.file, [0xe9]).defects.get("/in/a") == [:not_utf8(holder.file)]

  text = holder.text.replace("RAW", "url(/100%)").replace("ESCAPED", "url(/100%)")
  expect release_of(holder.file, text).defects.get("/in/a") == [:unreadable_link("/100%")]
}

// ## SVG, written in every way

// Below, S, H and X are the prefixes for SVG, XHTML and XLink, and O is for none of those.
table Prefixes | svg: Str | xhtml: Str | xlink: Str | other: Str {
  usual        | ""       | "html:"    | "xlink:"   | "note:"
  generated    | "ns0:"   | "ns1:"     | "ns2:"     | "ns3:"
  in_xhtml     | "svg:"   | ""         | "l:"       | "xlink:"
  swapped      | "xlink:" | "svg:"     | "html:"    | "o:"
  by_case      | "ab:"    | "Ab:"      | "AB:"      | "aB:"
  unusual      | "_s:"    | "é:"       | "x.l-1:"   | "ŷ:"
}

table Element | markup: Str {
  anchor      | `<S:a href="LINK"/>`
  old_anchor  | `<S:a X:href = 'LINK' ></S:a >`
  own_prefix  | `<S:image mine:href="LINK" xmlns:mine="http://www.w3.org/1999/xlink"/>`
  by_entity   | `<S:use xmlns:mine="&ns_xlink;" mine:href="LINK"/>`
  on_other    | `<O:a X:href="LINK"/>`
  after_angle | `<S:a title="a > b/>" href="LINK"/>`
  attribute   | `<S:g style="fill:url(&quot;LINK&quot;)"/>`
  style       | `<S:style>a{fill:url(&#39;LINK&#39;)}</S:style>`
  style_data  | `<S:style><S:g/><![CDATA[a>b{fill:url(LINK)}]]></S:style>`
  picture     | `<S:foreignObject><H:p><H:img src="LINK"/></H:p></S:foreignObject>`
  object      | `<S:foreignObject><H:object data="LINK"/></S:foreignObject>`
  xhtml_style | `<S:foreignObject><H:style>@import &quot;LINK&quot;;</H:style></S:foreignObject>`
  frame       | `<S:foreignObject><H:iframe srcdoc="&lt;a href=LINK>"/></S:foreignObject>`
}

// None of these has a link, or hides the next.
table Aside   | markup: Str {
  nothing     | ""
  other_href  | `<S:a O:href="/no" s:href="/no" xmlns:s="http://www.w3.org/2000/svg"/>`
  other_tag   | `<O:a href="/no"/><O:style>url(/no)</O:style><a xmlns="urn:other" href="/no"/>`
  rebound     | `<S:g xmlns:X:="urn:other"><S:g/><S:a X:href="/no"/></S:g>`
  rebound_end | `<S:a xmlns:X:="urn:other" X:href="/no"/>`
  closed      | `<S:foreignObject><H:script/><H:iframe/><H:textarea/><H:title/></S:foreignObject>`
  rare_closed | `<S:foreignObject><H:xmp/><H:noframes/><H:plaintext/><H:style/>url(/no)</S:foreignObject>`
  broken_out  | `<S:foreignObject><H:p/></S:foreignObject><p/><S:script/><S:style/>url(/no)`
  comment     | `<!-- > <a href="/no"/> -->`
  data        | `<S:script><![CDATA[> <a href="/no"/> <!-- ]]></S:script>`
  instruction | `<?note > <a href="/no"/> <!-- ?>`
  base        | `<S:base href="//other.example/"/>`
}

test "an SVG file's links are just those that a browser would follow from it" (
  prefixes: Prefixes,
  parts: List<(Aside, Element)>,
) {
  var body = ""
  for at, (aside, element) in parts {
    body.add(aside.markup + element.markup.replace("LINK", "/{at}"))
  }

  picture = `<?xml version="1.0"?><!DOCTYPE svg PUBLIC "a>b" "c" [`
    + `<!ENTITY ns_xlink "http://www.w3.org/1999/xlink"><!ENTITY unused '<a href="/no"/>'>]>`
    + `<S:svg xmlns:S:="http://www.w3.org/2000/svg" xmlns:H:="http://www.w3.org/1999/xhtml"`
    + " xmlns:X:=\"http://www.w3.org/1999/xlink\" xmlns:O:=\"urn:other\">{body}</S:svg>"
  written = picture
    .replace("S:", prefixes.svg)
    .replace("H:", prefixes.xhtml)
    .replace("X:", prefixes.xlink)
    .replace("O:", prefixes.other)
    .replace(":=", "=")

  release = release_of("a.svg", written)
  expect release.defects.is_empty()
  expect release.page("/in/a").links == List.filled_by(parts.size, at => "/{at}")
}

test "no SVG file can crash the reader" (pieces: List<(Aside, u8)>, noise: Text) {
  cut_short = pieces.map(((aside, size)) => copy aside.markup.first_bytes(Int(size) % 50))
  _ = release_of("a.svg", "<!DOCTYPE [<!ENTITY {noise}" + cut_short.join(noise))
  _ = release_of("a.svg", cut_short.join(noise))
}
