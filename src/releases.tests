// Writes releases on a scenario's machine.
import json
import server/scenarios { write_file }

pub data Draft {
  address: Text,
  links: List<Text> = [],
  revision: Int = 1,
  welsh_revision: Int? = none,  // if it's set, there's a required translation at /cy + address
  pdfs: List<Pdf> = [],
  form: Form = :anchor,
}

// A kind of file, and how a link is written in it.
pub table Form    | extension: Str | markup: Str {
  anchor          | "html"         | `<a href="LINK">`
  style_attribute | "html"         | `<p style="background:url(LINK)">`
  style_element   | "html"         | `<style>@import url(LINK);</style>`
  style_sheet     | "css"          | `p{background:url(LINK)}`
  drawing         | "svg"          | `<svg><a href="LINK"/></svg>`
}

// A required translation at its original's revision, whose links only release.json tells the tool.
pub data Pdf { language: Text, address: Text, links: List<Text> = [] }

// The release is in the folder `name`, and each Welsh page links to its original.
pub fn write_release(name: Str, drafts: [Draft], redirects: [(Str, Str)] = []) {
  _ = written_release(name, drafts, redirects)
}

// Also returns what each address should hold, in the form of the stand-ins' `text_at`.
pub fn written_release(name: Str, drafts: [Draft], redirects: [(Str, Str)]) -> Map<Text, Text> {
  var pages = List<Text>(), texts = Map<Text, Text>()
  for at, draft in drafts {
    var translations = json.object(), languages = List<Text>(), partners = List<Text>()
    if draft.welsh_revision is some(revision) {
      (address, file) = ("/cy{draft.address}", "{at}.cy.html")
      texts[address] = write_page(name, file, revision, [draft.address], [draft.address])
      translations = translations.raw("cy", entry(address, file, revision).finish())
      languages.push("cy")
      partners.push(address)
    }

    for pdf in draft.pdfs {
      file = "{at}.{pdf.language}.pdf"
      texts[pdf.address] = write_page(name, file, draft.revision, pdf.links, [draft.address])
      listed = entry(pdf.address, file, draft.revision).raw_list("links", quoted(pdf.links))
      translations = translations.raw(pdf.language, listed.finish())
      languages.push(pdf.language)
      partners.push(pdf.address)
    }

    file = "{at}.{draft.form.extension}"
    texts[draft.address] = write_page(name, file, draft.revision, draft.links, partners, draft.form)
    var page = entry(draft.address, file, draft.revision)
    if languages != ["cy"] {
      page = page.raw_list("required_languages", quoted(languages))
    }

    pages.push(page.raw("translations", translations.finish()).finish())
  }

  source = json.object()
    .put("name", name)
    .raw_list("hosts", [`"guidance.example"`])
    .raw_list("required_languages", [`"cy"`])
    .raw_list("pages", pages)
    .raw_list("redirects", redirects.map(((from, to)) => {
      json.object().put("from", from).put("to", to).finish()
    }))
    .finish()
  write_file("{name}/release.json", source)

  for (from, to) in redirects { texts[from] = "-> {to}" }
  texts
}

fn quoted(words: [Text]) -> List<Text> { words.map(word => json.quote(word)) }

fn entry(address: Str, file: Str, revision: Int) -> json.Writer {
  json.object().put("address", address).put("file", file).put("revision", revision)
}

// The text begins with the revision, and names the pages that have to share it.
fn write_page(
  release: Str,
  file: Str,
  revision: Int,
  links: [Text],
  partners: [Text],
  form: Form = :anchor,
) -> Text {
  anchors = links.map(link => form.markup.replace("LINK", link)).join("")
  pairs = partners.map(partner => "<p partner=\"{partner}\">").join("")
  text = "{revision} from {release}/{file} {anchors}{pairs}"
  write_file("{release}/{file}", text)
  text
}
