// Writes releases on a scenario's machine.
import json
import server/scenarios { write_file }

pub data Draft {
  address: Text,
  links: List<Text> = [],
  revision: Int = 1,
  welsh_revision: Int? = none,  // if it's set, there's a required translation at /cy + address
  pdfs: List<Pdf> = [],
  form: Form = :anchor,
  own_file: File? = none,  // in place of the one that would be made from the fields above
}

pub data File { name: Text, text: Text }

// A page whose file the test spells out.
pub fn page_in(address: Str, name: Str, text: Str) -> Draft {
  Draft { address, own_file: File { name, text } }
}

// A kind of file, and how a link is written in it.
pub table Form    | extension: Str | markup: Str {
  anchor          | "html"         | `<a href="LINK">`
  style_attribute | "html"         | `<p style="background:url(LINK)">`
  style_element   | "html"         | `<style>@import url(LINK);</style>`
  style_sheet     | "css"          | `p{background:url(LINK)}`
  drawing         | "svg"          | `<svg><a href="LINK"/></svg>`
}

// A required translation at its original's revision, whose links only release.json tells the tool.
pub data Pdf { language: Text, address: Text, links: List<Text> = [] }

// The release is in the folder `name`, and each Welsh page links to its original.
pub fn write_release(name: Str, drafts: [Draft], redirects: [(Str, Str)] = []) {
  _ = written_release(name, drafts, redirects)
}

// Also returns what each address should hold, in the form of the stand-ins' `text_at`.
pub fn written_release(name: Str, drafts: [Draft], redirects: [(Str, Str)]) -> Map<Text, Text> {
  var pages = List<Text>(), texts = Map<Text, Text>()
  for at, draft in drafts {
    var translations = json.object(), languages = List<Text>(), partners = List<Text>()
    if draft.welsh_revision is some(revision) {
      (address, file) = ("/cy{draft.address}", "{at}.cy.html")
      texts[address] = text_of(name, file, revision, [draft.address], [draft.address])
      write_file("{name}/{file}", texts[address])
      translations = translations.raw("cy", entry(address, file, revision).finish())
      languages.push("cy")
      partners.push(address)
    }

    for pdf in draft.pdfs {
      file = "{at}.{pdf.language}.pdf"
      texts[pdf.address] = text_of(name, file, draft.revision, pdf.links, [draft.address])
      write_file("{name}/{file}", texts[pdf.address])
      listed = entry(pdf.address, file, draft.revision).raw_list("links", quoted(pdf.links))
      translations = translations.raw(pdf.language, listed.finish())
      languages.push(pdf.language)
      partners.push(pdf.address)
    }

    file = draft.own_file?.name else "{at}.{draft.form.extension}"
    texts[draft.address] = draft.own_file?.text
      else text_of(name, file, draft.revision, draft.links, partners, draft.form)
    write_file("{name}/{file}", texts[draft.address])

    var page = entry(draft.address, file, draft.revision)
    if languages != ["cy"] {
      page = page.raw_list("required_languages", quoted(languages))
    }

    pages.push(page.raw("translations", translations.finish()).finish())
  }

  source = json.object()
    .put("name", name)
    .raw_list("hosts", [`"guidance.example"`])
    .raw_list("required_languages", [`"cy"`])
    .raw_list("pages", pages)
    .raw_list("redirects", redirects.map(((from, to)) => {
      json.object().put("from", from).put("to", to).finish()
    }))
    .finish()
  write_file("{name}/release.json", source)

  for (from, to) in redirects { texts[from] = "-> {to}" }
  texts
}

// For a test that spells out release.json. `fields` are those after its name and its hosts. It goes
// in the folder r, since a release's name needn't be its folder's.
pub fn write_json_release(name: Str, fields: Str, files: [(Str, Str)] = []) {
  start = `{"name":"` + name + `","hosts":["guidance.example"],`
  write_file("r/release.json", start + fields + "}")
  for (file, text) in files { write_file("r/{file}", text) }
}

fn quoted(words: [Text]) -> List<Text> { words.map(word => json.quote(word)) }

fn entry(address: Str, file: Str, revision: Int) -> json.Writer {
  json.object().put("address", address).put("file", file).put("revision", revision)
}

// The text begins with the revision, and names the pages that have to share it.
fn text_of(
  release: Str,
  file: Str,
  revision: Int,
  links: [Text],
  partners: [Text],
  form: Form = :anchor,
) -> Text {
  anchors = links.map(link => form.markup.replace("LINK", link)).join("")
  pairs = partners.map(partner => "<p partner=\"{partner}\">").join("")
  "{revision} from {release}/{file} {anchors}{pairs}"
}
