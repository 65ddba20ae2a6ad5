// Writes releases on a scenario's machine.
import json
import server/scenarios { write_file }

pub data Draft {
  address: Text,
  links: List<Text> = [],
  revision: Int = 1,
  welsh_revision: Int? = none,  // if it's set, there's a required translation at /cy + address
}

// The release is in the folder `name`. Each page's first word is its revision, and each Welsh page
// links to its original.
pub fn write_release(name: Str, drafts: [Draft], redirects: [(Str, Str)] = []) {
  var pages = List<Text>()
  for at, draft in drafts {
    write_page(name, "{at}.html", draft.revision, draft.links)
    var rest = `"required_languages":[]`
    if draft.welsh_revision is some(revision) {
      write_page(name, "{at}.cy.html", revision, [draft.address])
      rest = "\"translations\":\{\"cy\":\{{entry("/cy{draft.address}", "{at}.cy.html", revision)}}}"
    }

    pages.push("\{{entry(draft.address, "{at}.html", draft.revision)},{rest}}")
  }

  source = json.object()
    .put("name", name)
    .raw_list("hosts", [`"guidance.example"`])
    .raw_list("required_languages", [`"cy"`])
    .raw_list("pages", pages)
    .raw_list("redirects", redirects.map(((from, to)) => {
      json.object().put("from", from).put("to", to).finish()
    }))
    .finish()
  write_file("{name}/release.json", source)
}

fn entry(address: Str, file: Str, revision: Int) -> Text {
  "\"address\":\"{address}\",\"file\":\"{file}\",\"revision\":{revision}"
}

fn write_page(release: Str, file: Str, revision: Int, links: [Text]) {
  anchors = links.map(link => "<a href=\"{link}\">").join("")
  write_file("{release}/{file}", "{revision} from {release}/{file} {anchors}")
}
