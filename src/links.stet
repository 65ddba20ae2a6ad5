// Finds the addresses on this site that an HTML page links to, as a browser would resolve them.
import html
import url
import ./site { Address }

// The names that the site is served under. A wrong one would make every link look external.
type Host = Text
  where Url.host_kind(it) is not none and not it.ends_with("."),
    "must be a host's name alone, such as guidance.example"

pub type Hosts = List<Host> where it.size > 0, "must name a host"

pub data UnreadableLink { link: Text }

const kept_in_path = ascii_set_where(c => c.is_letter() or c.is_digit() or "/-._~".has(c))

// Returns each address once, in the page's order. `address` is where the page will be.
pub fn find(page: Str, address: Str, hosts: Hosts) -> List<Address> {
  tags = html.tokens(page).filter_map(token => if token is :start(tag) { tag } else { none })

  var base = "https://{hosts[0]}{address.percent_encode(kept_in_path)}"
  if tags.first_where(tag => tag.name == "base" and tag.get("href") is not none) is some(tag) {
    base = resolve(base, tag.get("href") else panic("the tag was chosen for its href"))
  }

  var found = Set<Address>()
  for tag in tags {
    for link in links_in(tag) {
      if address_of(link, base, hosts) is some(target) { found.add(target) }
    }
  }

  found.keys()
}

fn links_in(tag: html.Tag) -> List<Text> {
  var links = List<Text>()
  for (name, value) in tag.attributes {
    match name {
      "href" if tag.name != "base" => links.push(value)
      "src" | "action" | "formaction" | "poster" | "xlink:href" => links.push(value)
      "data" if tag.name == "object" => links.push(value)
      "srcset" | "imagesrcset" => links.append(candidates(value))
      "content" if tag.get("http-equiv")?.lower_ascii() == "refresh" => {
        if refresh_target(value) is some(link) { links.push(link) }
      }
      else => {}
    }
  }

  links
}

// Reads a list such as "small.png 1x, large.png 2x". An address may have commas inside it.
fn candidates(srcset: Str) -> List<Text> {
  separators = ascii_set(", \t\n\r\x0c")
  spaces = ascii_set(" \t\n\r\x0c")

  var links = List<Text>(), rest = srcset.trim_chars(separators)
  while not rest.is_empty() {
    end = rest.find_in(spaces) else rest.size
    link = rest[..end]
    links.push(link.trim_chars(","))
    after = if link.ends_with(",") { rest[end..] } else { rest[end..].cut(',').1 else "" }
    rest = after.trim_chars(separators)
  }

  links
}

// Reads an instruction such as "5; url=/next".
fn refresh_target(content: Str) -> Str? {
  separators = ascii_set(";, \t\n\r\x0c")
  quotes = ascii_set("'\"")

  instruction = content.trim()
  target = instruction[instruction.skip(try instruction.find_in(separators), separators)..]
  (label, value) = target.cut('=')
  link = if value is some(named) and label.trim().equals_no_case_ascii("url") {
    named
  } else {
    target
  }

  link.trim().trim_chars(quotes)
}

// Returns none for a link that leaves the site.
fn address_of(link: Str, base: Str, hosts: Hosts) -> Address? {
  if has_other_scheme(cleaned(link)) { return none }

  absolute = resolve(base, link)
  parts = Url.raw_parts(absolute) else fail UnreadableLink { link }
  host = try parts.host
  if not hosts.any(own => own.equals_no_case_ascii(host.trim_suffix("."))) { return none }
  if parts.path.is_empty() { return "/" }

  // An escaped slash isn't a slash, and no address has one.
  if parts.path.lower_ascii().contains("%2f") { fail UnreadableLink { link } }
  parts.path.percent_decode() else fail UnreadableLink { link }
}

fn resolve(base: Str, link: Str) -> Text {
  url.resolve_as_written(base, cleaned(link)) else fail UnreadableLink { link }
}

// Drops the query and the fragment, and mends what a browser would.
fn cleaned(link: Str) -> Text {
  link.trim()
    .cut('#').0
    .cut('?').0
    .replace("\t", "")
    .replace("\n", "")
    .replace("\r", "")
    .replace("\\", "/")
    .replace(" ", "%20")
}

// Whether the link begins with a scheme such as mailto: or tel:, which never names a page.
fn has_other_scheme(link: Str) -> Bool {
  in_scheme = ascii_set_where(c => c.is_letter() or c.is_digit() or "+-.".has(c))

  (scheme, some(_)) = link.cut(':') else return false
  scheme.get(0) is some(first)
    and first.is_letter()
    and scheme.skip(0, in_scheme) == scheme.size
    and scheme.lower_ascii() is not "http" | "https"
}
