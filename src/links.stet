// Finds the addresses on this site that a file links to, as a browser would resolve them.
import html
import unicode
import url
import ./css
import ./site { Address }
import ./svg

// The names that the site is served under. A wrong one would make every link look external.
type Host = Text
  where Url.host_kind(it) is not none and not it.ends_with("."),
    "must be a host's name alone, such as guidance.example"

pub type Hosts = List<Host> where it.size > 0, "must name a host"

data UnreadableLink { link: Text }

// Each list has no repeats, and is in the file's order, except that a base comes first.
pub data Links { addresses: List<Address>, unresolved: List<Text> }

data Found { addresses: Set<Address> = Set(), unresolved: Set<Text> = Set() }

const byte_order_mark = "\u{feff}"
const kept_in_path = ascii_set_where(c => c.is_letter() or c.is_digit() or "/-._~".has(c))

pub type Syntax = html | svg | css

// `address` is where the file will be.
pub fn find(text: Str, syntax: Syntax, address: Str, hosts: Hosts) -> Links {
  base = "https://{hosts[0]}{address.percent_encode(kept_in_path)}"
  var found = Found {}
  match syntax {
    :html => found.add_document(html.tokens(text), base, hosts)
    :svg => found.add_document(svg.tokens(text), base, hosts)
    :css => found.add_links(css.links_in(text.trim_prefix(byte_order_mark)), base, hosts)
  }

  Links { addresses: found.addresses.keys(), unresolved: found.unresolved.keys() }
}

fn Found.add_links(edit self, links: [Text], base: Str, hosts: Hosts) {
  for link in links {
    target = address_of(link, base, hosts) catch e {
      @unresolved.add(e.link)
      continue
    }

    if target is some(address) { @addresses.add(address) }
  }
}

// A frame's srcdoc is a document too, and inherits the base of the one that it's in.
fn Found.add_document(edit self, tokens: [html.Token], inherited_base: Str, hosts: Hosts) {
  base = match base_link(tokens, edit @unresolved) {
    some(link) if scheme_of(link) is not some("data" | "javascript") => resolve(
      inherited_base, link,
    ) catch e {
      @unresolved.add(e.link)
      copy inherited_base
    }
    else => copy inherited_base
  }

  for at, token in tokens {
    :start(tag) = token else continue
    var links = links_in(tag)
    if tag.name == "style" and not (tag.foreign and tag.is_self_closing) {
      links.append(css.links_in(own_text(tokens[at + 1..])))
    }

    @add_links(links, base, hosts)
    if tag.get("srcdoc") is some(inner) { @add_document(html.tokens(inner), base, hosts) }
  }
}

// The href of the first base element that a browser would put in the document. One in a noscript
// would send some readers one way and the rest another, so it goes in `unresolved`.
fn base_link(tokens: [html.Token], edit unresolved: Set<Text>) -> Text? {
  var open_templates = 0, is_in_noscript = false
  for token in tokens {
    match token {
      :start(tag) if tag.foreign => {}
      :start(tag) if tag.name == "template" => open_templates += 1
      :end("template") if open_templates > 0 => open_templates -= 1
      _ if open_templates > 0 => {}
      :start(tag) if tag.name == "noscript" => is_in_noscript = true
      :end("noscript") => is_in_noscript = false
      :start(tag) if tag.name == "base" and tag.get("href") is some(link) => {
        if not is_in_noscript { return link }
        unresolved.add(link)
      }
      else => {}
    }
  }

  none
}

// The text that's directly inside an element, from the tokens after its start tag. In SVG, a style
// element may hold comments and other elements too.
fn own_text(tokens: [html.Token]) -> Text {
  var text = "", depth = 0
  for token in tokens {
    match token {
      :text(piece) if depth == 0 => text.add(piece)
      :start(tag) if not tag.is_self_closing => depth += 1
      :end(_) if depth == 0 => break
      :end(_) => depth -= 1
      else => {}
    }
  }

  text
}

fn links_in(tag: html.Tag) -> List<Text> {
  var links = List<Text>()
  for (name, value) in tag.attributes {
    match name {
      "href" if tag.name != "base" => links.push(value)
      "xlink:href" => links.push(value)
      _ if value.is_empty() => {}  // Only an empty href leads to the base.
      "src" | "action" | "formaction" | "poster" | "background" => links.push(value)
      "data" if tag.name == "object" => links.push(value)
      "srcset" | "imagesrcset" => links.append(candidates(value))
      "style" => links.append(css.links_in(value))
      "content" if tag.get("http-equiv")?.lower_ascii() == "refresh" => {
        if refresh_target(value) is some(link) { links.push(link) }
      }
      else => {}
    }
  }

  links
}

// Reads a list such as "small.png 1x, large.png 2x". An address may have commas inside it.
fn candidates(srcset: Str) -> List<Text> {
  separators = ascii_set(", \t\n\r\x0c")
  spaces = ascii_set(" \t\n\r\x0c")

  var links = List<Text>(), rest = srcset.trim_chars(separators)
  while not rest.is_empty() {
    end = rest.find_in(spaces) else rest.size
    link = rest[..end]
    links.push(link.trim_chars(","))
    after = if link.ends_with(",") { rest[end..] } else { rest[end..].cut(',').1 else "" }
    rest = after.trim_chars(separators)
  }

  links
}

// Reads an instruction such as "5; url=/next".
fn refresh_target(content: Str) -> Str? {
  separators = ascii_set(";, \t\n\r\x0c")

  instruction = content.trim()
  target = instruction[instruction.skip(try instruction.find_in(separators), separators)..]
  (label, value) = target.cut('=')
  link = if value is some(named) and label.trim().equals_no_case_ascii("url") {
    named.trim()
  } else {
    target
  }

  if link.strip_prefix("'") is some(quoted) { return quoted.cut('\'').0 }
  if link.strip_prefix("\"") is some(quoted) { return quoted.cut('"').0 }
  link
}

// Returns none unless it's a full http or https URL, at one of `hosts`.
pub fn address_in_url(link: Str, hosts: [Text]) -> Address? {
  if scheme_of(link) is none { return none }
  address_of(link, cleaned(link), hosts) catch _ { none }
}

// Returns none for a link that leaves the site.
fn address_of(link: Str, base: Str, hosts: [Text]) -> Address? {
  if scheme_of(link) is some(scheme) and scheme is not "http" | "https" { return none }

  absolute = resolve(base, link)
  parts = Url.raw_parts(absolute) else fail UnreadableLink { link }
  host = host_key((try parts.host).percent_decode() else fail UnreadableLink { link })
  if not hosts.any(own => host_key(own) == host) { return none }
  if parts.path.is_empty() { return "/" }

  // An escaped slash isn't a slash, and no address has one.
  if parts.path.lower_ascii().contains("%2f") { fail UnreadableLink { link } }
  parts.path.percent_decode() else fail UnreadableLink { link }
}

// Browsers ignore a host's case, the width of its letters and any invisible ones.
fn host_key(host: Str) -> Text {
  var visible = ""
  for c in host.chars {
    if not unicode.is_default_ignorable(c) { visible.push_char(c) }
  }

  unicode.name_key(unicode.nfkc(visible)).replace("。", ".").trim_suffix(".")
}

fn resolve(base: Str, link: Str) -> Text {
  url.resolve_as_written(base, cleaned(link)) else fail UnreadableLink { link }
}

// Drops the query and the fragment, and mends what a browser would.
fn cleaned(link: Str) -> Text {
  link.trim()
    .cut('#').0
    .cut('?').0
    .replace("\t", "")
    .replace("\n", "")
    .replace("\r", "")
    .replace("\\", "/")
    .replace(" ", "%20")
}

// In lowercase. Returns none for a relative link.
fn scheme_of(link: Str) -> Text? {
  in_scheme = ascii_set_where(c => c.is_letter() or c.is_digit() or "+-.".has(c))

  text = cleaned(link)
  (scheme, some(_)) = text.cut(':') else return none
  is_scheme = (try scheme.get(0)).is_letter() and scheme.skip(0, in_scheme) == scheme.size
  if is_scheme { scheme.lower_ascii() } else { none }
}
