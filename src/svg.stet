// Reads an SVG file as XML, and gives the tokens that the same picture would have in an HTML page.
// It reads on past any mistake, so that none hides a link.
import html
import scan { Scanner }

const svg_namespace = "http://www.w3.org/2000/svg"
const xhtml_namespace = "http://www.w3.org/1999/xhtml"
const mathml_namespace = "http://www.w3.org/1998/Math/MathML"
const xlink_namespace = "http://www.w3.org/1999/xlink"

const spaces = ascii_set(" \t\n\r")
const name_ends = ascii_set(" \t\n\r<>/=")
const word_ends = ascii_set(" \t\n\r>[")

// An element that hasn't ended yet, and the prefixes that it binds.
data OpenElement { name: Text, prefixes: List<Text> }

data Document {
  tokens: List<html.Token> = [],
  open: List<OpenElement> = [],
  // Each prefix's namespaces, with the innermost last. The default one's prefix is "".
  bindings: Map<Text, List<Text>> = Map(),
  entities: Map<Text, Text> = Map(),  // from the doctype, by references such as "&name;"
}

// Names lose their prefixes, except that XLink's href is always xlink:href. A self-closed element
// gets an end tag.
pub fn tokens(source: Str) -> List<html.Token> {
  var scanner = scan.new(source), document = Document {}
  loop {
    text = scanner.eat_until('<')
    if not text.is_empty() { document.tokens.push(:text(html.unescape(text))) }
    if not scanner.eat("<") { return document.tokens }

    if scanner.eat("!--") {
      _ = read_through(edit scanner, "-->")
    } else if scanner.eat("![CDATA[") {
      document.tokens.push(:text(read_through(edit scanner, "]]>")))
    } else if scanner.eat("?") {
      _ = read_through(edit scanner, "?>")
    } else if scanner.eat("!") {
      if read_declaration(edit scanner) is ["ENTITY", name, value] {
        _ = document.entities.get_or_insert("&{name};", value)
      }
    } else if scanner.eat("/") {
      _ = read_through(edit scanner, ">")
      document.end_element()
    } else {
      name = scanner.eat_until_one_of(name_ends)
      if name.is_empty() { continue }

      (attributes, is_self_closed) = read_attributes(edit scanner)
      document.start_element(name, attributes)
      if is_self_closed { document.end_element() }
    }
  }
}

fn Document.start_element(edit self, name: Str, attributes: [(Text, Text)]) {
  var prefixes = List<Text>()
  for (attribute, value) in attributes {
    prefix = if attribute == "xmlns" { "" } else { attribute.strip_prefix("xmlns:") else continue }
    namespace = copy @entities.get(value) else html.unescape_attribute(value)
    @bindings.get_or_insert(prefix, []).push(namespace)
    prefixes.push(prefix)
  }

  tag = @as_html(name, attributes)
  @open.push(OpenElement { name: tag.name, prefixes })
  @tokens.push(:start(tag))
}

fn Document.end_element(edit self) {
  element = @open.pop() else return
  for prefix in element.prefixes { _ = @bindings[prefix].pop() }
  @tokens.push(:end(element.name))
}

// An element that browsers know nothing of keeps only XLink's href, and not even its name.
fn Document.as_html(self, name: Str, attributes: [(Text, Text)]) -> html.Tag {
  (prefix, local_name) = split_name(name)
  namespace = @namespace_of(prefix) else svg_namespace
  is_known = [svg_namespace, xhtml_namespace, mathml_namespace].has(namespace)

  html.Tag {
    name: if is_known { local_name } else { "" },
    attributes: attributes.filter_map(((attribute, value)) => {
      meaning: Text = match split_name(attribute) {
        ("", plain) if is_known => plain
        (other, "href") if @is_xlink(other) => "xlink:href"
        else => return none
      }

      (meaning, html.unescape_attribute(value))
    }),
    foreign: namespace != xhtml_namespace,
  }
}

fn Document.is_xlink(self, prefix: Str) -> Bool {
  if @namespace_of(prefix) is some(namespace) {
    prefix != "" and namespace == xlink_namespace
  } else {
    prefix == "xlink"
  }
}

// Returns none if it isn't bound, or is bound to an entity that's defined somewhere else.
fn Document.namespace_of(self, prefix: Str) -> Str? {
  namespace = try @bindings.get(prefix)?.last()
  if namespace.is_empty() or namespace.starts_with("&") { none } else { namespace }
}

// Returns the prefix, whose case matters, and the rest in lowercase.
fn split_name(name: Str) -> (Str, Text) {
  (prefix, some(local_name)) = name.cut(':') else return ("", name.lower_ascii())
  (prefix, local_name.lower_ascii())
}

// Reads the rest of a start tag, and also returns whether it's self-closed.
fn read_attributes(edit scanner: Scanner) -> (List<(Text, Text)>, Bool) {
  var attributes = List<(Text, Text)>()
  loop {
    scanner.skip_while(spaces)
    if scanner.eat("/>") { return (attributes, true) }
    if scanner.eat(">") or scanner.peek() is none | some('<') { return (attributes, false) }
    if scanner.eat("/") { continue }

    name = copy scanner.eat_until_one_of(name_ends)
    value = if scanner.eat_token("=") { read_word(edit scanner) } else { "" }
    attributes.push((name, value))
  }
}

// Returns the words of a declaration. A doctype's own declarations come after its bracket.
fn read_declaration(edit scanner: Scanner) -> List<Text> {
  var words = List<Text>()
  while not (scanner.eat_token(">") or scanner.eat_token("[") or scanner.is_at_end()) {
    words.push(read_word(edit scanner))
  }

  words
}

// Reads a word, or anything in quotes.
fn read_word(edit scanner: Scanner) -> Text {
  scanner.skip_while(spaces)
  for quote in ["\"", "'"] {
    if scanner.eat(quote) { return read_through(edit scanner, quote) }
  }

  scanner.eat_until_one_of(word_ends)
}

// Returns what comes before `end`, and consumes both.
fn read_through(edit scanner: Scanner, end: Str) -> Text {
  text = copy scanner.eat_until_text(end)
  _ = scanner.eat(end)
  text
}
