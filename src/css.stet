// Finds each url() and @import in CSS, which is split into tokens as a browser would split it.
import scan { Scanner }

const spaces = ascii_set(" \t\n\r\x0c")

// Returns the links with their escapes decoded, but not yet resolved.
pub fn links_in(css: Str) -> List<Text> {
  var scanner = scan.new(css), links = List<Text>()
  loop {
    skip_blanks(edit scanner)
    if scanner.is_at_end() { return links }

    // Whatever the base, an empty link loads nothing, and #part is in the page that's styled.
    link = read_token(edit scanner) else continue
    if not link.cut('#').0.is_blank() { links.push(link.trim()) }
  }
}

fn skip_blanks(edit scanner: Scanner) {
  loop {
    scanner.skip_while(spaces)
    if not scanner.eat("/*") { return }
    _ = scanner.eat_until_text("*/")
    _ = scanner.eat("*/")
  }
}

// Consumes at least one character, and returns the link that begins there, if there is one.
fn read_token(edit scanner: Scanner) -> Text? {
  if read_string(edit scanner) is not none { return none }

  start = scanner.offset()
  if read_name(edit scanner).equals_no_case_ascii("url") and scanner.eat("(") {
    scanner.skip_while(spaces)
    return read_string(edit scanner) else read_while(edit scanner, c => c != ')')
  }

  if scanner.offset() > start { return none }
  match scanner.next() {
    some('#') => _ = read_name(edit scanner)
    some('@') => if read_name(edit scanner).equals_no_case_ascii("import") {
      skip_blanks(edit scanner)
      return read_string(edit scanner)
    }
    else => {}
  }

  none
}

fn read_name(edit scanner: Scanner) -> Text {
  read_while(edit scanner, c => c is 'a'..='z' | 'A'..='Z' | '0'..='9' | '-' | '_' or Int(c) > 127)
}

// A string that isn't closed ends with its line.
fn read_string(edit scanner: Scanner) -> Text? {
  quote = try scanner.peek()
  if quote is not '"' | '\'' { return none }

  _ = scanner.next()
  text = read_while(edit scanner, c => c != quote and c is not '\n' | '\r' | '\x0c')
  _ = scanner.next()
  text
}

// An escaped character is decoded, and is always accepted.
fn read_while(edit scanner: Scanner, accepts: fn(Char) -> Bool) -> Text {
  var text = ""
  loop {
    text.add(scanner.eat_chars_while(c => c != '\\' and accepts(c)))
    if not scanner.eat("\\") { return text }
    if read_escape(edit scanner) is some(escaped) { text.push_char(escaped) }
  }
}

// Reads what follows a backslash. An escaped line break stands for nothing.
fn read_escape(edit scanner: Scanner) -> Char? {
  var code: u32 = 0, digit_count = 0
  while digit_count < 6 and scanner.peek()?.to_digit(16) is some(digit) {
    _ = scanner.next()
    code = code * 16 + u32(digit)
    digit_count += 1
  }

  if digit_count == 0 {
    return if eat_line_break(edit scanner) { none } else { scanner.next() }
  }

  // One space may mark the end of the digits.
  _ = eat_line_break(edit scanner) or scanner.eat(" ") or scanner.eat("\t")
  if code != 0 and Char.of(code) is some(valid) { valid } else { '\u{fffd}' }
}

fn eat_line_break(edit scanner: Scanner) -> Bool {
  scanner.eat("\r\n") or scanner.eat("\n") or scanner.eat("\r") or scanner.eat("\x0c")
}
