test "the end of the text closes whatever is open" {
  expect links_in(each(`url(/a`, `url("/a`, `url('/a\`, `@import "/a`, `url(/a)/* url(/b)`))
    == ["/a"]
  expect links_in(each(`url(`, `@import`, `@`, `\`, `"url(/a)`)) == []
}

test "a url() without quotes ends at its first closing bracket, even if it's malformed" {
  expect links_in(`url(/a b) url(/it's) url(/map(1).png) url(/c)`)
    == ["/a b", "/it's", "/map(1", "/c"]
}

test "an escape that names no character is replaced" {
  expect links_in(each(`url(\0)`, `url(\d800)`, `url(\ffffff)`)) == ["\u{fffd}"]
}

table Piece  | text: Str {
  url        | "url("
  imported   | "@import"
  close      | ")"
  quote      | `"`
  backslash  | `\`
  digits     | "fff"
  comment    | "/*"
  line_break | "\r\n"
  letter     | "ŷ"
}

test "no text can crash the reader, stall it or undo an earlier link" (
  pieces: List<Piece>,
  ending: Text,
) {
  rest = pieces.map(piece => copy piece.text).join("") + ending
  expect links_in("url(/a){rest}").first() == "/a"
}
