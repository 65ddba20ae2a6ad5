fn with_fields(fields: Str) -> Manifest {
  parse(`{"name":"r","hosts":["G.example"],` + fields + "}")
}

fn retiring(address: Str) -> Manifest {
  with_fields(`"redirects":[{"to":"/new","from":` + json.quote(address) + "}]")
}

test "an address is a path with one spelling" {
  good = each("/", "/a/", "/cy/tŷ", "/a b.pdf")
  expect retiring(good).addresses() == [good]

  bad = each("", "a", "//a", "/a/../b", "/a/.", "/a?b", "/a#b", "/a%20b", "/a\n", "/_drafts/a")
  expect retiring(bad) fails json.Error { path: "redirects[0].from", .. }
}

test "an address has one use" {
  page = `{"address":"/a","file":"a.html","revision":1}`
  expect with_fields("\"pages\":[{page},{page}]") fails RepeatedAddress { address: "/a" }
  expect with_fields(
    "\"pages\":[{page}]," + `"redirects":[{"from":"/a","to":"/b"}]`
  ) fails RepeatedAddress { address: "/a" }
}

test "a translation can't share an address, or be listed twice for one language" {
  start = `"pages":[{"address":"/a","file":"a.html","revision":1,"translations":{`
  welsh = `"cy":{"address":"/cy","file":"cy.html","revision":1}`
  address = each("/a", "/cy")
  gaelic = `"gd":{"file":"gd.html","revision":1,"address":` + json.quote(address) + "}"
  expect with_fields("{start}{welsh},{gaelic}}}]") fails RepeatedAddress { .. }
  expect with_fields("{start}{welsh},{welsh.replace("/cy", "/b")}}}]") fails json.Error { .. }
}

test "a misspelled field can't turn a requirement off" {
  expect with_fields(`"required_language":["cy"]`) fails json.Error { .. }
}

test "a host is just a name" {
  hosts = each(`[]`, `[""]`, `["https://g.example"]`, `["g.example:80"]`, `["g.example/"]`)
  expect parse(`{"name":"r","hosts":` + hosts + "}") fails json.Error { .. }
}
