// An origin and three delivery servers that lag behind it. The origin takes any change that names
// its version, and checks the spec's rules from the drafts' own text, with none of the tool's code.
import codec
import json { Json }
import sha256
import server/scenarios { FakeResponse, PeerRequest, Peers }
import ./site { Change, Site }

pub const servers: List<Text> = ["one", "two", "three"]

// One version of the site.
pub data Snapshot {
  records: Change = Map(),
  changed: List<Text> = [],
  at: MonotonicTime? = none,  // none for the empty site that every server starts with
  slowest: Int = 0,           // the version that the slowest server was at when this one was made
}

// What a server does in place of its work. A status of 0 is no response.
pub table Symptom | status: Int | delay: Duration | retry_after: Str {
  hang            | 0           | 1h              | ""
  hang_up         | 0           | 0s              | ""
  maintenance     | 503         | 0s              | "5"
  overload        | 503         | 0s              | ""
  slow_gateway    | 504         | 9s              | ""
}

// The calls to `peer` that go wrong: those whose method, path and body contain `part`.
pub data Outage {
  peer: Text,
  part: Text = "",
  symptom: Symptom = :hang,
  spared: Int = 0,  // how many of them it answers first
  length: Duration = 24h,
  began: MonotonicTime? = none,
}

pub shared type StandIns {
  pub history: List<Snapshot> = [Snapshot {}],
  pub drafts: Map<Text, (Text, MonotonicTime)> = Map(),
  pub lags: Map<Text, Duration> = Map.of_pairs([("one", 0s), ("two", 100ms), ("three", 300ms)]),
  // Server three doesn't get drafts with this text, or cuts them short, or doesn't serve this
  // address, or stops here.
  pub withheld_text: Text? = none,
  pub damaged_text: Text? = none,
  pub broken_address: Text? = none,
  pub stuck_at: Int? = none,
  // How many milliseconds a server takes, the next time that it sends a page with this text.
  pub slow_pages: Map<(Text, Text), Int> = Map(),
  pub redirect_status: u16 = 301,
  pub location: Text = "PATH",       // how a redirect is written. OWN is the server's host and port
  pub wrong_location: Text? = none,  // where server three's redirects all lead
  pub outage: Outage? = none,
  pub change_delay: Duration = 0s,  // how long the origin takes to answer a change
}

fn StandIns.symptom_for(edit self, request: PeerRequest) -> Symptom? {
  edit outage = @outage else return none
  call = "{request.route.join("/")} {request.body}"
  if request.peer != outage.peer or not call.contains(outage.part) { return none }

  outage.spared -= 1
  if outage.spared >= 0 { return none }

  began = outage.began else Clock.monotonic()
  outage.began = began
  if Clock.monotonic() - began < outage.length { outage.symptom } else { none }
}

pub StandIns is Peers {
  fn respond(edit self, request: PeerRequest) -> FakeResponse {
    if @symptom_for(request) is some(symptom) {
      var response = FakeResponse { status: symptom.status, delay_ms: symptom.delay.ms() }
      if symptom.retry_after != "" { response.headers.push(("retry-after", symptom.retry_after)) }
      return response
    }

    if request.peer != "origin" {
      expect request.header("authorization") is none and request.route[0] == "GET"
      return @deliver(request)
    }

    if request.header("authorization") != "Bearer placeholder" {
      return FakeResponse { status: 401 }
    }

    match request.route {
      ["GET", "site"] => FakeResponse {
        body: json.encode(Site { version: @version(), records: @newest() }),
      }
      ["PUT", "drafts", id] => {
        expect id == codec.hex(sha256.sha256(request.body))
        if not @drafts.has(id) { @drafts[id] = (request.body, Clock.monotonic()) }
        FakeResponse {}
      }
      ["POST", "changes"] => @commit(request)
      else => FakeResponse { status: 404 }
    }
  }
}

pub fn StandIns.version(self) -> Size { @history.size - 1 }

fn StandIns.newest(self) -> Change { @history[@version()].records }

// Whether that version of the index names the release anywhere.
pub fn StandIns.mentions(self, release: Str, version: Int) -> Bool {
  json.encode(Site { version: 0, records: @history[version].records }).contains(json.quote(release))
}

// What the origin has at an address: a page's text, "-> " and an address, or "".
pub fn StandIns.text_at(self, address: Str) -> Text { @text_in(@newest(), address) }

// All that one version has, leaving out the addresses that are empty.
pub fn StandIns.texts_at(self, version: Int) -> Map<Text, Text> {
  records = @history[version].records
  var texts = Map.of(records.keys(), address => (address, @text_in(records, address)))
  texts.retain((_, text) => text != "")
  texts
}

// The same, for each version that the origin has been at during that time.
pub fn StandIns.texts_in_last(self, period: Duration) -> List<Map<Text, Text>> {
  first = @version_before(period)
  List.filled_by(@history.size - first, at => @texts_at(first + at))
}

fn StandIns.version_before(self, ago: Duration) -> Size {
  @history.count(snapshot => snapshot.at is some(at) and at + ago <= Clock.monotonic())
}

fn StandIns.text_in(self, records: Change, address: Str) -> Text {
  match records.get(address)?.editions.last()?.content {
    some(:page(page)) => @drafts[page.draft].0
    some(:redirect(redirect)) => "-> {redirect.to}"
    none => ""
  }
}

pub fn StandIns.version_on(self, server: Str) -> Size {
  arrived = @version_before(@lags[server])
  if server == "three" and @stuck_at is some(limit) { min(arrived, limit) } else { arrived }
}

fn StandIns.has_draft(self, server: Str, id: Str) -> Bool {
  (text, at) = @drafts.get(id) else return false
  is_withheld = server == "three" and @withheld_text is some(part) and text.contains(part)
  at + @lags[server] <= Clock.monotonic() and not is_withheld
}

fn StandIns.is_damaged(self, server: Str, id: Str) -> Bool {
  server == "three" and @damaged_text is some(part) and @drafts[id].0.contains(part)
}

// What a reader gets from this server, in the form of `text_at`.
pub fn StandIns.text_on(self, server: Str, address: Str) -> Text {
  if server == "three" and @broken_address == address { return "" }
  @text_in(@history[@version_on(server)].records, address)
}

fn StandIns.deliver(edit self, request: PeerRequest) -> FakeResponse {
  if request.route is [_, "_drafts", id] {
    if not @has_draft(request.peer, id) { return FakeResponse { status: 404 } }
    text = @drafts[id].0
    return FakeResponse { body: if @is_damaged(request.peer, id) { text[..1] } else { text } }
  }

  var headers: List<(Text, Text)> = [("site-version", "{@version_on(request.peer)}")]
  body = @text_on(request.peer, "/{request.route[1..].join("/")}")
  if body.strip_prefix("-> ") is some(target) {
    wrong = if request.peer == "three" { @wrong_location } else { none }
    right = @location.replace("OWN", request.header("host") else "").replace("PATH", target)
    headers.push(("location", wrong else right))
    return FakeResponse { status: @redirect_status, headers }
  }

  delay_ms = @slow_pages.swap_remove((request.peer, body)) else 0
  FakeResponse { status: if body.is_empty() { 404 } else { 200 }, headers, body, delay_ms }
}

data Proposal is Json { after: Int, records: Change }

fn StandIns.commit(edit self, request: PeerRequest) -> FakeResponse {
  proposal = json.decode<Proposal>(request.body) catch e { panic("the change is malformed: {e}") }
  if proposal.after != @version() { return FakeResponse { status: 409 } }

  var records = @newest()
  for address, record in proposal.records { records[address] = record }
  slowest = servers.map(server => @version_on(server)).min() else panic("no servers")
  @history.push(Snapshot {
    records,
    changed: proposal.records.keys(),
    at: Clock.monotonic(),
    slowest,
  })

  @check_rules()
  FakeResponse { delay_ms: @change_delay.ms() }
}

pub fn links_in(text: Str) -> List<Text> {
  if text.strip_prefix("-> ") is some(target) { return [target] }
  between(`href="`, '"', text) + between("url(", ')', text)
}

pub fn partners_in(text: Str) -> List<Text> { between(`partner="`, '"', text) }

fn between(start: Str, end: Ascii, text: Str) -> List<Text> {
  text.split_text(start).list()[1..].map(rest => copy rest.cut(end).0)
}

pub fn revision_in(text: Str) -> Int? { text.cut(' ').0.to_int() }

// An address, and those that it redirects to in turn.
fn StandIns.route(self, start: Str) -> List<Text> {
  var route: List<Text> = [copy start]
  while @text_at(route[route.size - 1]).strip_prefix("-> ") is some(next) {
    expect not route.has(next)
    route.push(next)
  }

  route
}

fn StandIns.check_rules(self) {
  Snapshot { records, changed, slowest, .. } = @history[@version()]
  for address in changed {
    if records[address].editions.last()?.content is some(:page(page)) {
      expect servers.all(
        server => @has_draft(server, page.draft) and not @is_damaged(server, page.draft)
      )
    }

    // Everything that it leads to is live on every server, or in its own group.
    for link in links_in(@text_at(address)).flat_map(first => @route(first)) {
      expect @text_at(link) != ""
      expect changed.has(link) or servers.all(server => @text_on(server, link) == @text_at(link))
    }

    // Nothing is removed that a page links to, in any version that a server may yet serve.
    if @text_at(address) != "" { continue }
    for snapshot in @history[slowest..] {
      for source in snapshot.records.keys() {
        expect changed.has(source) or not links_in(@text_in(snapshot.records, source)).has(address)
      }
    }
  }

  // An original and each of its required translations have the same revision.
  for address in records.keys() {
    text = @text_at(address)
    for partner in partners_in(text) { expect revision_in(@text_at(partner)) == revision_in(text) }
  }
}
