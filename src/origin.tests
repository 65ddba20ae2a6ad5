import ./knowledge { Knowledge }

with Outages = outage.Ledger(timeout: 10s)

fn commit_answered(replies: List<web.SendResult>) -> Answer {
  var http = web.FakeHttp { replies }
  approved = rules.approve(Knowledge(Site.empty(), 1), Map())
  with Http = edit http { at("https://origin.example", none, 10s).commit(approved) }
}

fn index_answered(body: Str) -> Site {
  var http = web.FakeHttp { replies: [web.reply(200, body)] }
  with Http = edit http { at("https://origin.example", none, 10s).read_index() }
}

test "a change is in doubt if any attempt may have made it" {
  expect commit_answered([web.reply(500), web.reply(200)]) is :accepted
  expect commit_answered([web.reply(409)]) is :overtaken
  expect commit_answered([web.reply(403)]) is :refused(_)
  expect commit_answered([each(web.reply(500), :timed_out), web.reply(each(403, 409))])
    is :in_doubt(_)
}

test "a damaged index isn't taken for an empty site" {
  expect index_answered(`{"version":0,"records":{}}`) == Site.empty()
  expect index_answered(
    each("", "\{}", `{"version":1}`, `{"version":-1,"records":{}}`)
  ) fails Error { .. }
}

test "an index whose version leaves no room for changes is damaged" {
  expect index_answered(`{"records":{},"version":` + "{1 << 56}}") fails Error { .. }
}

test "any index that's believed can take a run's changes" {
  version = (1 << each(0..63)) - each(0, 1)
  var index = index_answered(`{"records":{},"version":` + "{version}}") catch _ { return }
  for _ in 0..100 { index.apply(Map()) }
  expect index.version == version + 100
}
