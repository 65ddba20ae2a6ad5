// Generated histories of releases and rollbacks, most of them compared with a plain model.
import random
import tasks
import server/scenarios { CommandResult, Peers, peer_address, run_command, wait }
import ../editor { Editor }
import ../main { with_tool }
import ../model { Model, Texts }
import ../site { Edition }
import ../stand_ins { Snapshot, StandIns, servers }
import ./runs {
  expect_circle, expect_truthful, finished_in, no_record_of, rehearsal_at_origin, site_texts, tool,
  with_target,
}

with scenarios
with Peers = StandIns {}

// The rare things that a history may come to.
type Situation =
  | redirect_went_last
  | redirect_was_kept_back
  | redirect_went_early
  | unsound_release
  | circle_of_redirects
  | rollback_under_later_release
  | rollback_restored_a_page

data History { site: Model = Model(), met: Set<Situation> = Set() }

// Runs a command, which has to finish just if the model allows all of it and nothing is withheld.
// The site has to change at just the addresses that the report calls finished, and with healthy
// servers, as a rehearsal said it would.
fn History.run(
  edit self,
  command: Str,
  name: Str,
  addresses: [Text],
  wanted: Texts,
  options: Str = "",
) {
  (version, circle) = (Peers.version(), model.in_circles(wanted))
  rehearsed =
    rehearsal_at_origin(if command == "rollback" { "{name} --rollback" } else { "{name}{options}" })
  expect Peers.version() == version

  run = tool("{command} {name}{options}")
  expect (run.exit_code != 2 and rehearsed.exit_code != 2) or rehearsed == run
  if not circle.is_empty() {
    expect_circle(run, circle)
    expect Peers.version() == version
    @met.add(:circle_of_redirects)
    return
  }

  if command == "rollback" and not Peers.mentions(name, version) {
    expect run == no_record_of(name) and addresses.is_empty() and site_texts() == @site.texts()
    return
  }

  is_allowed = @site.allows(name, addresses, wanted)
  if command == "publish" and not is_allowed { @met.add(:unsound_release) }

  exit_code: u8 = if is_allowed and Peers.withheld_text is none { 0 } else { 1 }
  expect run == CommandResult { exit_code, stdout: run.stdout }

  if Peers.withheld_text is none {
    expect rehearsed
      == CommandResult { exit_code, stdout: @rehearsal_for(run, name, addresses, wanted) }
  }

  finished = finished_in(run.stdout)
  expect addresses.all(address => finished.has(address)) == (exit_code == 0)
  for address in finished { expect @site.put(name, address, wanted) }
  expect site_texts() == @site.texts()
  expect_truthful(run)
}

// What a rehearsal should have printed before this run, which the model hasn't taken in yet.
fn History.rehearsal_for(
  self,
  run: CommandResult,
  name: Str,
  addresses: [Text],
  wanted: Texts,
) -> Text {
  groups = run.stdout.lines().filter(line => line.starts_with("  /"))
  reported = groups.flat_map(line => line.trim().split_text(", ").map(address => copy address))
  finished = finished_in(run.stdout)
  verb = if run.stdout.starts_with("Live") { "publish" } else { "roll back" }

  var text = "Would {verb} {finished.size} of {reported.size.with_noun("address", "addresses")}\n"
  for address in reported.sorted() {
    line = if finished.has(address) {
      @site.effect(name, address, wanted)
    } else {
      "hold {address}"
    }

    text.add("  {line}\n")
  }

  problems = @site.problems(name, addresses, wanted)
  expect problems.is_empty() == (run.exit_code == 0)
  if not problems.is_empty() { text.add("Problems:\n  {problems.join("\n  ")}\n") }
  text
}

fn only_options(named: [Text]) -> Text { named.map(address => " --only {address}").join("") }

fn History.publish(edit self, name: Str, wanted: Texts, only: [Text] = []) {
  (first, before) = (Peers.version() + 1, @site.tied_texts())
  (named, uploaded) =
    (wanted.filter((address, _) => only.is_empty() or only.has(address)), Peers.drafts.size)
  @run("publish", name, named.keys(), wanted, only_options(only))

  // Nothing else is changed or uploaded.
  expect Peers.history[first..].all(snapshot => snapshot.changed.all(address => named.has(address)))
  expect Peers.drafts.values()[uploaded..].all(draft => named.values().has(draft.0))

  // An old address keeps its page until every server has all the new pages.
  for address, text in named {
    if model.is_page(text) or not model.is_page(before.get(address) else "") { continue }

    retired_at = Peers.history.find_last_where(snapshot => snapshot.changed.has(address))
    if retired_at is not some(version) or version < first {
      @met.add(:redirect_was_kept_back)
    } else if model.cannot_stay(address, before, named) {
      @met.add(:redirect_went_early)
    } else {
      on_slowest = Peers.texts_at(Peers.history[version].slowest)
      expect wanted.all((page, new) => not model.is_page(new) or on_slowest.get(page) == new)
      @met.add(:redirect_went_last)
    }
  }
}

fn History.roll_back(edit self, name: Str) {
  (own, before) = (@site.texts_from(name), site_texts())
  @run("rollback", name, own.keys(), Map())

  // What's left of the release keeps all that it relies on, since rolling back a later release
  // would bring it out again.
  (left, after) = (@site.texts_from(name), site_texts())
  for address, text in left {
    expect model.fits(text, after) or not model.fits(text, before)
    if after[address] != text and left.size < own.size { @met.add(:rollback_under_later_release) }
  }

  if own.any((address, _) => after.has(address) and not left.has(address)) {
    @met.add(:rollback_restored_a_page)
  }
}

// Sometimes the first try lacks a draft, and sometimes there's no second.
fn History.try_publishing(edit self, name: Str, wanted: Texts, edit rng: random.Rng) {
  new_pages =
    wanted.filter((address, text) => model.is_page(text) and Peers.text_at(address) != text)
  if rng.below(4) == 0 and rng.choice(new_pages.values()) is some(page) {
    Peers.withheld_text = page
    @publish(name, wanted)
    Peers.withheld_text = none
    if rng.below(3) == 0 { return }
  }

  @publish(name, wanted)
}

// Publishes new releases, changed ones and old ones again, with rollbacks in between. Then it rolls
// them all back, from the newest.
fn live_through(seed: u64) -> Set<Situation> {
  var editor = Editor(seed), rng = random.new(~seed), history = History {}
  var releases = List<Texts>()
  for step in 0..8 {
    match if step < 2 { 0 } else { rng.below(8) } {
      0..=3 => {
        if step >= 2 and rng.below(4) == 0 { _ = releases.pop() }  // It's rewritten under its name.
        at = releases.size
        releases.push(editor.write_next("r{at}"))
        history.try_publishing("r{at}", releases[at], edit rng)
      }
      4 => {
        at = rng.below(releases.size)
        history.try_publishing("r{at}", releases[at], edit rng)
      }
      else => history.roll_back("r{rng.below(releases.size)}")
    }
  }

  for at in reverse 0..releases.size { history.roll_back("r{at}") }
  history.met
}

test "any history of releases and rollbacks agrees with a plain model" (seed: u64) {
  set_time_limit(120s)
  with_tool(() => expect live_through(seed) succeeds)
}

test "the first histories come to every situation" {
  set_time_limit(120s)
  with_tool(() => {
    var met = Set<Situation>()
    for seed in 0..32 {
      Peers.history = [Snapshot {}]
      Peers.drafts.clear()
      met.add_all(live_through(u64(seed)))
    }

    expect met == Set.of(Situation.all)
  })
}

fn site_editions() -> Map<Text, List<Edition>> {
  records = Peers.history[Peers.version()].records
  Map.of(records.keys(), address => (address, copy records[address].editions))
}

test "parts of a release and then all of it give the same site as one go" (seed: u64) {
  set_time_limit(120s)
  with_tool(() => {
    var editor = Editor(seed), rng = random.new(~seed), history = History {}
    for at in 0..4 {
      (name, start, before) = ("r{at}", Peers.history.size, site_texts())
      wanted = editor.write_next(name)

      // The stand-ins then forget this run.
      drafts = copy Peers.drafts
      is_sound = tool("publish {name}").exit_code == 0
      in_one_go = site_editions()
      Peers.history.truncate(start)
      Peers.drafts = drafts

      for _ in 0..3 {
        only = wanted.keys().filter(_ => rng.below(3) > 0)
        if not only.is_empty() { history.publish(name, wanted, only) }
      }

      match rng.below(4) {
        0 => {}  // The next release finds this one unfinished.
        1 => {
          history.roll_back(name)
          expect site_texts() == before
        }
        else => {
          history.publish(name, wanted)
          expect not is_sound or site_editions() == in_one_go
        }
      }
    }
  })
}

test "the rules hold whichever draft or page a server lacks, in a publish or a rollback" (
  seed: u64,
) {
  set_time_limit(120s)
  with_tool(() => {
    var editor = Editor(seed), rng = random.new(~seed)
    texts = List.filled_by(3, at => editor.write_next("r{at}").values()).flat_map(all => all)
    for command in ["publish r0", "publish r1", "publish r2", "rollback r2", "rollback r1"] {
      Peers.withheld_text = copy rng.choice(texts)
      Peers.broken_address = copy rng.choice(site_texts().keys())
      expect_truthful(run_command(with_target(command, 500ms)))

      Peers.withheld_text = none
      Peers.broken_address = none
      expect_truthful(tool(command))
    }
  })
}

test "the rules hold when any three commands run at once" (seed: u64) {
  set_time_limit(120s)
  with_tool(() => {
    var editor = Editor(seed), rng = random.new(~seed)
    releases = List.filled_by(3, at => editor.write_next("r{at}"))
    for at in 0..1 + rng.below(2) { _ = tool("publish r{at}") }

    commands = List.filled_by(3, _ => {
      verb = if rng.below(2) == 0 { "publish" } else { "rollback" }
      (verb, rng.below(3), 50ms * rng.below(12))
    })

    tasks.each_index(commands.size, number => {
      (verb, at, delay) = commands[number]
      wait(delay)
      (first, circle) = (Peers.version(), model.in_circles(releases[at]))
      run = tool("{verb} r{at}")

      // Another run may change whether the origin knows the release.
      is_known =
        List.filled_by(Peers.version() + 1 - first, later => Peers.mentions("r{at}", first + later))
      if verb == "rollback" and run == no_record_of("r{at}") {
        expect is_known.has(false)
      } else if verb == "publish" and not circle.is_empty() {
        expect_circle(run, circle)
      } else {
        expect run.exit_code <= 1 and run.stderr == "" and (verb == "publish" or is_known.has(true))
      }

      // The servers are sound, so none is to blame.
      expect servers.all(server => not run.stdout.contains("{peer_address(server)}"))

      // What's called live was on the site in the run's last moments.
      expect verb == "rollback" or Peers.texts_in_last(20ms).any(texts => {
        finished_in(run.stdout).all(address => texts.get(address) == releases[at][address])
      })
    })

    for version in 0..=Peers.version() { expect model.is_sound(Peers.texts_at(version)) }
  })
}
