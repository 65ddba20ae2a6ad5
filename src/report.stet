// What each command prints, and whether that counts as success.
import printf
import ./outcome { Outcome }
import ./plan { Group }
import ./rehearsal { Effect, Rehearsal }
import ./release { Release, RunKind }
import ./site { Address }

// The exit code is 0 if it's complete, and otherwise 1.
pub data Report { text: Text, is_complete: Bool }

// What a command fails with if it has nothing to report. The exit code is then 2.
pub data CannotBegin { message: Text }

pub fn of_plan(release: Release, groups: [Group]) -> Report {
  var lines: List<Text> = ["Release {release.name}, in {groups.size.with_noun("group", "groups")}:"]
  for at, group in groups {
    lines.push("  {at + 1}. {group.addresses.join(", ")}{waits(group)}")
    for address in group.addresses {
      if release.defects.get(address) is some(defects) {
        lines.push("     ! {address} {defects[0]}")
      }
    }
  }

  var outside = Set<Address>()
  for _, content in release.contents {
    outside.extend(content.targets().filter(target => not release.contents.has(target)))
  }

  if not outside.is_empty() {
    lines.push("These have to be live already: {outside.keys().sorted().join(", ")}")
  }

  Report { text: printable(lines), is_complete: release.defects.is_empty() }
}

fn waits(group: Group) -> Text {
  if group.is_last { return " (last)" }
  if group.needs.is_empty() { return "" }
  " (after {group.needs.map(at => "{at + 1}").join(", ")})"
}

pub fn of_rollout(kind: RunKind, groups: [Group], outcomes: [Outcome]) -> Report {
  claim result.is_complete == every outcome in outcomes { outcome is :done }

  var finished = List<Text>(), unconfirmed = List<Text>(), held = List<Text>()
  for at, group in groups {
    line = "  {group.addresses.join(", ")}"
    match outcomes[at] {
      :done => finished.push(line)
      :unconfirmed(failure) => unconfirmed.append([line, "    {failure}"])
      :held(failure) => held.append([line, "    {failure}"])
      :blocked(cause) =>
        held.append([line, "    waits for {groups[cause.group].addresses[0]}: {cause.failure}"])
    }
  }

  done = match kind {
    :publish => "Live"
    :rollback => "Rolled back"
  }

  count = "{done}: {finished.size.with_commas()} of {groups.size.with_noun("group", "groups")}"
  lines = [count]
    + finished
    + section("Sent, but not confirmed:", unconfirmed)
    + section("Held back:", held)
  Report { text: printable(lines), is_complete: outcomes.all(outcome => outcome is :done) }
}

pub fn of_rehearsal(rehearsed: Rehearsal) -> Report {
  verb = match rehearsed.run_kind {
    :publish => "publish"
    :rollback => "roll back"
  }

  addresses = rehearsed.effects.keys().sorted()
  not_held = addresses.size - rehearsed.held_count()
  count =
    "Would {verb} {not_held.with_commas()} of {addresses.size.with_noun("address", "addresses")}"
  effects = addresses.map(address => effect_line(rehearsed.effects[address], address))

  // They're put in order as they'll be printed.
  problems = Set.of(rehearsed.problems.map(problem => printf.replace_control_chars("  {problem}")))
  lines = [count] + effects + section("Problems:", problems.keys().sorted())
  Report { text: printable(lines), is_complete: not_held == addresses.size }
}

fn effect_line(effect: Effect, address: Address) -> Text {
  match effect {
    :hold => "  hold {address}"
    :keep => "  keep {address}"
    :add => "  add {address}"
    :replace(covered) => "  replace {address} ({covered})"
    :retire(covered) => "  retire {address} ({covered})"
    :remove => "  remove {address}"
    :restore(returning) => "  restore {address} ({returning})"
  }
}

fn section(title: Str, lines: [Text]) -> List<Text> {
  if lines.is_empty() { [] } else { [copy title] + lines }
}

// Links and servers' messages are other people's text.
fn printable(lines: [Text]) -> Text {
  lines.map(line => "{printf.replace_control_chars(line)}\n").join("")
}
