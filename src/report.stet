// The text that each command prints.
import printf
import ./outcome { Outcome }
import ./plan { Group }
import ./rehearsal { Effect, Rehearsal }
import ./release { Release, RunKind }
import ./site { Address }

pub fn of_plan(release: Release, groups: [Group]) -> Text {
  var lines: List<Text> = ["Release {release.name}, in {groups.size.with_noun("group", "groups")}:"]
  for at, group in groups {
    lines.push("  {at + 1}. {group.addresses.join(", ")}{waits(group)}")
    for address in group.addresses {
      if release.defects.get(address) is some(defects) {
        lines.push("     ! {address} {defects[0]}")
      }
    }
  }

  var outside = Set<Address>()
  for _, content in release.contents {
    outside.extend(content.targets().filter(target => not release.contents.has(target)))
  }

  if not outside.is_empty() {
    lines.push("These have to be live already: {outside.keys().sorted().join(", ")}")
  }

  printable(lines)
}

fn waits(group: Group) -> Text {
  if group.is_last { return " (last)" }
  if group.needs.is_empty() { return "" }
  " (after {group.needs.map(at => "{at + 1}").join(", ")})"
}

pub fn of_rollout(kind: RunKind, groups: [Group], outcomes: [Outcome]) -> Text {
  var finished = List<Text>(), unconfirmed = List<Text>(), held = List<Text>()
  for at, group in groups {
    line = "  {group.addresses.join(", ")}"
    match outcomes[at] {
      :done => finished.push(line)
      :unconfirmed(failure) => unconfirmed.append([line, "    {failure}"])
      :held(failure) => held.append([line, "    {failure}"])
      :blocked(cause) =>
        held.append([line, "    waits for {groups[cause.group].addresses[0]}: {cause.failure}"])
    }
  }

  done = match kind {
    :publish => "Live"
    :rollback => "Rolled back"
  }

  count = "{done}: {finished.size.with_commas()} of {groups.size.with_noun("group", "groups")}"
  printable(
    [count]
      + finished
      + section("Sent, but not confirmed:", unconfirmed)
      + section("Held back:", held)
  )
}

pub fn of_rehearsal(rehearsed: Rehearsal) -> Text {
  verb = match rehearsed.run_kind {
    :publish => "publish"
    :rollback => "roll back"
  }

  addresses = rehearsed.effects.keys().sorted()
  not_held = addresses.size - rehearsed.held_count()
  count =
    "Would {verb} {not_held.with_commas()} of {addresses.size.with_noun("address", "addresses")}"
  effects = addresses.map(address => effect_line(rehearsed.effects[address], address))

  // They're put in order as they'll be printed.
  problems = Set.of(rehearsed.problems.map(problem => printf.replace_control_chars("  {problem}")))
  printable([count] + effects + section("Problems:", problems.keys().sorted()))
}

fn effect_line(effect: Effect, address: Address) -> Text {
  match effect {
    :hold => "  hold {address}"
    :keep => "  keep {address}"
    :add => "  add {address}"
    :replace(covered) => "  replace {address} ({covered})"
    :retire(covered) => "  retire {address} ({covered})"
    :remove => "  remove {address}"
    :restore(returning) => "  restore {address} ({returning})"
  }
}

fn section(title: Str, lines: [Text]) -> List<Text> {
  if lines.is_empty() { [] } else { [copy title] + lines }
}

// Links and servers' messages are other people's text.
fn printable(lines: [Text]) -> Text {
  lines.map(line => "{printf.replace_control_chars(line)}\n").join("")
}
