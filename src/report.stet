// The text that each command prints.
import printf
import ./plan { Group }
import ./release { Release }
import ./site { Address }

pub fn of_plan(release: Release, groups: [Group]) -> Text {
  var lines: List<Text> = ["Release {release.name}, in {groups.size.with_noun("group", "groups")}:"]
  for at, group in groups {
    lines.push("  {at + 1}. {group.addresses.join(", ")}{waits(group)}")
    for address in group.addresses {
      if release.defects.get(address) is some(defect) { lines.push("     ! {address} {defect}") }
    }
  }

  var outside = Set<Address>()
  for _, content in release.contents {
    outside.extend(content.targets().filter(target => not release.contents.has(target)))
  }

  if not outside.is_empty() {
    lines.push("These have to be live already: {outside.keys().sorted().join(", ")}")
  }

  printable(lines)
}

fn waits(group: Group) -> Text {
  if group.is_last { return " (last)" }
  if group.needs.is_empty() { return "" }
  " (after {group.needs.map(at => "{at + 1}").join(", ")})"
}

// Links and servers' messages are other people's text.
fn printable(lines: [Text]) -> Text {
  lines.map(line => "{printf.replace_control_chars(line)}\n").join("")
}
