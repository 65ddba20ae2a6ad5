// Runs the tool against the stand-ins, and reads what it printed and what it left on the site.
import server/scenarios { CommandResult, Peers, peer_address, run_command }
import ../model { Texts }
import ../stand_ins { StandIns, servers }

with scenarios
with Peers = StandIns {}

// ## Running a command

pub fn with_target(command: Str, wait: Duration = 5s) -> Text {
  "{command} --wait {wait} --origin {peer_address("origin")}"
    + servers.map(server => " --server {peer_address(server)}").join("")
}

pub fn tool(command: Str) -> CommandResult { run_command(with_target(command)) }

pub fn expect_done(command: Str) {
  run = tool(command)
  expect run == CommandResult { stdout: run.stdout }
}

pub fn rehearsal_at_origin(arguments: Str) -> CommandResult {
  run_command("rehearse {arguments} --origin {peer_address("origin")}")
}

// It reads the index that `fixtures.save_index` wrote.
pub fn rehearsal_on_index(arguments: Str) -> CommandResult {
  run_command("rehearse {arguments} --index site.json")
}

// ## What came of it

// What the origin has, leaving out the addresses that are empty.
pub fn site_texts() -> Texts { Peers.texts_at(Peers.version()) }

// The addresses in a report's first section.
pub fn finished_in(report: Str) -> List<Text> {
  report
    .cut_text("\nSent, but").0
    .cut_text("\nHeld back").0
    .words()
    .filter(word => word.starts_with("/"))
    .map(word => copy word.trim_suffix(","))
}

// Expects every server to have what the origin has, wherever the report says that the run finished.
pub fn expect_truthful(run: CommandResult) {
  for address in finished_in(run.stdout) {
    for server in servers {
      expect Peers.text_on(server, address) == Peers.text_at(address)
    }
  }
}

// Expects the command to have been refused for a circle of redirects through these addresses.
pub fn expect_circle(run: CommandResult, circle: [Text]) {
  expect run == CommandResult { exit_code: 2, stderr: run.stderr }
  expect circle.any(address => {
    run.stderr == "publisher: release.json: the redirect from {address} goes round in a circle\n"
  })
}

pub fn no_record_of(name: Str) -> CommandResult {
  CommandResult {
    exit_code: 2,
    stderr: "publisher: the origin has no record of release {name}, so nothing was rolled back\n",
  }
}
