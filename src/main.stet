// The command line. The exit code is 0 if all is done, 1 if some group isn't, and 2 if the work
// couldn't begin.
import cli
import io
import system
import ./manifest { Manifest }
import ./plan
import ./release { Release }
import ./report
import ./site { Site }

// Publishes interlinked pages in an order that never sends a reader to a missing page.
data Options { command: Command }

type Command =
  | plan(folder: cli.File)  // show a release's groups and their order, without calling any server

Options is cli.Cli { command as "COMMAND" }

data CannotBegin { message: Text }
data Ending { report: Text, is_complete: Bool }

fn open_release(path: Path) -> (io.Folder, Manifest) {
  folder = io.Folder.open_to_read(path) catch e { fail CannotBegin { message: e.unquoted() } }
  source = folder.read("release.json") catch e { fail CannotBegin { message: e.unquoted() } }
  listed = manifest.parse(source) catch e { fail CannotBegin { message: "release.json: {e}" } }
  (folder, listed)
}

fn read_release(path: Path) -> Release {
  (folder, listed) = open_release(path)
  release.assemble(listed, file => folder.read(file))
}

fn show_plan(wanted: Release) -> Ending {
  groups = plan.with_redirects_last(Site.empty(), wanted.change_to(Site.empty()))
  Ending { report: report.of_plan(wanted, groups), is_complete: wanted.defects.is_empty() }
}

fn run(command: Command) -> Ending {
  match command {
    :plan(folder) => show_plan(read_release(folder.path()))
  }
}

fn main() -> u8 {
  options = cli.read<Options>("publisher") catch e { return cli.report(e) }
  ending = run(options.command) catch e {
    return io.report(2, "publisher: {system.unquoted_line(e.message)}")
  }

  io.write_stdout(ending.report) catch e {
    return io.report(3, "publisher: the report was lost: {e}")
  }

  if ending.is_complete { 0 } else { 1 }
}
