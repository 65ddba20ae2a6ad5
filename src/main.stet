// Runs the command that's asked for, and prints its report. The exit code is 0 if all is done, 1 if
// some group isn't, 2 if the work couldn't begin, and 3 if the report couldn't be written.
import cli
import client
import io
import sockets
import system
import ./board
import ./commands/options { Command, Options }
import ./commands/publish
import ./commands/rehearse
import ./commands/release_folder { read_manifest, read_release }
import ./commands/rollback
import ./origin { Origin }
import ./report { Report }
import ./rollout { Rollout }
import ./watch

// A change is sent only for a group that has come through `advance`, or to begin a rollback.
claim never uses Origin.commit except [Rollout.commit, rollback.make_opening_change]
claim never uses Rollout.commit except [Rollout.make_change]
claim never uses Rollout.make_change except [Rollout.advance]

// Only a check of a server can add to what's known of it.
claim never uses board.Board.saw_served except [watch.Watch.check_address]

claim never uses board.Board.saw_version except [
  watch.Watch.check_address,
  watch.Watch.check_version,
]

fn run(command: Command) -> Report {
  // The report names each failure that matters, so the client needn't log every attempt.
  with Http = client.new_pool(quiet: true) {
    match command {
      :plan(folder) => publish.show_plan(read_release(folder.path()))
      :publish(folder, target, selection) =>
        publish.run(read_release(folder.path(), selection.only), target)
      :rollback(folder, target) => {
        listed = read_manifest(folder.path())
        rollback.run(listed.name, listed.hosts, target)
      }
      :rehearse(folder, trial) => rehearse.run(folder.path(), trial)
    }
  }
}

fn run_and_report(command: Command) -> u8 {
  finished = run(command) catch e {
    return io.report(2, "publisher: {system.unquoted_line(e.message)}")
  }

  as_cleanup(() => io.write_stdout(finished.text)) catch e {
    return io.report(3, "publisher: the report was lost: {e}")
  }

  if finished.is_complete { 0 } else { 1 }
}

fn main() -> u8 {
  options = cli.read<Options>("publisher") catch e { return cli.report(e) }

  // A signal stops the waits, so the report still says how far each group got.
  (exit_code, received) =
    sockets.until_signal([:int, :term], 5s, () => run_and_report(options.command))
  if received is some(signal) { Signals.exit_with_signal(signal) }
  exit_code
}
