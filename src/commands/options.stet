// The command line. The comments below are the text of --help.
import cli
import ../site { Address }

// Publishes interlinked pages in an order that never sends a reader to a missing page.
pub data Options { command: Command }

pub type Command =
  | plan(folder: cli.File)  // show a release's groups and their order, without calling any server
  | publish(folder: cli.File, Target, Selection)  // publish a release, or carry on with one
  // put back what a release replaced, and remove what it added
  | rollback(folder: cli.File, Target)
  | rehearse(folder: cli.File, Trial)  // show what publishing would do, and change nothing

pub data Target {
  origin: cli.Setting,      // where drafts and changes are sent, with the token in PUBLISH_TOKEN
  servers: ServerUrls,      // a delivery server. Name every one
  wait: Duration = 1m,      // how long a server has to show each draft or change
  timeout: Duration = 10s,  // how long one call may take
  jobs: JobCount = 8,       // how many uploads and checks to make at once
  strict: Bool,             // rehearse first, and don't start if there's any problem
}

pub data Selection {
  only: List<Address>,  // publish just this address of the release
}

pub data Trial {
  origin: cli.Setting?,     // whose index to read, with the token in PUBLISH_TOKEN
  index: cli.File?,         // a saved answer to GET /site, in place of --origin
  rollback: Bool,           // show what rolling back would do
  only: List<Address>,      // show what publishing just this address would do
  timeout: Duration = 10s,  // how long one call may take
}
  where only.is_empty() or not rollback, "--only can't be used with --rollback",
    (origin is none) != (index is none), "give one of --origin and --index"

type ServerUrls = List<cli.Setting> where it.size > 0, "is required"
type JobCount = u32 where it >= 1

Options is cli.Cli { command as "COMMAND" }
Target is cli.Cli { origin as "--origin URL", servers as "--server URL" }
Selection is cli.Cli { only as "--only ADDRESS" }

Trial is cli.Cli {
  origin as "--origin URL", index as "--index FILE", only as "--only ADDRESS"
}
