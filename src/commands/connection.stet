// Turns the command line's URLs into servers to call, and reads the index that a command starts
// from.
import cli
import error
import io
import settings
import web
import ../delivery
import ../origin { Origin }
import ../outage { Ledger, Outages }
import ../report { CannotBegin }
import ../site { Site }
import ../watch { Watch }
import ./options { Target, Trial }

// `hosts` are the names that the site is served under.
pub fn connect(target: Target, hosts: [Text]) -> (Origin, Watch, Ledger) {
  {
    url = url_of(target.origin)
    servers = target.servers.map(server => delivery.at(url_of(server), target.timeout, hosts))
    ledger = Ledger(target.timeout, target.wait, servers.map(server => copy server.name))
    (origin_at(url, target.timeout), Watch { servers, wait: target.wait }, ledger)
  } catch error.Error(e) {
    fail CannotBegin { message: e.operator_message() }
  }
}

fn url_of(option: cli.Setting) -> Url {
  settings.parse_url(option.setting())
    else fail CannotBegin { message: "{option.text()} isn't an http or https URL" }
}

fn origin_at(url: Url, timeout: Duration) -> Origin {
  origin.at(url, web.bearer_from_env("PUBLISH_TOKEN", url), timeout)
}

pub fn index_at(service: Origin) -> Site { read_index("the origin", () => service.read_index()) }

pub fn index_for(trial: Trial) -> Site {
  read_index("the origin's index", () => match (trial.origin, trial.index) {
    (some(url), _) => with Outages = Ledger(trial.timeout) {
      origin_at(url_of(url), trial.timeout).read_index()
    }
    (none, some(file)) => origin.parse_index(io.read(file.path()))
    (none, none) => panic("the command line has one of them")
  })
}

// `source` is what the message calls the thing that couldn't be read.
fn read_index(
  source: Str,
  attempt: fn() -> Site fails CannotBegin | error.Error | origin.Error | io.Error,
) -> Site {
  attempt() catch e {
    why: Text = match e {
      CannotBegin(failure) => failure.message
      error.Error(failure) => failure.operator_message()
      origin.Error(failure) => failure.message
      io.Error(failure) => failure.unquoted()
    }

    fail CannotBegin { message: "can't read {source}: {why}" }
  }
}
