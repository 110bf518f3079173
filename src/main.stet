// home-rules HOUSEHOLD [EVENTS]
//
// Drives the library: runs one household through a list of events, and prints each one's outcome.
import cli
import io
import json { Json }
import system
import ./events { Event, Outcome }
import ./household { Household, Place }
import ./names { DeviceId, MemberId, Network }
import ./policy { Policy }

// Runs a household through its events, and prints a line of JSON for each.
data Options {
  household: cli.File,  // a JSON file with the policy, the owner and the home
  events: cli.File?,    // a JSON event on each line, or else standard input
}

Options is cli.Cli { household as "HOUSEHOLD", events as "EVENTS" }

data Setup is Json { policy: Policy, owner: MemberId, home: Network }

data Listing is Json { result: Text, tied: List<DeviceId>, places: List<Place>? }

data BadInput { message: Text }

fn read_household(file: cli.File) -> Household {
  contents = io.read(file.path())
  setup = json.decode_strict<Setup>(contents) catch e {
    fail BadInput { message: "household: {e}" }
  }

  Household(setup.policy, setup.owner, setup.home)
}

fn outcome_json(outcome: Outcome) -> Text {
  match outcome {
    :answered(answer) => json.encode(answer)
    :checked_in(true) => `{"result":"at_home"}`
    :checked_in(false) => `{"result":"not_at_home"}`
    :checked_in_untied => `{"result":"at_home","tied":false}`
    :devices(tied, places) => json.encode(Listing { result: "devices", tied, places })
    :done => `{"result":"done"}`
    :rejected(reason) => json.object().put("result", "rejected").put("reason", reason.name).finish()
  }
}

// Stops at a line that can't be read, since the answers after a skipped event could be wrong.
fn run(options: Options) {
  var plan = read_household(options.household), line_number = 0
  io.reader_or_stdin(options.events?.path()).each_line(line => {
    line_number += 1
    if line.trim().is_empty() { return }

    event = json.decode_strict<Event>(line) catch e {
      // The reader sees only this line, so it calls it line 1.
      problem = "{e}"
      fail BadInput { message: "line {line_number}: {problem.trim_prefix("line 1: ")}" }
    }

    Console.print(outcome_json(events.apply(edit plan, event)))
  })
}

fn main() -> u8 {
  options = cli.read<Options>("home-rules") catch e { return cli.report(e) }
  run(options) catch e {
    return match e {
      BadInput(bad) => io.report(1, "home-rules: {system.unquoted_line(bad.message)}")
      io.Error(reason) => io.report(2, "home-rules: {reason}")
    }
  }

  0
}
