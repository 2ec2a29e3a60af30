// The command: reads a scenario, runs it and prints the report.
import cli
import io
import system
import ./report
import ./scenario { Scenario }
import ./simulation { Simulation }
import ./times

// Long enough that every waiting instruction is chased again after the scenario's last step.
const settling_time = 2h

// Simulates instructions that chase moving trucks from depot to depot, and reports each chase.
data Options {
  file: cli.File?,  // the scenario, which is otherwise read from standard input
  seed: u64 = 1,    // decides which packets the network's faults hit
  until: Text?,     // stop at this time, such as 9:30, and not two hours after the last step
}

Options is cli.Cli { file as "FILE", until as "--until TIME" }

fn default_end(plan: Scenario) -> Duration {
  (plan.steps.map(step => step.at).max() else 0s) + settling_time
}

fn read_scenario(file: cli.File?) -> Scenario {
  bytes = io.reader_or_stdin(file?.path()).read_all()
  text = bytes.utf8() else fail scenario.Mistake { message: "the scenario isn't UTF-8" }
  scenario.parse(text)
}

fn complain(exit_code: u8, message: Str) -> u8 {
  io.report(exit_code, "follow: {system.unquoted_line(message)}")
}

fn main() -> u8 {
  options = cli.read<Options>("follow") catch e { return cli.report(e) }
  var until: Duration? = none
  if options.until is some(text) {
    until = times.parse(text) else return complain(2, "--until takes a time, such as 9:30")
  }

  plan = read_scenario(options.file) catch e {
    return match e {
      scenario.Mistake(mistake) => complain(1, mistake.message)
      io.Error(reason) => complain(2, "{reason}")
    }
  }

  run = Simulation.run(plan, options.seed, until else default_end(plan))
  io.with_stdout(add => report.write(plan, run, line => add("{line}\n"))) catch e {
    return complain(3, "the report is incomplete: {e}")
  }

  0
}
