// The command. It exits with 1 if the scenario or the plan is refused, 2 if the scenario can't be
// read or an option is wrong, and 3 if the report can't be written.
import cli
import io
import system
import ./coordinator { RecoveryMode }
import ./plan
import ./plan_report
import ./report { Settings }
import ./scenario_file
import ./traffic { SampleSize }

type VoterCount = Int where it >= 0, "can't be negative"

// Simulates Fast Paxos on the scenario in FILE, or on standard input.
data Options {
  file: cli.File?,
  recovery: RecoveryMode = :classic,  // coordinated reuses the fast votes as promises
  seed: Int = 1,                      // picks the jitter, the losses and the random schedules
  samples: SampleSize = 1000,         // proposals in each random schedule
  brief: Bool,                        // leave out each slot's votes
  plan: Bool,                         // rank every setup, in place of the report
  survive: VoterCount?,               // voters down that each planned setup has to survive
}

Options is cli.Cli { file as "FILE", recovery as "--recovery" }

fn main() -> u8 {
  options = cli.read<Options>("fastvotes") catch e { return cli.report(e) }
  if options.survive is not none and not options.plan {
    return cli.report(cli.invalid("fastvotes", "--survive needs --plan"))
  }

  input = io.reader_or_stdin(options.file?.path()).read_all() catch e { return stop(2, "{e}") }
  text = input.utf8() else return stop(1, "the scenario isn't UTF-8")
  scenario = scenario_file.parse(text) catch e { return stop(1, e.message) }

  settings = Settings {
    recovery: options.recovery,
    seed: options.seed,
    samples: options.samples,
    shows_slots: not options.brief,
  }

  output = if options.plan {
    planned = plan.make(scenario, options.survive, options.samples, options.seed) catch refusal {
      return stop(1, plan_report.explain(refusal))
    }

    plan_report.write(scenario, planned)
  } else {
    report.write(scenario, settings)
  }

  io.with_stdout(add => add(output)) catch e { return stop(3, "the report is incomplete: {e}") }
  0
}

fn stop(exit_code: u8, message: Str) -> u8 {
  io.report(exit_code, "fastvotes: {system.unquoted_line(message)}")
}
