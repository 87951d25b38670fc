// audit [--plan] REQUIREMENTS LOG
//
// Prints where a trainee's hours count and what's still short, or the hours still to be worked.
import cli
import io
import system
import ./auditor
import ./input
import ./report

// Allocates a trainee's signed hours to fill as many required hours as the rules permit.
data Options {
  requirements: cli.File,  // a JSON list of areas, with their hours, caps and exclusivity
  log: cli.File,  // a CSV file with the columns id, hours, areas, signed and prior
  plan: Bool,  // print how many hours are still to be worked, and where, in place of the report
}

Options is cli.Cli { requirements as "REQUIREMENTS", log as "LOG" }

// A file that was read, but has a mistake in it.
type Invalid { message: Text }

fn answer(requirements: Path, log: Path, wants_plan: Bool) -> Text {
  requirements_text = io.read_text(requirements)
  log_text = io.read_text(log)
  tree = input.read_requirements(requirements_text) catch e {
    fail Invalid { message: "{requirements}: {e}" }
  }

  {
    entries = input.read_log(log_text)
    if wants_plan {
      report.plan_text(auditor.plan(tree, entries))
    } else {
      report.text(auditor.audit(tree, entries))
    }
  } catch e {
    fail Invalid { message: "{log}: {e}" }
  }
}

fn main() -> u8 {
  options = cli.read<Options>("audit") catch e { return cli.report(e) }
  text = answer(options.requirements.path(), options.log.path(), options.plan) catch e {
    return match e {
      Invalid(invalid) => io.report(1, "audit: {system.unquoted_line(invalid.message)}")
      io.Error(reason) => io.report(2, "audit: {reason}")
    }
  }

  io.write_stdout(text) catch e { return io.report(3, "audit: output was lost: {e}") }

  0
}
