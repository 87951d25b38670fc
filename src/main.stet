// audit REQUIREMENTS LOG
//
// Prints where a trainee's hours count, and what's still short.
import cli
import io
import system
import ./auditor { Audit }
import ./input
import ./report

// Allocates a trainee's signed hours to fill as many required hours as the rules permit.
data Options {
  requirements: cli.File,  // a JSON list of areas, with their hours, caps and exclusivity
  log: cli.File,           // a CSV file with the columns id, hours, areas, signed and prior
}

Options is cli.Cli { requirements as "REQUIREMENTS", log as "LOG" }

// A file that was read, but has a mistake in it.
type Invalid { message: Text }

fn audit_files(requirements: Path, log: Path) -> Audit {
  requirements_text = io.read_text(requirements)
  log_text = io.read_text(log)
  tree = input.read_requirements(requirements_text) catch e {
    fail Invalid { message: "{requirements}: {e}" }
  }

  auditor.audit(tree, input.read_log(log_text)) catch e { fail Invalid { message: "{log}: {e}" } }
}

fn main() -> u8 {
  options = cli.read<Options>("audit") catch e { return cli.report(e) }
  audit = audit_files(options.requirements.path(), options.log.path()) catch e {
    return match e {
      Invalid(invalid) => io.report(1, "audit: {system.unquoted_line(invalid.message)}")
      io.Error(reason) => io.report(2, "audit: {reason}")
    }
  }

  io.write_stdout(report.text(audit)) catch e { return io.report(3, "audit: output was lost: {e}") }

  0
}
