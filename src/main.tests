// What the command does as a whole: its exit codes, and where its output and messages go. The
// command_*.tests files have how it reads its files, and what a report and a plan say.
import server/scenarios { CommandResult, run_command, start_command, write_file }
import ./command { example_log, example_requirements, header, refusal, with_tool }

const example_report: Str = embed "../example/report.txt"
const example_plan: Str = embed "../example/plan.txt"

// Changes one byte of a file, or cuts the file off there.
fn damaged(text: Str, position: u16, new_byte: u8?) -> List<u8> {
  var bytes = copy text.bytes
  at = Int(position) % bytes.size
  if new_byte is some(byte) { bytes[at] = byte } else { bytes.truncate(at) }
  bytes
}

test "the example gets the report that README.md shows" with scenarios {
  with_tool(() => {
    expect run_command("rules log") == CommandResult { stdout: example_report }
  })
}

test "the example gets the plan that README.md shows" with scenarios {
  with_tool(() => {
    expect run_command("--plan rules log") == CommandResult { stdout: example_plan }
  })
}

test "a mistake is reported with its file, and nothing is printed" with scenarios {
  with_tool(() => {
    write_file("bad", `[{"name": "a"}]`)
    expect run_command("bad log") == refusal(1, `bad: "[0].hours": is needed`)

    write_file("bad", header + "1,-8,Wiring,yes,no\n")
    expect run_command("rules bad") == refusal(1, "bad: hours: can't be negative, on line 2")

    write_file("bad", header + "1,8,Welding,yes,no\n")
    expect run_command("rules bad")
      == refusal(1, `bad: entry "1" names "Welding", which isn't a requirement`)

    expect run_command("rules x") == refusal(2, `"x": no such file or folder`)
    expect run_command("rules").exit_code == 2
  })
}

test "lost output exits with 3" with scenarios {
  with_tool(() => {
    process = start_command(each("rules log", "--plan rules log"))
    process.close_output()
    expect process.wait_for_exit(1m) == 3
  })
}

test "damaged input gives a report or a message" (position: u16, new_byte: u8?) with scenarios {
  (name, text) = each(("rules", example_requirements), ("log", example_log))
  with_tool(() => {
    write_file(name, damaged(text, position, new_byte))
    result = run_command("rules log")
    if result.exit_code == 0 {
      expect result.stdout.contains("required hours") and result.stderr.is_empty()
    } else {
      expect result.exit_code <= 2 and result.stdout.is_empty()
      expect result.stderr.starts_with("audit: ")
    }
  })
}

test "a plan refuses just what the report does" (position: u16, new_byte: u8?) with scenarios {
  (name, text) = each(("rules", example_requirements), ("log", example_log))
  with_tool(() => {
    write_file(name, damaged(text, position, new_byte))
    audited = run_command("rules log")
    planned = run_command("--plan rules log")
    expect planned.exit_code == audited.exit_code and planned.stderr == audited.stderr
    expect planned.stdout.is_empty() == audited.stdout.is_empty()
  })
}
