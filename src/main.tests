// These tests run the real main on a simulated machine.
import server/scenarios { CommandResult, run_command, start_command }

const friday: Str = embed "../examples/friday.txt"
const friday_report: Str = embed "../examples/friday-report.txt"
const short: Str = embed "../examples/short.txt"
const readme: Str = embed "../README.md"

fn with_tool(scene: fn()) {
  scenarios.run(main, autostart: false, files: [("friday.txt", friday)], scene)
}

test "reports on a file, or on standard input" with scenarios {
  with_tool(() => {
    expect run_command("friday.txt") == CommandResult { stdout: friday_report }
    expect run_command("", input: friday) == CommandResult { stdout: friday_report }
    expect run_command("-", input: friday) == CommandResult { stdout: friday_report }
  })
}

// Writes text as a block of code in the README, with a blank line on each side.
fn as_code_block(text: Str) -> Text {
  lines = text.lines().map(line => if line.is_empty() { "\n" } else { "    {line}\n" })
  "\n\n{lines.join("")}\n"
}

test "the README shows the whole of the short log, and of its report" {
  expect readme.contains(as_code_block(short))
  expect readme.contains(as_code_block(report.write(replay(short))))
}

test "a bad or missing log gives a message and no report" with scenarios {
  with_tool(() => {
    added_line = friday.lines().size + 1
    expect run_command("", input: "{friday}withdraw Zed") == CommandResult {
      exit_code: 1,
      stderr: "wrong-score: line {added_line}: Zed hasn't entered\n",
    }

    expect run_command("missing.txt") == CommandResult {
      exit_code: 2,
      stderr: "wrong-score: \"missing.txt\": no such file or folder\n",
    }
  })
}

test "the help describes the log" with scenarios {
  with_tool(() => {
    help = run_command("--help").stdout
    expect help.contains("result 1 Ann 2-1 Bo")
    expect help.contains("disqualify Ann")
    expect ["prizes 60", "award  ", "pay 10 Ann", "reclaim 10 Ann"].all(line => help.contains(line))
  })
}

test "a reader that goes away ends the tool with 141" with scenarios {
  with_tool(() => {
    process = start_command("friday.txt")
    process.close_output()
    expect process.wait_for_exit(1m) == 141
  })
}

fn expect_report_or_refusal(log: [u8]) {
  tournament = replay(log) catch bad {
    expect 1 <= bad.line <= log.split('\n').count()
    return
  }

  expect report.write(tournament).contains("Final places")
}

test "a log with a damaged byte, or cut short, is replayed or refused" (
  position: u16,
  new_byte: u8?,
) {
  var log = copy friday.bytes
  at = Int(position) % log.size
  if new_byte is some(byte) { log[at] = byte } else { log.truncate(at) }
  expect_report_or_refusal(log)
}

test "a log with any line out of place is replayed or refused" {
  var lines = friday.lines()
  moved = lines.remove(each(0..lines.size))
  lines.insert(each(0..=lines.size), moved)
  expect_report_or_refusal(lines.join("\n"))
}

test "a bad line is refused by its number, wherever it is" {
  var lines = friday.lines()
  at = each(0..=lines.size)
  lines.insert(at, each("resign Bo", "withdraw Zed", "result 9 Bo 2-0 Cy"))
  expect replay(lines.join(each("\n", "\r\n"))) fails tournament.BadLine { line, .. }
    and line == at + 1
}
