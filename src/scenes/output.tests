// Helpers that run the command, and read what it prints.
import server/scenarios { run_command }

// Each row of the report, after its section's title, with one space between columns.
pub fn findings(command: Str = "tide") -> List<Text> {
  run = run_command(command)
  expect run.exit_code == 0
  run.stdout.split_text("\n\n").list()[1..].flat_map(section => {
    lines = section.lines()
    lines[2..].map(row => "{lines[0]}: {row.words().list().join(" ")}")
  })
}

// What a run says as it fails, with no report.
pub fn complaint(command: Str = "tide") -> Text {
  run = run_command(command)
  expect run.exit_code == 1 and run.stdout == ""
  run.stderr
}

// What `--since` adds to the usual report, which it has to leave as it is.
pub fn added_text(command: Str = "tide", since: Str = "r1") -> Text {
  usual = run_command(command)
  run = run_command("{command} --since {since}")
  expect usual.exit_code == 0 and run.exit_code == 0 and run.stdout.starts_with(usual.stdout)
  run.stdout[usual.stdout.size..]
}

// The rows of the tables that it adds, with a bar between cells, and then the totals.
pub fn added_rows(command: Str = "tide", since: Str = "r1") -> List<Text> {
  added_text(command, since).trim().split_text("\n\n").list().flat_map(section => {
    lines = section.lines()
    lines[if lines.size == 1 { 0 } else { 2 }..].map(
      row => row.split_text("  ").filter(cell => cell != "").map(cell => cell.trim()).join(" | ")
    )
  })
}
