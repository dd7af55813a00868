// Helpers that run the command, and read what it prints.
import server/scenarios { run_command }

// Each row of each table, after the table's title and with a bar between cells. A line that stands
// alone, as the totals do, is left as it is.
fn rows_of(sections: Str) -> List<Text> {
  var rows = List<Text>()
  for section in sections.trim().split_text("\n\n") {
    match section.lines() {
      [] => {}
      [line] => rows.push(line)
      lines => for line in lines[2..] {
        cells = line.split_text("  ").filter(cell => cell != "").map(cell => cell.trim())
        rows.push("{lines[0]}: {cells.join(" | ")}")
      }
    }
  }

  rows
}

// The rows of the report, below its title and its tally.
pub fn findings(command: Str = "tide") -> List<Text> {
  run = run_command(command)
  expect run.exit_code == 0
  rows_of(run.stdout.cut_text("\n\n").1 else "")
}

// What a run says as it fails, with no report.
pub fn complaint(command: Str = "tide") -> Text {
  run = run_command(command)
  expect run.exit_code == 1 and run.stdout == ""
  run.stderr
}

// What `--since` adds to the usual report, which it has to leave as it is.
pub fn added_text(command: Str = "tide", since: Str = "r1") -> Text {
  usual = run_command(command)
  run = run_command("{command} --since {since}")
  expect usual.exit_code == 0 and run.exit_code == 0 and run.stdout.starts_with(usual.stdout)
  run.stdout[usual.stdout.size..]
}

pub fn added_rows(command: Str = "tide", since: Str = "r1") -> List<Text> {
  rows_of(added_text(command, since))
}
