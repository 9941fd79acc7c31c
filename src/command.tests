// Helpers for the tests that run the real main, on a simulated machine.
import server/scenarios { run_command }
import ./main

pub fn with_tool(scene: fn()) { scenarios.run(main.main, autostart: false, scene) }

// Runs the command, and returns its table of rising rates.
pub fn rising_rates(options: Str, input: Str) -> Text {
  last_table(run_command(options, input: input).stdout)
}

// The cells from `from` up to `to`, in each row of an output's rising rates. Any notes follow,
// whole.
pub fn rising_columns(output: Str, from: Int, to: Int) -> List<Text> {
  last_table(output).lines()[2..].map(line => {
    if line.starts_with("  At ") { "{line}" } else { cells(line)[from..to].join(" ") }
  })
}

// It comes with its title and its notes.
fn last_table(output: Str) -> Text {
  output.split_text("\n\n").last() else panic("a split has at least one part")
}

// A cell can have several words, but never two spaces in a row.
fn cells(row: Str) -> List<Str> {
  row.split_text("  ").map(cell => cell.trim()).filter(cell => not cell.is_empty())
}
