// The small plot that the three models draw their trees on, and how two runs on it are compared.
import server/scenarios { CommandResult, run_command }

// A coordinate and a radius, in whole meters.
pub type Step = Int where 0 <= it <= 9
pub type Reach = Int where 1 <= it <= 5

// With so few tags, generated rows are often of the same tree.
pub type Tag = ash | elm | hazel | lime

// Every point of the lattice is on mapped ground, since the gap is no wider than one step.
pub const ground_options = "--plot 0,0,9,10 --gap 4,5,5,7"

// Expects each command to print for `input`, which is a file and its options, what `by_hand` gives
// for that command. `scores` ends each line with `added_cells` too, which gets its index and text.
pub fn expect_reports_as_by_hand(
  input: Str,
  reach: Reach,
  by_hand: fn(Str) -> Text,
  added_cells: fn(Int, Str) -> Text,
) {
  for command in ["neighbors {ground_options}", "moves {ground_options}", "verify"] {
    expect run_command("{command} --radius {reach} {input}")
      == CommandResult { stdout: by_hand("{command} --radius {reach}") }
  }

  scores = "scores {ground_options} --radius {reach}"
  var expected = ""
  for at, line in by_hand(scores).lines() { expected.add("{line},{added_cells(at, line)}\n") }
  expect run_command("{scores} {input}") == CommandResult { stdout: expected }
}
