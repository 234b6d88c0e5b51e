// What the tests in this folder share. They run the real main, and the real C code, on a simulated
// machine.
import server/scenarios { CommandResult, write_file }
import /src/main

const plot: [u8] = embed "../../examples/plot.csv"

pub const method = "--radius 6 --plot 0,0,30,20"
pub const uncorrected = "--radius 6 --no-correction"
pub const neighbors_header = "census,tag,neighbor,distance,old_contribution,new_contribution"

pub const scores_header =
  "census,tag,neighbors,old_score,mapped_share,new_score,old_rank,new_rank,rank_change"

// The machine starts with examples/plot.csv, as plot.csv.
pub fn with_tool(scene: fn()) {
  scenarios.run(main.main, autostart: false, () => {
    write_file("plot.csv", plot)
    scene()
  })
}

pub fn prints(lines: Str) -> CommandResult { CommandResult { stdout: "{lines}\n" } }

pub fn refuses(message: Str) -> CommandResult {
  CommandResult { exit_code: 2, stderr: "crowding: {message}\n" }
}
