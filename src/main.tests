// How a run ends when it can't finish. The tests in end_to_end/ cover what it reads and reports.
import server/scenarios { run_command, start_command, write_file }
import ./samples { header }
import ./end_to_end/tool { method, refuses, with_tool }

test "a mistake in the options is refused" with scenarios {
  with_tool(() => {
    expect run_command("scores plot.csv --radius 6")
      == refuses("give --plot, or turn the edge correction off with --no-correction (see --help)")
    expect run_command("scores plot.csv --radius 0 --no-correction")
      == refuses("--radius: must be above 0 and at most 1000000 (see --help)")
    expect run_command("scores plot.csv {method} --gap 0,0,31,1")
      == refuses("a gap reaches outside the plot")
    expect run_command("scores plot.csv {method} --gap 0,0,2,2 --gap 1,1,3,3")
      == refuses("two gaps overlap")
    expect run_command("scores x {method}") == refuses("\"x\": no such file or folder")
  })
}

test "no report prints its first census if a later one is refused" with scenarios {
  command = each("scores", "neighbors", "moves")
  with_tool(() => {
    write_file("in", header + "a,1,0,0,5,alive\nb,1,1,0,5,alive\nb,2,31,0,5,alive\n")
    expect run_command("{command} in {method}")
      == refuses("in: line 4: this living tree isn't on mapped ground")
  })
}

test "a reader that goes away ends the tool with 141" with scenarios {
  with_tool(() => {
    process = start_command("scores plot.csv {method}")
    process.close_output()
    expect process.wait_for_exit(1m) == 141
  })
}
