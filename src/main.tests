// These tests run the real main, and the real C code, on a simulated machine.
import server/scenarios { CommandResult, run_command, start_command, write_file }
import ./old_module { OldModule, OldResult }

const plot: [u8] = embed "../examples/plot.csv"
const header = "tag,census,x,y,dbh,status\n"
const method = "--radius 6 --plot 0,0,30,20"

fn with_tool(scene: fn()) {
  scenarios.run(main, autostart: false, () => {
    write_file("plot.csv", plot)
    scene()
  })
}

fn prints(lines: Str) -> CommandResult { CommandResult { stdout: "{lines}\n" } }

fn refuses(message: Str) -> CommandResult {
  CommandResult { exit_code: 2, stderr: "crowding: {message}\n" }
}

test "scores lists both scores and ranks for each census" with scenarios {
  with_tool(() => {
    expect run_command("scores plot.csv {method}") == prints("""
      census,tag,neighbors,old_score,mapped_share,new_score,old_rank,new_rank,rank_change
      2010,A1,1,0.375000,0.500000,0.750000,3,2,1
      2010,A2,1,0.166667,0.936512,0.177966,5,5,0
      2010,B1,2,0.586667,1.000000,0.586667,2,3,-1
      2010,B2,2,0.250000,1.000000,0.250000,4,4,0
      2010,B3,2,0.916667,1.000000,0.916667,1,1,0
      2015,A1,1,0.375000,0.500000,0.750000,2,1,1
      2015,A2,1,0.166667,0.936512,0.177966,4,4,0
      2015,B1,1,0.280000,1.000000,0.280000,3,3,0
      2015,B3,1,0.396825,1.000000,0.396825,1,2,-1
      """)
  })
}

test "--no-correction keeps the old scores, with or without a plot" with scenarios {
  with_tool(() => {
    write_file("in", header + "\"a,1\",7,0,0,10,alive\nb,7,2,0,10,alive\nc,8,0,0,,dead\n")
    for plot_option in ["", " --plot 0,0,1,1"] {
      expect run_command("scores in --radius 6 --no-correction{plot_option}") == prints("""
        census,tag,neighbors,old_score,mapped_share,new_score,old_rank,new_rank,rank_change
        7,"a,1",1,0.500000,1.000000,0.500000,1,1,0
        7,b,1,0.500000,1.000000,0.500000,1,1,0
        """)
    }
  })
}

test "a gap is corrected for as an edge is" with scenarios {
  with_tool(() => {
    scored =
      run_command("scores plot.csv --radius 6 --plot -9,0,30,20 --gap -9,0,0,9 --gap -9,9,0,20")
    expect scored == run_command("scores plot.csv {method}")
  })
}

test "a mistake in the options is refused" with scenarios {
  with_tool(() => {
    expect run_command("scores plot.csv --radius 6")
      == refuses("give --plot, or turn the edge correction off with --no-correction (see --help)")
    expect run_command("scores plot.csv --radius 0 --no-correction")
      == refuses("--radius: must be above 0 and at most 1000000 (see --help)")
    expect run_command("scores plot.csv {method} --gap 0,0,31,1")
      == refuses("a gap reaches outside the plot")
    expect run_command("scores plot.csv {method} --gap 0,0,2,2 --gap 1,1,3,3")
      == refuses("two gaps overlap")
    expect run_command("scores x {method}") == refuses("\"x\": no such file or folder")
  })
}

test "a mistake in the file is refused with its line, and nothing is printed" with scenarios {
  with_tool(() => {
    for (row, message) in [
      ("b,2,31,0,5,alive", "line 3: this living tree isn't on mapped ground"),
      ("a,1,1,0,5,alive", "line 3: this tag is already in this census, on line 2"),
      ("b,1,0,0,5,sick", "status: must be one of the allowed values (alive, dead), on line 3"),
      (
        "b,1,1e9,0,5,alive",
        "line 3: x and y must be within 100000000 of 0, with at most 3 decimals",
      ),
      (",1,1,0,5,alive", "line 3: the tag is empty"),
      (
        "b,1,1,0,0,alive",
        "line 3: a living tree needs a dbh above 0 and up to 10000, with at most 3 decimals",
      ),
      ("a,0,0,0,,dead", "line 2: this tree is alive, but was dead in an earlier census, on line 3"),
      ("b,1", "a row has a different number of cells than the header, on line 3"),
    ] {
      write_file("in", header + "a,1,0,0,5,alive\n{row}\n")
      expect run_command("scores in {method}") == refuses("in: {message}")
    }

    write_file("in", "")
    expect run_command("scores in {method}") == refuses("in: there's no column named tag")
  })
}

test "no report prints its first census if a later one is refused" with scenarios {
  command = each("scores", "neighbors", "moves")
  with_tool(() => {
    write_file("in", header + "a,1,0,0,5,alive\nb,1,1,0,5,alive\nb,2,31,0,5,alive\n")
    expect run_command("{command} in {method}")
      == refuses("in: line 4: this living tree isn't on mapped ground")
  })
}

// R names a column of row numbers X, which mustn't be taken for the position.
test "two columns with one name are refused, whatever their case" with scenarios {
  columns = each("X,note", "note,note")
  with_tool(() => {
    write_file("in", "{columns},{header}1,,a,1,0,0,5,alive\n")
    expect run_command("scores in {method}")
      == refuses("in: two columns have the same name, on line 1")
  })
}

// To a CSV reader, all that lies between the two ditto marks is one note, and b and c aren't there.
test "ditto marks in a column of notes don't hide the trees between them" with scenarios {
  with_tool(() => {
    write_file(
      "in",
      """
        tag,census,x,y,dbh,status,note
        a,1,0,10,20,alive,"
        b,1,4,10,30,alive,
        c,1,5,10,30,alive,"
        d,1,6,10,30,alive,
        """,
    )
    expect run_command("scores in {method}") == refuses(
      "in: line 2: a quoted cell seems to hold the rows below it (remove the stray quote, or the cell's line breaks)"
    )
  })
}

// Text that's pasted into a spreadsheet often ends in a no-break space or a line break.
test "a space after its tag can't make one tree into two" with scenarios {
  tag = each("a\u{a0}", "\"a\n\"")
  with_tool(() => {
    write_file("in", header + "a,1,0,0,5,alive\n{tag},1,0,0,5,alive\n")
    expect run_command("neighbors in {method}")
      == refuses("in: line 3: this tag is already in this census, on line 2")

    write_file("in", header + "a,1,0,0,,dead\n{tag},2,0,0,5,alive\nb,2,1,0,5,alive\n")
    expect run_command("neighbors in {method}")
      == refuses("in: line 3: this tree is alive, but was dead in an earlier census, on line 2")
  })
}

test "a reader that goes away ends the tool with 141" with scenarios {
  with_tool(() => {
    process = start_command("scores plot.csv {method}")
    process.close_output()
    expect process.wait_for_exit(1m) == 141
  })
}

// B2 died between the censuses. A2's new contribution is 0.166667 / 0.936512.
test "neighbors lists the largest contribution first, and leaves out the dead" with scenarios {
  with_tool(() => {
    expect run_command("neighbors plot.csv {method}") == prints("""
      census,tag,neighbor,distance,old_contribution,new_contribution
      2010,A1,A2,4.000,0.375000,0.750000
      2010,A2,A1,4.000,0.166667,0.177966
      2010,B1,B2,5.000,0.320000,0.320000
      2010,B1,B3,3.000,0.266667,0.266667
      2010,B2,B1,5.000,0.125000,0.125000
      2010,B2,B3,4.000,0.125000,0.125000
      2010,B3,B2,4.000,0.500000,0.500000
      2010,B3,B1,3.000,0.416667,0.416667
      2015,A1,A2,4.000,0.375000,0.750000
      2015,A2,A1,4.000,0.166667,0.177966
      2015,B1,B3,3.000,0.280000,0.280000
      2015,B3,B1,3.000,0.396825,0.396825
      """)
  })
}

test "moves shows the ranks that change in each census" with scenarios {
  with_tool(() => {
    expect run_command("moves plot.csv {method}") == prints("""
      Census 2010: 5 living trees, 2 near unmapped ground, 2 ranks move
      tag  old rank  new rank  change  old score  new score
      B1          2         3      -1   0.586667   0.586667
      A1          3         2      +1   0.375000   0.750000

      Census 2015: 4 living trees, 2 near unmapped ground, 2 ranks move
      tag  old rank  new rank  change  old score  new score
      B3          1         2      -1   0.396825   0.396825
      A1          2         1      +1   0.375000   0.750000
      """)
    expect run_command("moves plot.csv {method} --top 1") == prints("""
      Census 2010: 5 living trees, 2 near unmapped ground, 0 ranks move in the top 1

      Census 2015: 4 living trees, 2 near unmapped ground, 2 ranks move in the top 1
      tag  old rank  new rank  change  old score  new score
      B3          1         2      -1   0.396825   0.396825
      A1          2         1      +1   0.375000   0.750000
      """)
  })
}

test "verify runs the old loop on each census" with scenarios {
  with_tool(() => {
    expect run_command("verify plot.csv --radius 5") == prints("""
      Census 2010: the same neighbors and scores for 5 trees
      Census 2015: the same neighbors and scores for 5 trees
      """)
  })
}

test "verify names the lines that differ, and exits with 1" with scenarios {
  with_tool(() => {
    write_file("in", header + "a,1,0,0,5,alive\nb,1,9,9,5,alive\na,2,0,0,5,alive\n")
    OldModule.score_all.answer_next([
      OldResult { score: 0.0, neighbors: [] },
      OldResult { score: 1.0, neighbors: [0] },
    ])
    expect run_command("verify in --radius 5") == CommandResult {
      exit_code: 1,
      stdout: "Census 1: 1 of 2 trees differ, on lines 3\nCensus 2: the same neighbors and scores for 1 tree\n",
      stderr: "crowding: the grid and the old module disagree\n",
    }
  })
}
