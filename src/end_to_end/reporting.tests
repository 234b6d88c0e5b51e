// What each of the four commands prints.
import server/scenarios { CommandResult, run_command, write_file }
import /src/old_module { OldModule, OldResult }
import /src/samples { header }
import ./tool { method, neighbors_header, prints, refuses, scores_header, uncorrected, with_tool }

test "scores lists both scores and ranks for each census" with scenarios {
  with_tool(() => {
    expect run_command("scores plot.csv {method}") == prints("""
      {scores_header}
      2010,A1,1,0.375000,0.500000,0.750000,3,2,1
      2010,A2,1,0.166667,0.936512,0.177966,5,5,0
      2010,B1,2,0.586667,1.000000,0.586667,2,3,-1
      2010,B2,2,0.250000,1.000000,0.250000,4,4,0
      2010,B3,2,0.916667,1.000000,0.916667,1,1,0
      2015,A1,1,0.375000,0.500000,0.750000,2,1,1
      2015,A2,1,0.166667,0.936512,0.177966,4,4,0
      2015,B1,1,0.280000,1.000000,0.280000,3,3,0
      2015,B3,1,0.396825,1.000000,0.396825,1,2,-1
      """)
  })
}

test "--no-correction keeps the old scores, with or without a plot" with scenarios {
  with_tool(() => {
    write_file("in", header + "\"a,1\",7,0,0,10,alive\nb,7,2,0,10,alive\nc,8,0,0,,dead\n")
    for plot_option in ["", " --plot 0,0,1,1"] {
      expect run_command("scores in {uncorrected}{plot_option}") == prints("""
        {scores_header}
        7,"a,1",1,0.500000,1.000000,0.500000,1,1,0
        7,b,1,0.500000,1.000000,0.500000,1,1,0
        """)
    }
  })
}

test "a gap is corrected for as an edge is" with scenarios {
  with_tool(() => {
    scored =
      run_command("scores plot.csv --radius 6 --plot -9,0,30,20 --gap -9,0,0,9 --gap -9,9,0,20")
    expect scored == run_command("scores plot.csv {method}")
  })
}

// A is at the inner corner of an L, C at an outer one, and B's neighborhood only touches the gap.
test "the trees of an L-shaped plot are corrected, and --top keeps those that enter or leave it"
    with scenarios {
  with_tool(() => {
    rows = """
      A,2020,15,10,20,alive
      B,2020,11,10,30,alive
      C,2020,30,0,10,alive
      D,2020,26,0,10,alive
      E,2020,0,10,40,alive
      F,2020,4,10,20,alive
      """
    write_file("in", header + rows)
    l_shape = "--radius 4 --plot 0,0,30,20 --gap 15,10,30,20"
    expect run_command("scores in {l_shape}") == prints("""
      {scores_header}
      2020,A,1,0.375000,0.750000,0.500000,2,2,0
      2020,B,1,0.166667,1.000000,0.166667,5,6,-1
      2020,C,1,0.250000,0.250000,1.000000,3,1,2
      2020,D,1,0.250000,0.500000,0.500000,3,2,1
      2020,E,1,0.125000,0.500000,0.250000,6,5,1
      2020,F,1,0.500000,1.000000,0.500000,1,2,-1
      """)
    expect run_command("moves in {l_shape} --top 2") == prints("""
      Census 2020: 6 living trees, 4 near unmapped ground, 3 ranks move in the top 2
      tag  old rank  new rank  change  old score  new score
      F           1         2      -1   0.500000   0.500000
      C           3         1      +2   0.250000   1.000000
      D           3         2      +1   0.250000   0.500000
      """)
  })
}

test "a dead tree may be in a gap, but a living one can't be even a millimeter in" with scenarios {
  with_tool(() => {
    rows = """
      A,2010,15,10,20,alive
      Snag,2010,20,15,,dead
      A,2020,15,10,22,alive
      B,2020,15.001,10.001,5,alive
      """
    write_file("in", header + rows)
    expect run_command("scores in --radius 4 --plot 0,0,30,20 --gap 15,10,30,20")
      == refuses("in: line 5: this living tree isn't on mapped ground")
  })
}

// B2 died between the censuses. A2's new contribution is 0.166667 / 0.936512.
test "neighbors lists the largest contribution first, and leaves out the dead" with scenarios {
  with_tool(() => {
    expect run_command("neighbors plot.csv {method}") == prints("""
      {neighbors_header}
      2010,A1,A2,4.000,0.375000,0.750000
      2010,A2,A1,4.000,0.166667,0.177966
      2010,B1,B2,5.000,0.320000,0.320000
      2010,B1,B3,3.000,0.266667,0.266667
      2010,B2,B1,5.000,0.125000,0.125000
      2010,B2,B3,4.000,0.125000,0.125000
      2010,B3,B2,4.000,0.500000,0.500000
      2010,B3,B1,3.000,0.416667,0.416667
      2015,A1,A2,4.000,0.375000,0.750000
      2015,A2,A1,4.000,0.166667,0.177966
      2015,B1,B3,3.000,0.280000,0.280000
      2015,B3,B1,3.000,0.396825,0.396825
      """)
  })
}

test "neighbors gives the real distance of a pair that's scored as 0.1 m apart" with scenarios {
  with_tool(() => {
    rows = "A,1,0,0,10,alive\nB,1,-0.05,0,20,alive\nC,1,3,4,40,alive\nD,1,1,0,,dead\n"
    write_file("in", header + rows)
    expect run_command("neighbors in --radius 5 --no-correction") == prints("""
      {neighbors_header}
      1,A,B,0.050,20.000000,20.000000
      1,A,C,5.000,0.800000,0.800000
      1,B,A,0.050,5.000000,5.000000
      1,C,A,5.000,0.050000,0.050000
      """)
  })
}

test "moves shows the ranks that change in each census" with scenarios {
  with_tool(() => {
    expect run_command("moves plot.csv {method}") == prints("""
      Census 2010: 5 living trees, 2 near unmapped ground, 2 ranks move
      tag  old rank  new rank  change  old score  new score
      B1          2         3      -1   0.586667   0.586667
      A1          3         2      +1   0.375000   0.750000

      Census 2015: 4 living trees, 2 near unmapped ground, 2 ranks move
      tag  old rank  new rank  change  old score  new score
      B3          1         2      -1   0.396825   0.396825
      A1          2         1      +1   0.375000   0.750000
      """)
    expect run_command("moves plot.csv {method} --top 1") == prints("""
      Census 2010: 5 living trees, 2 near unmapped ground, 0 ranks move in the top 1

      Census 2015: 4 living trees, 2 near unmapped ground, 2 ranks move in the top 1
      tag  old rank  new rank  change  old score  new score
      B3          1         2      -1   0.396825   0.396825
      A1          2         1      +1   0.375000   0.750000
      """)
  })
}

test "verify runs the old loop on each census" with scenarios {
  with_tool(() => {
    expect run_command("verify plot.csv --radius 5") == prints("""
      Census 2010: the same neighbors and scores for 5 trees
      Census 2015: the same neighbors and scores for 5 trees
      """)
  })
}

test "verify names the lines that differ, and exits with 1" with scenarios {
  with_tool(() => {
    write_file("in", header + "a,1,0,0,5,alive\nb,1,9,9,5,alive\na,2,0,0,5,alive\n")
    OldModule.score_all.answer_next([
      OldResult { score: 0.0, neighbors: [] },
      OldResult { score: 1.0, neighbors: [0] },
    ])
    expect run_command("verify in --radius 5") == CommandResult {
      exit_code: 1,
      stdout: "Census 1: 1 of 2 trees differ, on lines 3\nCensus 2: the same neighbors and scores for 1 tree\n",
      stderr: "crowding: the grid and the old module disagree\n",
    }
  })
}
