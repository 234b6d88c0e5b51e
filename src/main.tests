// These tests run the real main, and the real C code, on a simulated machine.
import server/scenarios { CommandResult, run_command, start_command, write_file }
import ./old_module { OldModule, OldResult }

const plot: [u8] = embed "../examples/plot.csv"
const coppice: [u8] = embed "../examples/coppice.csv"
const missed: [u8] = embed "../examples/missed.csv"
const stem_header = "tag,stem,census,x,y,dbh,status\n"
const header = "tag,census,x,y,dbh,status\n"
const method = "--radius 6 --plot 0,0,30,20"

fn with_tool(scene: fn()) {
  scenarios.run(main, autostart: false, () => {
    write_file("plot.csv", plot)
    scene()
  })
}

fn prints(lines: Str) -> CommandResult { CommandResult { stdout: "{lines}\n" } }

fn refuses(message: Str) -> CommandResult {
  CommandResult { exit_code: 2, stderr: "crowding: {message}\n" }
}

test "scores lists both scores and ranks for each census" with scenarios {
  with_tool(() => {
    expect run_command("scores plot.csv {method}") == prints("""
      census,tag,neighbors,old_score,mapped_share,new_score,old_rank,new_rank,rank_change
      2010,A1,1,0.375000,0.500000,0.750000,3,2,1
      2010,A2,1,0.166667,0.936512,0.177966,5,5,0
      2010,B1,2,0.586667,1.000000,0.586667,2,3,-1
      2010,B2,2,0.250000,1.000000,0.250000,4,4,0
      2010,B3,2,0.916667,1.000000,0.916667,1,1,0
      2015,A1,1,0.375000,0.500000,0.750000,2,1,1
      2015,A2,1,0.166667,0.936512,0.177966,4,4,0
      2015,B1,1,0.280000,1.000000,0.280000,3,3,0
      2015,B3,1,0.396825,1.000000,0.396825,1,2,-1
      """)
  })
}

test "--no-correction keeps the old scores, with or without a plot" with scenarios {
  with_tool(() => {
    write_file("in", header + "\"a,1\",7,0,0,10,alive\nb,7,2,0,10,alive\nc,8,0,0,,dead\n")
    for plot_option in ["", " --plot 0,0,1,1"] {
      expect run_command("scores in --radius 6 --no-correction{plot_option}") == prints("""
        census,tag,neighbors,old_score,mapped_share,new_score,old_rank,new_rank,rank_change
        7,"a,1",1,0.500000,1.000000,0.500000,1,1,0
        7,b,1,0.500000,1.000000,0.500000,1,1,0
        """)
    }
  })
}

test "a gap is corrected for as an edge is" with scenarios {
  with_tool(() => {
    scored =
      run_command("scores plot.csv --radius 6 --plot -9,0,30,20 --gap -9,0,0,9 --gap -9,9,0,20")
    expect scored == run_command("scores plot.csv {method}")
  })
}

// A is at the inner corner of an L, C at an outer one, and B's neighborhood only touches the gap.
test "the trees of an L-shaped plot are corrected, and --top keeps those that enter or leave it"
    with scenarios {
  with_tool(() => {
    write_file(
      "in",
      """
        tag,census,x,y,dbh,status
        A,2020,15,10,20,alive
        B,2020,11,10,30,alive
        C,2020,30,0,10,alive
        D,2020,26,0,10,alive
        E,2020,0,10,40,alive
        F,2020,4,10,20,alive
        """,
    )
    l_shape = "--radius 4 --plot 0,0,30,20 --gap 15,10,30,20"
    expect run_command("scores in {l_shape}") == prints("""
      {scores_header}
      2020,A,1,0.375000,0.750000,0.500000,2,2,0
      2020,B,1,0.166667,1.000000,0.166667,5,6,-1
      2020,C,1,0.250000,0.250000,1.000000,3,1,2
      2020,D,1,0.250000,0.500000,0.500000,3,2,1
      2020,E,1,0.125000,0.500000,0.250000,6,5,1
      2020,F,1,0.500000,1.000000,0.500000,1,2,-1
      """)
    expect run_command("moves in {l_shape} --top 2") == prints("""
      Census 2020: 6 living trees, 4 near unmapped ground, 3 ranks move in the top 2
      tag  old rank  new rank  change  old score  new score
      F           1         2      -1   0.500000   0.500000
      C           3         1      +2   0.250000   1.000000
      D           3         2      +1   0.250000   0.500000
      """)
  })
}

test "a dead tree may be in a gap, but a living one can't be even a millimeter in" with scenarios {
  with_tool(() => {
    write_file(
      "in",
      """
        tag,census,x,y,dbh,status
        A,2010,15,10,20,alive
        Snag,2010,20,15,,dead
        A,2020,15,10,22,alive
        B,2020,15.001,10.001,5,alive
        """,
    )
    expect run_command("scores in --radius 4 --plot 0,0,30,20 --gap 15,10,30,20")
      == refuses("in: line 5: this living tree isn't on mapped ground")
  })
}

test "a mistake in the options is refused" with scenarios {
  with_tool(() => {
    expect run_command("scores plot.csv --radius 6")
      == refuses("give --plot, or turn the edge correction off with --no-correction (see --help)")
    expect run_command("scores plot.csv --radius 0 --no-correction")
      == refuses("--radius: must be above 0 and at most 1000000 (see --help)")
    expect run_command("scores plot.csv {method} --gap 0,0,31,1")
      == refuses("a gap reaches outside the plot")
    expect run_command("scores plot.csv {method} --gap 0,0,2,2 --gap 1,1,3,3")
      == refuses("two gaps overlap")
    expect run_command("scores x {method}") == refuses("\"x\": no such file or folder")
  })
}

test "a mistake in the file is refused with its line, and nothing is printed" with scenarios {
  with_tool(() => {
    for (row, message) in [
      ("b,2,31,0,5,alive", "line 3: this living tree isn't on mapped ground"),
      ("a,1,1,0,5,alive", "line 3: this tag is already in this census, on line 2"),
      ("b,1,0,0,5,sick", "status: must be one of the allowed values (alive, dead), on line 3"),
      (
        "b,1,1e9,0,5,alive",
        "line 3: x and y must be within 100000000 of 0, with at most 3 decimals",
      ),
      (",1,1,0,5,alive", "line 3: the tag is empty"),
      (
        "b,1,1,0,0,alive",
        "line 3: a living tree needs a dbh above 0 and up to 10000, with at most 3 decimals",
      ),
      ("a,0,0,0,,dead", "line 2: this tree is alive, but was dead in an earlier census, on line 3"),
      ("b,1", "a row has a different number of cells than the header, on line 3"),
    ] {
      write_file("in", header + "a,1,0,0,5,alive\n{row}\n")
      expect run_command("scores in {method}") == refuses("in: {message}")
    }

    write_file("in", "")
    expect run_command("scores in {method}") == refuses("in: there's no column named tag")
  })
}

test "a tree that comes back to life is refused, even if its death is further down" with scenarios {
  with_tool(() => {
    write_file("in", header + "A,2020,0,0,3,alive\nB,2020,1,0,20,alive\nA,2010,0,0,,dead\n")
    expect run_command("scores in {uncorrected}")
      == refuses("in: line 2: this tree is alive, but was dead in an earlier census, on line 4")
  })
}

test "a spreadsheet's export is scored, in a map projection's coordinates" with scenarios {
  with_tool(() => {
    lines: List<Text> = [
      "\u{feff}Status,Note,DBH,Y,X,Census,Tag\r\n",
      "alive,\"hollow,\r\nleaning\",10,4000050,5e+05,2020,\"A,1\"\r\n",
      ",,,,,,\r\n",
      "alive,,25,4000050,500002,2020,B\r\n",
    ]
    write_file("in", lines.join(""))
    expect run_command("scores in --radius 2 --plot 500000,4000000,500100,4000100") == prints("""
      {scores_header}
      2020,"A,1",1,1.250000,0.500000,2.500000,1,1,0
      2020,B,1,0.200000,1.000000,0.200000,2,2,0
      """)
  })
}

test "no report prints its first census if a later one is refused" with scenarios {
  command = each("scores", "neighbors", "moves")
  with_tool(() => {
    write_file("in", header + "a,1,0,0,5,alive\nb,1,1,0,5,alive\nb,2,31,0,5,alive\n")
    expect run_command("{command} in {method}")
      == refuses("in: line 4: this living tree isn't on mapped ground")
  })
}

// R names a column of row numbers X, which mustn't be taken for the position.
test "two columns with one name are refused, whatever their case" with scenarios {
  (columns, name) = each(("X,note", "X"), ("note,note", "note"))
  with_tool(() => {
    write_file("in", "{columns},{header}1,,a,1,0,0,5,alive\n")
    expect run_command("scores in {method}")
      == refuses("in: two columns have the same name, {name}, on line 1")
  })
}

// To a CSV reader, all that lies between the two ditto marks is one note, and b and c aren't there.
test "ditto marks in a column of notes don't hide the trees between them" with scenarios {
  with_tool(() => {
    write_file(
      "in",
      """
        tag,census,x,y,dbh,status,note
        a,1,0,10,20,alive,"
        b,1,4,10,30,alive,
        c,1,5,10,30,alive,"
        d,1,6,10,30,alive,
        """,
    )
    expect run_command("scores in {method}") == refuses(
      "in: line 2: a quoted cell seems to hold the rows below it (remove the stray quote, or the cell's line breaks)"
    )
  })
}

// Text that's pasted into a spreadsheet often ends in a no-break space or a line break.
test "a space after its tag can't make one tree into two" with scenarios {
  tag = each("a\u{a0}", "\"a\n\"")
  with_tool(() => {
    write_file("in", header + "a,1,0,0,5,alive\n{tag},1,0,0,5,alive\n")
    expect run_command("neighbors in {method}")
      == refuses("in: line 3: this tag is already in this census, on line 2")

    write_file("in", header + "a,1,0,0,,dead\n{tag},2,0,0,5,alive\nb,2,1,0,5,alive\n")
    expect run_command("neighbors in {method}")
      == refuses("in: line 3: this tree is alive, but was dead in an earlier census, on line 2")
  })
}

test "a reader that goes away ends the tool with 141" with scenarios {
  with_tool(() => {
    process = start_command("scores plot.csv {method}")
    process.close_output()
    expect process.wait_for_exit(1m) == 141
  })
}

// B2 died between the censuses. A2's new contribution is 0.166667 / 0.936512.
test "neighbors lists the largest contribution first, and leaves out the dead" with scenarios {
  with_tool(() => {
    expect run_command("neighbors plot.csv {method}") == prints("""
      census,tag,neighbor,distance,old_contribution,new_contribution
      2010,A1,A2,4.000,0.375000,0.750000
      2010,A2,A1,4.000,0.166667,0.177966
      2010,B1,B2,5.000,0.320000,0.320000
      2010,B1,B3,3.000,0.266667,0.266667
      2010,B2,B1,5.000,0.125000,0.125000
      2010,B2,B3,4.000,0.125000,0.125000
      2010,B3,B2,4.000,0.500000,0.500000
      2010,B3,B1,3.000,0.416667,0.416667
      2015,A1,A2,4.000,0.375000,0.750000
      2015,A2,A1,4.000,0.166667,0.177966
      2015,B1,B3,3.000,0.280000,0.280000
      2015,B3,B1,3.000,0.396825,0.396825
      """)
  })
}

test "neighbors gives the real distance of a pair that's scored as 0.1 m apart" with scenarios {
  with_tool(() => {
    rows = "A,1,0,0,10,alive\nB,1,-0.05,0,20,alive\nC,1,3,4,40,alive\nD,1,1,0,,dead\n"
    write_file("in", header + rows)
    expect run_command("neighbors in --radius 5 --no-correction") == prints("""
      census,tag,neighbor,distance,old_contribution,new_contribution
      1,A,B,0.050,20.000000,20.000000
      1,A,C,5.000,0.800000,0.800000
      1,B,A,0.050,5.000000,5.000000
      1,C,A,5.000,0.050000,0.050000
      """)
  })
}

test "moves shows the ranks that change in each census" with scenarios {
  with_tool(() => {
    expect run_command("moves plot.csv {method}") == prints("""
      Census 2010: 5 living trees, 2 near unmapped ground, 2 ranks move
      tag  old rank  new rank  change  old score  new score
      B1          2         3      -1   0.586667   0.586667
      A1          3         2      +1   0.375000   0.750000

      Census 2015: 4 living trees, 2 near unmapped ground, 2 ranks move
      tag  old rank  new rank  change  old score  new score
      B3          1         2      -1   0.396825   0.396825
      A1          2         1      +1   0.375000   0.750000
      """)
    expect run_command("moves plot.csv {method} --top 1") == prints("""
      Census 2010: 5 living trees, 2 near unmapped ground, 0 ranks move in the top 1

      Census 2015: 4 living trees, 2 near unmapped ground, 2 ranks move in the top 1
      tag  old rank  new rank  change  old score  new score
      B3          1         2      -1   0.396825   0.396825
      A1          2         1      +1   0.375000   0.750000
      """)
  })
}

test "verify runs the old loop on each census" with scenarios {
  with_tool(() => {
    expect run_command("verify plot.csv --radius 5") == prints("""
      Census 2010: the same neighbors and scores for 5 trees
      Census 2015: the same neighbors and scores for 5 trees
      """)
  })
}

test "verify names the lines that differ, and exits with 1" with scenarios {
  with_tool(() => {
    write_file("in", header + "a,1,0,0,5,alive\nb,1,9,9,5,alive\na,2,0,0,5,alive\n")
    OldModule.score_all.answer_next([
      OldResult { score: 0.0, neighbors: [] },
      OldResult { score: 1.0, neighbors: [0] },
    ])
    expect run_command("verify in --radius 5") == CommandResult {
      exit_code: 1,
      stdout: "Census 1: 1 of 2 trees differ, on lines 3\nCensus 2: the same neighbors and scores for 1 tree\n",
      stderr: "crowding: the grid and the old module disagree\n",
    }
  })
}

test "with --stems, scores lists each combined tree with its stems, size and position"
    with scenarios {
  with_tool(() => {
    write_file("in", coppice)
    expect run_command("scores in --radius 6 --plot 0,0,30,20 --stems stem") == prints("""
      census,tag,neighbors,old_score,mapped_share,new_score,old_rank,new_rank,rank_change,stems,dbh,x,y
      2020,H1,1,0.500000,0.500000,1.000000,2,1,1,2,20.000,0.000,10.000
      2020,O1,2,0.195710,0.936512,0.208978,3,3,0,1,40.000,4.000,10.000
      2020,L1,1,0.565691,1.000000,0.565691,1,2,-1,2,14.142,7.000,14.000
      """)
  })
}

test "with --stems, neighbors measures between the trees' positions" with scenarios {
  with_tool(() => {
    write_file(
      "in",
      """
        tag,StemTag,census,x,y,dbh,status
        A,a,1,0,-1,10,alive
        A,b,1,-3,-3,10,alive
        A,c,1,0,0,10,alive
        A,d,1,-3,-4,10,alive
        B,a,1,1,-4,30,dead
        B,b,1,0,-4,NA,dead
        B,c,1,NA,NA,5,alive
        C,a,1,-3,-2,30,alive
        C,b,1,0,2,40,alive
        """,
    )
    expect run_command("neighbors in --radius 7 --no-correction --stems stemtag") == prints("""
      census,tag,neighbor,distance,old_contribution,new_contribution
      1,A,C,6.708,0.372678,0.372678
      1,A,B,3.000,0.083333,0.083333
      1,B,C,6.000,1.666667,1.666667
      1,B,A,3.000,1.333333,1.333333
      1,C,A,6.708,0.059628,0.059628
      1,C,B,6.000,0.016667,0.016667
      """)
  })
}

test "a tree that resprouts competes only while it has a living stem" with scenarios {
  with_tool(() => {
    write_file(
      "in",
      """
        tag,stem,census,x,y,dbh,status
        H,1,2010,0,10,20,alive
        H,2,2010,NA,NA,15,alive
        A,1,2010,4,10,30,alive
        B,1,2010,8,10,20,alive
        H,1,2015,0,10,NA,dead
        H,2,2015,NA,NA,NA,dead
        A,1,2015,4,10,32,alive
        B,1,2015,8,10,22,alive
        H,1,2020,0,10,NA,dead
        H,3,2020,NA,NA,3,alive
        H,4,2020,NA,NA,4,alive
        A,1,2020,4,10,35,alive
        B,1,2020,8,10,25,alive
        """,
    )
    expect run_command("moves in --radius 4 --plot 0,0,30,20 --stems stem") == prints("""
      Census 2010: 3 living trees, 1 near unmapped ground, 3 ranks move
      tag  old rank  new rank  change  old score  new score
      A           1         2      -1   0.375000   0.375000
      B           1         2      -1   0.375000   0.375000
      H           3         1      +2   0.300000   0.600000

      Census 2015: 2 living trees, 0 near unmapped ground, 0 ranks move

      Census 2020: 3 living trees, 1 near unmapped ground, 0 ranks move
      """)
    expect run_command("verify in --radius 4 --stems stem") == prints("""
      Census 2010: the same neighbors and scores for 3 trees
      Census 2015: the same neighbors and scores for 3 trees
      Census 2020: the same neighbors and scores for 3 trees
      """)
  })
}

test "only a tree's position has to be on mapped ground" with scenarios {
  with_tool(() => {
    write_file(
      "in",
      """
        tag,stem,census,x,y,dbh,status
        E,1,1,-0.4,-10,5,alive
        E,2,1,0,-10,12,alive
        E,3,1,9,-10,NA,dead
        F,1,1,2,-10,26,alive
        """,
    )
    expect run_command("scores in --radius 2 --plot 0,-20,30,0 --stems stem") == prints("""
      census,tag,neighbors,old_score,mapped_share,new_score,old_rank,new_rank,rank_change,stems,dbh,x,y
      1,E,1,1.000000,0.500000,2.000000,1,1,0,2,13.000,0.000,-10.000
      1,F,1,0.250000,1.000000,0.250000,2,2,0,1,26.000,2.000,-10.000
      """)
  })
}

test "with --stems, scores has its four columns even for no trees" with scenarios {
  with_tool(() => {
    write_file("in", stem_header)
    expect run_command("scores in {method} --stems stem").stdout
      .ends_with("rank_change,stems,dbh,x,y\n")
  })
}

test "every command refuses a mistake about a stem, or its tree, with its line" with scenarios {
  command = each(
    "scores in --no-correction",
    "neighbors in --no-correction",
    "moves in --no-correction",
    "verify in",
  )
  with_tool(() => {
    for (rows, message) in [
      (
        "A,1,2010,5,5,20,alive\nA,2,2010,5,5,NA,dead\nA,1,2015,5,5,21,alive\nA,2,2015,5,5,8,alive",
        "line 5: this stem is alive, but was dead in an earlier census, on line 3",
      ),
      (
        "A,1,2010,0,0,20,alive\nB,1,2010,1,1,20,alive\nA,2,2010,3,4.001,10,alive",
        "line 4: this living stem is more than 5 m from where its tree stands, on line 2",
      ),
      (
        "A,1,2010,5,5,20,alive\nA,1,2015,NA,NA,21,alive\nA,2,2015,,,4,alive",
        "line 3: none of this tree's stems has a position in this census",
      ),
      (
        "A,1,1,0,0,5,alive\nA,1,1,0,0,6,alive",
        "line 3: this stem is already in this census, on line 2",
      ),
      ("A,1,1,0,0,5,alive\nA,2,1,0,NA,6,alive", "line 3: a stem needs both x and y, or neither"),
      (
        "A,1,1,0,0,5,alive\nA,2,1,,,NA,alive",
        "line 3: a living stem needs a dbh above 0 and up to 10000, with at most 3 decimals",
      ),
      (
        "A,1,1,0,0,,dead\nA,2,1,,,8000,alive\nA,3,1,,,8000,alive",
        "line 2: this tree's living stems combine to a dbh above 10000",
      ),
    ] {
      write_file("in", stem_header + rows)
      expect run_command("{command} --radius 6 --stems stem") == refuses("in: {message}")
    }

    expect run_command("{command} --radius 6 --stems shoot")
      == refuses("in: there's no column named shoot")
    expect run_command("{command} --radius 6 --stems DBH")
      == refuses("in: the column dbh is already read, and can't hold stems' labels")
  })
}

test "a column that's already read can't hold the labels, even if no other could" with scenarios {
  with_tool(() => {
    write_file("in", header + "A,2020,0,0,10,alive\n")
    expect run_command("verify in --radius 6 --stems DBH")
      == refuses("in: the column dbh is already read, and can't hold stems' labels")
  })
}

test "a tree that's off the map is named by its first row, even a dead stem's" with scenarios {
  with_tool(() => {
    write_file("in", stem_header + "a,1,1,0,0,,dead\nb,1,1,0,0,5,alive\na,2,1,-1,0,5,alive\n")
    expect run_command("scores in {method} --stems stem")
      == refuses("in: line 2: this living tree isn't on mapped ground")
  })
}

test "a missed tree competes and is marked, but only with --fill-missed" with scenarios {
  with_tool(() => {
    write_file("in", missed)
    expect run_command("scores in --radius 4 --plot 0,0,30,20 --fill-missed") == prints("""
      census,tag,neighbors,old_score,mapped_share,new_score,old_rank,new_rank,rank_change,filled
      2010,A,1,0.550000,0.500000,1.100000,1,1,0,no
      2010,B,1,0.113636,1.000000,0.113636,2,2,0,no
      2012,B,1,0.125000,1.000000,0.125000,2,2,0,no
      2012,A,1,0.500000,0.500000,1.000000,1,1,0,yes
      2020,A,1,0.500000,0.500000,1.000000,1,1,0,no
      2020,B,1,0.125000,1.000000,0.125000,2,2,0,no
      """)
    expect run_command("scores in --radius 4 --plot 0,0,30,20") == prints("""
      census,tag,neighbors,old_score,mapped_share,new_score,old_rank,new_rank,rank_change
      2010,A,1,0.550000,0.500000,1.100000,1,1,0
      2010,B,1,0.113636,1.000000,0.113636,2,2,0
      2012,B,0,0.000000,1.000000,0.000000,1,1,0
      2020,A,1,0.500000,0.500000,1.000000,1,1,0
      2020,B,1,0.125000,1.000000,0.125000,2,2,0
      """)
  })
}

test "a filled-in tree stands where it last did, and its diameter's halves round up"
    with scenarios {
  with_tool(() => {
    write_file(
      "in",
      """
        tag,census,x,y,dbh,status
        A,1,0,0,50,alive
        A,2,1,0,10.002,alive
        A,6,2,0,10,alive
        A,7,2,0,90,alive
        B,3,2,0,1,alive
        B,5,2,0,1,alive
        """,
    )
    expect run_command("neighbors in --radius 6 --no-correction --fill-missed") == prints("""
      census,tag,neighbor,distance,old_contribution,new_contribution
      3,B,A,1.000,10.002000,10.002000
      3,A,B,1.000,0.099980,0.099980
      5,B,A,1.000,10.001000,10.001000
      5,A,B,1.000,0.099990,0.099990
      """)
  })
}

test "only trees that are alive before and after are filled in, and verify counts them"
    with scenarios {
  with_tool(() => {
    write_file(
      "in",
      """
        tag,census,x,y,dbh,status
        Z,2020,0,0,30,alive
        M,2010,2,0,10,alive
        Z,2010,0,0,10,alive
        Gone,2010,50,0,10,alive
        Lost,2010,70,0,10,alive
        K,2015,0,1,10,alive
        M,2020,2,0,10,alive
        Lost,2020,70,0,,dead
        New,2020,90,0,5,alive
        """,
    )
    expect run_command("scores in --radius 2 --no-correction --fill-missed") == prints("""
      census,tag,neighbors,old_score,mapped_share,new_score,old_rank,new_rank,rank_change,filled
      2010,M,1,0.500000,1.000000,0.500000,1,1,0,no
      2010,Z,1,0.500000,1.000000,0.500000,1,1,0,no
      2010,Gone,0,0.000000,1.000000,0.000000,3,3,0,no
      2010,Lost,0,0.000000,1.000000,0.000000,3,3,0,no
      2015,K,1,2.000000,1.000000,2.000000,1,1,0,no
      2015,Z,2,0.750000,1.000000,0.750000,3,3,0,yes
      2015,M,1,1.000000,1.000000,1.000000,2,2,0,yes
      2020,Z,1,0.166667,1.000000,0.166667,2,2,0,no
      2020,M,1,1.500000,1.000000,1.500000,1,1,0,no
      2020,New,0,0.000000,1.000000,0.000000,3,3,0,no
      """)
    expect run_command("verify in --radius 2 --fill-missed") == prints("""
      Census 2010: the same neighbors and scores for 4 trees
      Census 2015: the same neighbors and scores for 3 trees
      Census 2020: the same neighbors and scores for 4 trees
      """)
  })
}

test "with --stems, a missed tree is filled in, but not a missed stem" with scenarios {
  with_tool(() => {
    write_file(
      "in",
      """
        tag,stem,census,x,y,dbh,status
        H,1,2010,0,0,6,alive
        H,2,2010,1,0,8,alive
        L,1,2010,5,0,3,alive
        L,2,2010,NA,NA,4,alive
        L,1,2015,5,0,3,alive
        H,1,2020,0,0,20,alive
        H,2,2020,1,0,,dead
        L,1,2020,5,0,6,alive
        L,2,2020,NA,NA,8,alive
        """,
    )
    expect run_command("scores in --radius 6 --no-correction --stems stem --fill-missed")
      == prints("""
        census,tag,neighbors,old_score,mapped_share,new_score,old_rank,new_rank,rank_change,stems,dbh,x,y,filled
        2010,H,1,0.125000,1.000000,0.125000,2,2,0,2,10.000,1.000,0.000,no
        2010,L,1,0.500000,1.000000,0.500000,1,1,0,2,5.000,5.000,0.000,no
        2015,L,1,1.250000,1.000000,1.250000,1,1,0,1,3.000,5.000,0.000,no
        2015,H,1,0.050000,1.000000,0.050000,2,2,0,2,15.000,1.000,0.000,yes
        2020,H,1,0.100000,1.000000,0.100000,2,2,0,1,20.000,0.000,0.000,no
        2020,L,1,0.400000,1.000000,0.400000,1,1,0,2,10.000,5.000,0.000,no
        """)
  })
}

test "moves counts and ranks a filled-in tree" with scenarios {
  with_tool(() => {
    write_file(
      "in",
      """
        tag,census,x,y,dbh,status
        A,2010,0,10,18,alive
        B,2015,4,10,24,alive
        A,2020,0,10,34,alive
        """,
    )
    expect run_command("moves in --radius 4 --plot 0,0,30,20 --fill-missed") == prints("""
      Census 2010: 1 living tree, 1 near unmapped ground, 0 ranks move

      Census 2015: 2 living trees, 1 near unmapped ground, 2 ranks move
      tag  old rank  new rank  change  old score  new score
      B           1         2      -1   0.270833   0.270833
      A           2         1      +1   0.230769   0.461538

      Census 2020: 1 living tree, 1 near unmapped ground, 0 ranks move
      """)
  })
}

test "a repeated tag is still refused with --fill-missed" with scenarios {
  with_tool(() => {
    write_file(
      "in",
      """
        tag,census,x,y,dbh,status
        A,2010,0,0,10,alive
        B,2015,4,0,20,alive
        A,2020,0,0,12,alive
        A,2020,0,0,14,alive
        """,
    )
    expect run_command("scores in --radius 6 --no-correction --fill-missed")
      == refuses("in: line 5: this tag is already in this census, on line 4")
  })
}

test "a tree that was last found dead doesn't compete until it has resprouted" with scenarios {
  with_tool(() => {
    rows = "H,1,1,0,0,20,alive\nH,1,2,0,0,,dead\nA,1,3,1,0,5,alive\nH,2,4,0,0,2,alive\n"
    write_file("in", stem_header + rows)
    expect run_command("neighbors in {method} --stems stem --fill-missed")
      == prints("census,tag,neighbor,distance,old_contribution,new_contribution")
  })
}

test "a message about a filled-in tree names the earlier tree's first row" with scenarios {
  with_tool(() => {
    rows = "a,2,3,0,0,5,alive\nb,1,2,9,9,5,alive\na,1,1,0,0,,dead\na,2,1,0,0,5,alive\n"
    write_file("in", stem_header + rows)
    alone = OldResult { score: 0.0, neighbors: [] }
    OldModule.score_all.answer_next([alone])
    OldModule.score_all.answer_next([alone, OldResult { score: 1.0, neighbors: [0] }])
    verified = run_command("verify in --radius 5 --stems stem --fill-missed")
    expect verified.exit_code == 1
    expect verified.stdout.lines()[1] == "Census 2: 1 of 2 trees differ, on lines 4"
  })
}

test "a tag that moves over 5 m isn't filled in, but a tree that shares a spot is" with scenarios {
  with_tool(() => {
    write_file(
      "in",
      """
        tag,census,x,y,dbh,status
        Reused,2010,0,0,80,alive
        Five,2010,20,0,10,alive
        Over,2010,40,0,10,alive
        Twin,2010,60,0,10,alive
        Other,2010,60,0,20,alive
        Beside,2010,80,0,10,alive
        OnSnag,2010,100,0,10,alive
        Other,2015,60,0,20,alive
        New,2015,80.001,0,5,alive
        Snag,2015,100,0,,dead
        Reused,2020,300,200,2,alive
        Five,2020,23,4,10,alive
        Over,2020,43,4.001,10,alive
        Twin,2020,60,0,10,alive
        Beside,2020,80,0,10,alive
        OnSnag,2020,100,0,10,alive
        """,
    )
    expect run_command("scores in --radius 6 --no-correction --fill-missed") == prints("""
      census,tag,neighbors,old_score,mapped_share,new_score,old_rank,new_rank,rank_change,filled
      2010,Reused,0,0.000000,1.000000,0.000000,3,3,0,no
      2010,Five,0,0.000000,1.000000,0.000000,3,3,0,no
      2010,Over,0,0.000000,1.000000,0.000000,3,3,0,no
      2010,Twin,1,20.000000,1.000000,20.000000,1,1,0,no
      2010,Other,1,5.000000,1.000000,5.000000,2,2,0,no
      2010,Beside,0,0.000000,1.000000,0.000000,3,3,0,no
      2010,OnSnag,0,0.000000,1.000000,0.000000,3,3,0,no
      2015,Other,1,5.000000,1.000000,5.000000,3,3,0,no
      2015,New,1,20.000000,1.000000,20.000000,1,1,0,no
      2015,Five,0,0.000000,1.000000,0.000000,5,5,0,yes
      2015,Twin,1,20.000000,1.000000,20.000000,1,1,0,yes
      2015,Beside,1,5.000000,1.000000,5.000000,3,3,0,yes
      2015,OnSnag,0,0.000000,1.000000,0.000000,5,5,0,yes
      2020,Reused,0,0.000000,1.000000,0.000000,1,1,0,no
      2020,Five,0,0.000000,1.000000,0.000000,1,1,0,no
      2020,Over,0,0.000000,1.000000,0.000000,1,1,0,no
      2020,Twin,0,0.000000,1.000000,0.000000,1,1,0,no
      2020,Beside,0,0.000000,1.000000,0.000000,1,1,0,no
      2020,OnSnag,0,0.000000,1.000000,0.000000,1,1,0,no
      """)
  })
}

test "a trunk that dies isn't filled in from the shoot that replaces it" with scenarios {
  with_tool(() => {
    write_file(
      "in",
      """
        tag,stem,census,x,y,dbh,status
        Shoot,1,2000,0,0,60,alive
        Late,1,2000,20,0,60,alive
        Half,1,2000,40,0,6,alive
        Half,2,2000,NA,NA,8,alive
        Relabeled,1,2000,60,0,30,alive
        B,1,2005,2,0,10,alive
        Shoot,1,2010,0,0,,dead
        Shoot,2,2010,0,0,1,alive
        Late,1,2010,20,0,,dead
        Half,1,2010,40,0,,dead
        Half,2,2010,NA,NA,12,alive
        Relabeled,a,2010,60,0,32,alive
        Late,2,2015,20,0,1,alive
        """,
    )
    expect run_command("scores in --radius 6 --no-correction --stems stem --fill-missed")
      == prints("""
        census,tag,neighbors,old_score,mapped_share,new_score,old_rank,new_rank,rank_change,stems,dbh,x,y,filled
        2000,Shoot,0,0.000000,1.000000,0.000000,1,1,0,1,60.000,0.000,0.000,no
        2000,Late,0,0.000000,1.000000,0.000000,1,1,0,1,60.000,20.000,0.000,no
        2000,Half,0,0.000000,1.000000,0.000000,1,1,0,2,10.000,40.000,0.000,no
        2000,Relabeled,0,0.000000,1.000000,0.000000,1,1,0,1,30.000,60.000,0.000,no
        2005,B,0,0.000000,1.000000,0.000000,1,1,0,1,10.000,2.000,0.000,no
        2005,Half,0,0.000000,1.000000,0.000000,1,1,0,2,11.000,40.000,0.000,yes
        2005,Relabeled,0,0.000000,1.000000,0.000000,1,1,0,1,31.000,60.000,0.000,yes
        2010,Shoot,0,0.000000,1.000000,0.000000,1,1,0,1,1.000,0.000,0.000,no
        2010,Half,0,0.000000,1.000000,0.000000,1,1,0,1,12.000,40.000,0.000,no
        2010,Relabeled,0,0.000000,1.000000,0.000000,1,1,0,1,32.000,60.000,0.000,no
        2015,Late,0,0.000000,1.000000,0.000000,1,1,0,1,1.000,20.000,0.000,no
        """)
  })
}

test "a tree isn't filled in on top of itself under a mistyped tag" with scenarios {
  with_tool(() => {
    write_file(
      "in",
      """
        tag,census,x,y,dbh,status
        007,2010,0,0,10,alive
        B,2010,4,0,22,alive
        7,2015,0,0,11,alive
        B,2015,4,0,22,alive
        007,2020,0,0,12,alive
        B,2020,4,0,22,alive
        """,
    )
    expect run_command("scores in --radius 6 --no-correction --fill-missed") == prints("""
      census,tag,neighbors,old_score,mapped_share,new_score,old_rank,new_rank,rank_change,filled
      2010,007,1,0.550000,1.000000,0.550000,1,1,0,no
      2010,B,1,0.113636,1.000000,0.113636,2,2,0,no
      2015,7,1,0.500000,1.000000,0.500000,1,1,0,no
      2015,B,1,0.125000,1.000000,0.125000,2,2,0,no
      2020,007,1,0.458333,1.000000,0.458333,1,1,0,no
      2020,B,1,0.136364,1.000000,0.136364,2,2,0,no
      """)
  })
}

test "a newcomer only keeps a tree out of the census that it's in" with scenarios {
  with_tool(() => {
    write_file(
      "in",
      """
        tag,census,x,y,dbh,status
        007,2000,0,0,10,alive
        7,2005,0,0,12,alive
        B,2005,3,0,30,alive
        B,2010,3,0,30,alive
        007,2020,0,0,20,alive
        """,
    )
    expect run_command("scores in {uncorrected} --fill-missed") == prints("""
      {scores_header},filled
      2000,007,0,0.000000,1.000000,0.000000,1,1,0,no
      2005,7,1,0.833333,1.000000,0.833333,1,1,0,no
      2005,B,1,0.133333,1.000000,0.133333,2,2,0,no
      2010,B,1,0.166667,1.000000,0.166667,2,2,0,no
      2010,007,1,0.666667,1.000000,0.666667,1,1,0,yes
      2020,007,0,0.000000,1.000000,0.000000,1,1,0,no
      """)
  })
}

const uncorrected = "--radius 6 --no-correction"

const scores_header =
  "census,tag,neighbors,old_score,mapped_share,new_score,old_rank,new_rank,rank_change"

test "spaces and tabs beside a quoted cell are dropped, and a line of only those is blank"
    with scenarios {
  blank = each("", " \t\n")
  with_tool(() => {
    lines: List<Text> = [
      "tag, \"census\" , x, y, dbh, status, species\n",
      "A, 2010, 0, 0, 10, alive, \"oak, red\"\n",
      " \"B\" ,2010,\t\"4\"\t, 0, 20, alive, \"ash, 5\"\" scar\" \n",
    ]
    write_file("in", blank + lines.join(blank) + blank)
    expect run_command("scores in {uncorrected}") == prints("""
      {scores_header}
      2010,A,1,0.500000,1.000000,0.500000,1,1,0
      2010,B,1,0.125000,1.000000,0.125000,2,2,0
      """)
  })
}

test "a misplaced quote is refused with its line, even among spaces" with scenarios {
  with_tool(() => {
    start = "tag, census, x, y, dbh, status, species\nA, 2010, 0, 0, 10, alive, \"oak, red\"\n"
    for (rest, message) in [
      (
        "\"\nC, 2010, 2, 0, 30, alive, \"\n",
        "line 3: a quoted cell seems to hold the rows below it",
      ),
      ("5\" scar\n", "an unquoted cell contains a quote, on line 3"),
      ("red \"oak\"\n", "an unquoted cell contains a quote, on line 3"),
      ("\"red\" oak\n", "there's text after a cell's closing quote, on line 3"),
      ("\"red\" \"oak\"\n", "there's text after a cell's closing quote, on line 3"),
      ("\"oak\n \n", "a quote isn't closed, on line 3"),
      (
        "\"red\n \noak\" \n\t\n \"\" \n",
        "a row has a different number of cells than the header, on line 7",
      ),
    ] {
      write_file("in", "{start}B, 2010, 1, 0, 20, alive, {rest}")
      refused = run_command("scores in {uncorrected}")
      expect (refused.exit_code, refused.stdout) == (2, "")
      expect refused.stderr.starts_with("crowding: in: {message}")
    }
  })
}

test "columns with no name are accepted, even if each is a space" with scenarios {
  with_tool(() => {
    write_file("in", "tag, census, x, y, dbh, status, , \nA, 2010, 0, 0, 10, alive, , \n")
    expect run_command("scores in {uncorrected}")
      == prints("{scores_header}\n2010,A,0,0.000000,1.000000,0.000000,1,1,0")
  })
}

test "a column's name ignores case beyond A to Z, but not accents, and labels ignore neither"
    with scenarios {
  with_tool(() => {
    rows = "A,É,1,2000,0,0,6,alive\nA,é,1,2000,0,0,8,alive\n"
    write_file("in", "tag,Étiquette,Etiquette,census,x,y,dbh,status\n{rows}")
    expect run_command("scores in {uncorrected} --stems étiquette") == prints("""
      {scores_header},stems,dbh,x,y
      2000,A,0,0.000000,1.000000,0.000000,1,1,0,2,10.000,0.000,0.000
      """)

    write_file("in", "tag,census,x,y,dbh,status,État notes,état notes\nA,2010,0,0,10,alive,,\n")
    expect run_command("scores in {uncorrected}")
      == refuses("in: two columns have the same name, État notes, on line 1")
  })
}
