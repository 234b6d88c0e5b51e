// The commands with --stems.
import server/scenarios { run_command, write_file }
import /src/samples { header, stem_header }
import ./tool { method, neighbors_header, prints, refuses, scores_header, with_tool }

const coppice: [u8] = embed "../../examples/coppice.csv"

test "with --stems, scores lists each combined tree with its stems, size and position"
    with scenarios {
  with_tool(() => {
    write_file("in", coppice)
    expect run_command("scores in {method} --stems stem") == prints("""
      {scores_header},stems,dbh,x,y
      2020,H1,1,0.500000,0.500000,1.000000,2,1,1,2,20.000,0.000,10.000
      2020,O1,2,0.195710,0.936512,0.208978,3,3,0,1,40.000,4.000,10.000
      2020,L1,1,0.565691,1.000000,0.565691,1,2,-1,2,14.142,7.000,14.000
      """)
  })
}

test "with --stems, scores has its four columns even for no trees" with scenarios {
  with_tool(() => {
    write_file("in", stem_header)
    expect run_command("scores in {method} --stems stem").stdout
      .ends_with("rank_change,stems,dbh,x,y\n")
  })
}

test "with --stems, neighbors measures between the trees' positions" with scenarios {
  with_tool(() => {
    write_file(
      "in",
      """
        tag,StemTag,census,x,y,dbh,status
        A,a,1,0,-1,10,alive
        A,b,1,-3,-3,10,alive
        A,c,1,0,0,10,alive
        A,d,1,-3,-4,10,alive
        B,a,1,1,-4,30,dead
        B,b,1,0,-4,NA,dead
        B,c,1,NA,NA,5,alive
        C,a,1,-3,-2,30,alive
        C,b,1,0,2,40,alive
        """,
    )
    expect run_command("neighbors in --radius 7 --no-correction --stems stemtag") == prints("""
      {neighbors_header}
      1,A,C,6.708,0.372678,0.372678
      1,A,B,3.000,0.083333,0.083333
      1,B,C,6.000,1.666667,1.666667
      1,B,A,3.000,1.333333,1.333333
      1,C,A,6.708,0.059628,0.059628
      1,C,B,6.000,0.016667,0.016667
      """)
  })
}

test "a tree that resprouts competes only while it has a living stem" with scenarios {
  with_tool(() => {
    rows = """
      H,1,2010,0,10,20,alive
      H,2,2010,NA,NA,15,alive
      A,1,2010,4,10,30,alive
      B,1,2010,8,10,20,alive
      H,1,2015,0,10,NA,dead
      H,2,2015,NA,NA,NA,dead
      A,1,2015,4,10,32,alive
      B,1,2015,8,10,22,alive
      H,1,2020,0,10,NA,dead
      H,3,2020,NA,NA,3,alive
      H,4,2020,NA,NA,4,alive
      A,1,2020,4,10,35,alive
      B,1,2020,8,10,25,alive
      """
    write_file("in", stem_header + rows)
    expect run_command("moves in --radius 4 --plot 0,0,30,20 --stems stem") == prints("""
      Census 2010: 3 living trees, 1 near unmapped ground, 3 ranks move
      tag  old rank  new rank  change  old score  new score
      A           1         2      -1   0.375000   0.375000
      B           1         2      -1   0.375000   0.375000
      H           3         1      +2   0.300000   0.600000

      Census 2015: 2 living trees, 0 near unmapped ground, 0 ranks move

      Census 2020: 3 living trees, 1 near unmapped ground, 0 ranks move
      """)
    expect run_command("verify in --radius 4 --stems stem") == prints("""
      Census 2010: the same neighbors and scores for 3 trees
      Census 2015: the same neighbors and scores for 3 trees
      Census 2020: the same neighbors and scores for 3 trees
      """)
  })
}

test "only a tree's position has to be on mapped ground" with scenarios {
  with_tool(() => {
    rows = """
      E,1,1,-0.4,-10,5,alive
      E,2,1,0,-10,12,alive
      E,3,1,9,-10,NA,dead
      F,1,1,2,-10,26,alive
      """
    write_file("in", stem_header + rows)
    expect run_command("scores in --radius 2 --plot 0,-20,30,0 --stems stem") == prints("""
      {scores_header},stems,dbh,x,y
      1,E,1,1.000000,0.500000,2.000000,1,1,0,2,13.000,0.000,-10.000
      1,F,1,0.250000,1.000000,0.250000,2,2,0,1,26.000,2.000,-10.000
      """)
  })
}

test "a tree that's off the map is named by its first row, even a dead stem's" with scenarios {
  with_tool(() => {
    write_file("in", stem_header + "a,1,1,0,0,,dead\nb,1,1,0,0,5,alive\na,2,1,-1,0,5,alive\n")
    expect run_command("scores in {method} --stems stem")
      == refuses("in: line 2: this living tree isn't on mapped ground")
  })
}

test "every command refuses a mistake about a stem, or its tree, with its line" with scenarios {
  command = each(
    "scores in --no-correction",
    "neighbors in --no-correction",
    "moves in --no-correction",
    "verify in",
  )
  with_tool(() => {
    for (rows, message) in [
      (
        "A,1,2010,5,5,20,alive\nA,2,2010,5,5,NA,dead\nA,1,2015,5,5,21,alive\nA,2,2015,5,5,8,alive",
        "line 5: this stem is alive, but was dead in an earlier census, on line 3",
      ),
      (
        "A,1,2010,0,0,20,alive\nB,1,2010,1,1,20,alive\nA,2,2010,3,4.001,10,alive",
        "line 4: this living stem is more than 5 m from where its tree stands, on line 2",
      ),
      (
        "A,1,2010,5,5,20,alive\nA,1,2015,NA,NA,21,alive\nA,2,2015,,,4,alive",
        "line 3: none of this tree's stems has a position in this census",
      ),
      (
        "A,1,1,0,0,5,alive\nA,1,1,0,0,6,alive",
        "line 3: this stem is already in this census, on line 2",
      ),
      ("A,1,1,0,0,5,alive\nA,2,1,0,NA,6,alive", "line 3: a stem needs both x and y, or neither"),
      (
        "A,1,1,0,0,5,alive\nA,2,1,,,NA,alive",
        "line 3: a living stem needs a dbh above 0 and up to 10000, with at most 3 decimals",
      ),
      (
        "A,1,1,0,0,,dead\nA,2,1,,,8000,alive\nA,3,1,,,8000,alive",
        "line 2: this tree's living stems combine to a dbh above 10000",
      ),
    ] {
      write_file("in", stem_header + rows)
      expect run_command("{command} --radius 6 --stems stem") == refuses("in: {message}")
    }

    expect run_command("{command} --radius 6 --stems shoot")
      == refuses("in: there's no column named shoot")
    expect run_command("{command} --radius 6 --stems DBH")
      == refuses("in: the column dbh is already read, and can't hold stems' labels")
  })
}

test "a column that's already read can't hold the labels, even if no other could" with scenarios {
  with_tool(() => {
    write_file("in", header + "A,2020,0,0,10,alive\n")
    expect run_command("verify in --radius 6 --stems DBH")
      == refuses("in: the column dbh is already read, and can't hold stems' labels")
  })
}
