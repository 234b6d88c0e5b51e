// The commands with --fill-missed.
import server/scenarios { run_command, write_file }
import /src/old_module { OldModule, OldResult }
import /src/samples { header, stem_header }
import ./tool { method, neighbors_header, prints, refuses, scores_header, uncorrected, with_tool }

const missed: [u8] = embed "../../examples/missed.csv"

test "a missed tree competes and is marked, but only with --fill-missed" with scenarios {
  with_tool(() => {
    write_file("in", missed)
    expect run_command("scores in --radius 4 --plot 0,0,30,20 --fill-missed") == prints("""
      {scores_header},filled
      2010,A,1,0.550000,0.500000,1.100000,1,1,0,no
      2010,B,1,0.113636,1.000000,0.113636,2,2,0,no
      2012,B,1,0.125000,1.000000,0.125000,2,2,0,no
      2012,A,1,0.500000,0.500000,1.000000,1,1,0,yes
      2020,A,1,0.500000,0.500000,1.000000,1,1,0,no
      2020,B,1,0.125000,1.000000,0.125000,2,2,0,no
      """)
    expect run_command("scores in --radius 4 --plot 0,0,30,20") == prints("""
      {scores_header}
      2010,A,1,0.550000,0.500000,1.100000,1,1,0
      2010,B,1,0.113636,1.000000,0.113636,2,2,0
      2012,B,0,0.000000,1.000000,0.000000,1,1,0
      2020,A,1,0.500000,0.500000,1.000000,1,1,0
      2020,B,1,0.125000,1.000000,0.125000,2,2,0
      """)
  })
}

test "a filled-in tree stands where it last did, and its diameter's halves round up"
    with scenarios {
  with_tool(() => {
    rows = """
      A,1,0,0,50,alive
      A,2,1,0,10.002,alive
      A,6,2,0,10,alive
      A,7,2,0,90,alive
      B,3,2,0,1,alive
      B,5,2,0,1,alive
      """
    write_file("in", header + rows)
    expect run_command("neighbors in {uncorrected} --fill-missed") == prints("""
      {neighbors_header}
      3,B,A,1.000,10.002000,10.002000
      3,A,B,1.000,0.099980,0.099980
      5,B,A,1.000,10.001000,10.001000
      5,A,B,1.000,0.099990,0.099990
      """)
  })
}

test "with --stems, a missed tree is filled in, but not a missed stem" with scenarios {
  with_tool(() => {
    rows = """
      H,1,2010,0,0,6,alive
      H,2,2010,1,0,8,alive
      L,1,2010,5,0,3,alive
      L,2,2010,NA,NA,4,alive
      L,1,2015,5,0,3,alive
      H,1,2020,0,0,20,alive
      H,2,2020,1,0,,dead
      L,1,2020,5,0,6,alive
      L,2,2020,NA,NA,8,alive
      """
    write_file("in", stem_header + rows)
    expect run_command("scores in {uncorrected} --stems stem --fill-missed") == prints("""
      {scores_header},stems,dbh,x,y,filled
      2010,H,1,0.125000,1.000000,0.125000,2,2,0,2,10.000,1.000,0.000,no
      2010,L,1,0.500000,1.000000,0.500000,1,1,0,2,5.000,5.000,0.000,no
      2015,L,1,1.250000,1.000000,1.250000,1,1,0,1,3.000,5.000,0.000,no
      2015,H,1,0.050000,1.000000,0.050000,2,2,0,2,15.000,1.000,0.000,yes
      2020,H,1,0.100000,1.000000,0.100000,2,2,0,1,20.000,0.000,0.000,no
      2020,L,1,0.400000,1.000000,0.400000,1,1,0,2,10.000,5.000,0.000,no
      """)
  })
}

test "moves counts and ranks a filled-in tree" with scenarios {
  with_tool(() => {
    rows = """
      A,2010,0,10,18,alive
      B,2015,4,10,24,alive
      A,2020,0,10,34,alive
      """
    write_file("in", header + rows)
    expect run_command("moves in --radius 4 --plot 0,0,30,20 --fill-missed") == prints("""
      Census 2010: 1 living tree, 1 near unmapped ground, 0 ranks move

      Census 2015: 2 living trees, 1 near unmapped ground, 2 ranks move
      tag  old rank  new rank  change  old score  new score
      B           1         2      -1   0.270833   0.270833
      A           2         1      +1   0.230769   0.461538

      Census 2020: 1 living tree, 1 near unmapped ground, 0 ranks move
      """)
  })
}

test "only trees that are alive before and after are filled in, and verify counts them"
    with scenarios {
  with_tool(() => {
    rows = """
      Z,2020,0,0,30,alive
      M,2010,2,0,10,alive
      Z,2010,0,0,10,alive
      Gone,2010,50,0,10,alive
      Lost,2010,70,0,10,alive
      K,2015,0,1,10,alive
      M,2020,2,0,10,alive
      Lost,2020,70,0,,dead
      New,2020,90,0,5,alive
      """
    write_file("in", header + rows)
    expect run_command("scores in --radius 2 --no-correction --fill-missed") == prints("""
      {scores_header},filled
      2010,M,1,0.500000,1.000000,0.500000,1,1,0,no
      2010,Z,1,0.500000,1.000000,0.500000,1,1,0,no
      2010,Gone,0,0.000000,1.000000,0.000000,3,3,0,no
      2010,Lost,0,0.000000,1.000000,0.000000,3,3,0,no
      2015,K,1,2.000000,1.000000,2.000000,1,1,0,no
      2015,Z,2,0.750000,1.000000,0.750000,3,3,0,yes
      2015,M,1,1.000000,1.000000,1.000000,2,2,0,yes
      2020,Z,1,0.166667,1.000000,0.166667,2,2,0,no
      2020,M,1,1.500000,1.000000,1.500000,1,1,0,no
      2020,New,0,0.000000,1.000000,0.000000,3,3,0,no
      """)
    expect run_command("verify in --radius 2 --fill-missed") == prints("""
      Census 2010: the same neighbors and scores for 4 trees
      Census 2015: the same neighbors and scores for 3 trees
      Census 2020: the same neighbors and scores for 4 trees
      """)
  })
}

test "a tree that was last found dead doesn't compete until it has resprouted" with scenarios {
  with_tool(() => {
    rows = "H,1,1,0,0,20,alive\nH,1,2,0,0,,dead\nA,1,3,1,0,5,alive\nH,2,4,0,0,2,alive\n"
    write_file("in", stem_header + rows)
    expect run_command("neighbors in {method} --stems stem --fill-missed")
      == prints(neighbors_header)
  })
}

test "a tag that moves over 5 m isn't filled in, but a tree that shares a spot is" with scenarios {
  with_tool(() => {
    rows = """
      Reused,2010,0,0,80,alive
      Five,2010,20,0,10,alive
      Over,2010,40,0,10,alive
      Twin,2010,60,0,10,alive
      Other,2010,60,0,20,alive
      Beside,2010,80,0,10,alive
      OnSnag,2010,100,0,10,alive
      Other,2015,60,0,20,alive
      New,2015,80.001,0,5,alive
      Snag,2015,100,0,,dead
      Reused,2020,300,200,2,alive
      Five,2020,23,4,10,alive
      Over,2020,43,4.001,10,alive
      Twin,2020,60,0,10,alive
      Beside,2020,80,0,10,alive
      OnSnag,2020,100,0,10,alive
      """
    write_file("in", header + rows)
    expect run_command("scores in {uncorrected} --fill-missed") == prints("""
      {scores_header},filled
      2010,Reused,0,0.000000,1.000000,0.000000,3,3,0,no
      2010,Five,0,0.000000,1.000000,0.000000,3,3,0,no
      2010,Over,0,0.000000,1.000000,0.000000,3,3,0,no
      2010,Twin,1,20.000000,1.000000,20.000000,1,1,0,no
      2010,Other,1,5.000000,1.000000,5.000000,2,2,0,no
      2010,Beside,0,0.000000,1.000000,0.000000,3,3,0,no
      2010,OnSnag,0,0.000000,1.000000,0.000000,3,3,0,no
      2015,Other,1,5.000000,1.000000,5.000000,3,3,0,no
      2015,New,1,20.000000,1.000000,20.000000,1,1,0,no
      2015,Five,0,0.000000,1.000000,0.000000,5,5,0,yes
      2015,Twin,1,20.000000,1.000000,20.000000,1,1,0,yes
      2015,Beside,1,5.000000,1.000000,5.000000,3,3,0,yes
      2015,OnSnag,0,0.000000,1.000000,0.000000,5,5,0,yes
      2020,Reused,0,0.000000,1.000000,0.000000,1,1,0,no
      2020,Five,0,0.000000,1.000000,0.000000,1,1,0,no
      2020,Over,0,0.000000,1.000000,0.000000,1,1,0,no
      2020,Twin,0,0.000000,1.000000,0.000000,1,1,0,no
      2020,Beside,0,0.000000,1.000000,0.000000,1,1,0,no
      2020,OnSnag,0,0.000000,1.000000,0.000000,1,1,0,no
      """)
  })
}

test "a trunk that dies isn't filled in from the shoot that replaces it" with scenarios {
  with_tool(() => {
    rows = """
      Shoot,1,2000,0,0,60,alive
      Late,1,2000,20,0,60,alive
      Half,1,2000,40,0,6,alive
      Half,2,2000,NA,NA,8,alive
      Relabeled,1,2000,60,0,30,alive
      B,1,2005,2,0,10,alive
      Shoot,1,2010,0,0,,dead
      Shoot,2,2010,0,0,1,alive
      Late,1,2010,20,0,,dead
      Half,1,2010,40,0,,dead
      Half,2,2010,NA,NA,12,alive
      Relabeled,a,2010,60,0,32,alive
      Late,2,2015,20,0,1,alive
      """
    write_file("in", stem_header + rows)
    expect run_command("scores in {uncorrected} --stems stem --fill-missed") == prints("""
      {scores_header},stems,dbh,x,y,filled
      2000,Shoot,0,0.000000,1.000000,0.000000,1,1,0,1,60.000,0.000,0.000,no
      2000,Late,0,0.000000,1.000000,0.000000,1,1,0,1,60.000,20.000,0.000,no
      2000,Half,0,0.000000,1.000000,0.000000,1,1,0,2,10.000,40.000,0.000,no
      2000,Relabeled,0,0.000000,1.000000,0.000000,1,1,0,1,30.000,60.000,0.000,no
      2005,B,0,0.000000,1.000000,0.000000,1,1,0,1,10.000,2.000,0.000,no
      2005,Half,0,0.000000,1.000000,0.000000,1,1,0,2,11.000,40.000,0.000,yes
      2005,Relabeled,0,0.000000,1.000000,0.000000,1,1,0,1,31.000,60.000,0.000,yes
      2010,Shoot,0,0.000000,1.000000,0.000000,1,1,0,1,1.000,0.000,0.000,no
      2010,Half,0,0.000000,1.000000,0.000000,1,1,0,1,12.000,40.000,0.000,no
      2010,Relabeled,0,0.000000,1.000000,0.000000,1,1,0,1,32.000,60.000,0.000,no
      2015,Late,0,0.000000,1.000000,0.000000,1,1,0,1,1.000,20.000,0.000,no
      """)
  })
}

test "a tree isn't filled in on top of itself under a mistyped tag" with scenarios {
  with_tool(() => {
    rows = """
      007,2010,0,0,10,alive
      B,2010,4,0,22,alive
      7,2015,0,0,11,alive
      B,2015,4,0,22,alive
      007,2020,0,0,12,alive
      B,2020,4,0,22,alive
      """
    write_file("in", header + rows)
    expect run_command("scores in {uncorrected} --fill-missed") == prints("""
      {scores_header},filled
      2010,007,1,0.550000,1.000000,0.550000,1,1,0,no
      2010,B,1,0.113636,1.000000,0.113636,2,2,0,no
      2015,7,1,0.500000,1.000000,0.500000,1,1,0,no
      2015,B,1,0.125000,1.000000,0.125000,2,2,0,no
      2020,007,1,0.458333,1.000000,0.458333,1,1,0,no
      2020,B,1,0.136364,1.000000,0.136364,2,2,0,no
      """)
  })
}

test "a newcomer only keeps a tree out of the census that it's in" with scenarios {
  with_tool(() => {
    rows = """
      007,2000,0,0,10,alive
      7,2005,0,0,12,alive
      B,2005,3,0,30,alive
      B,2010,3,0,30,alive
      007,2020,0,0,20,alive
      """
    write_file("in", header + rows)
    expect run_command("scores in {uncorrected} --fill-missed") == prints("""
      {scores_header},filled
      2000,007,0,0.000000,1.000000,0.000000,1,1,0,no
      2005,7,1,0.833333,1.000000,0.833333,1,1,0,no
      2005,B,1,0.133333,1.000000,0.133333,2,2,0,no
      2010,B,1,0.166667,1.000000,0.166667,2,2,0,no
      2010,007,1,0.666667,1.000000,0.666667,1,1,0,yes
      2020,007,0,0.000000,1.000000,0.000000,1,1,0,no
      """)
  })
}

test "a repeated tag is still refused with --fill-missed" with scenarios {
  with_tool(() => {
    rows = """
      A,2010,0,0,10,alive
      B,2015,4,0,20,alive
      A,2020,0,0,12,alive
      A,2020,0,0,14,alive
      """
    write_file("in", header + rows)
    expect run_command("scores in {uncorrected} --fill-missed")
      == refuses("in: line 5: this tag is already in this census, on line 4")
  })
}

test "a message about a filled-in tree names the earlier tree's first row" with scenarios {
  with_tool(() => {
    rows = "a,2,3,0,0,5,alive\nb,1,2,9,9,5,alive\na,1,1,0,0,,dead\na,2,1,0,0,5,alive\n"
    write_file("in", stem_header + rows)
    alone = OldResult { score: 0.0, neighbors: [] }
    OldModule.score_all.answer_next([alone])
    OldModule.score_all.answer_next([alone, OldResult { score: 1.0, neighbors: [0] }])
    verified = run_command("verify in --radius 5 --stems stem --fill-missed")
    expect verified.exit_code == 1
    expect verified.stdout.lines()[1] == "Census 2: 1 of 2 trees differ, on lines 4"
  })
}
