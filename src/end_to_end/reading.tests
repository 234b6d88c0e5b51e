// What the commands accept as a file, and how they refuse the rest.
import server/scenarios { run_command, write_file }
import /src/samples { header }
import ./tool { method, prints, refuses, scores_header, uncorrected, with_tool }

test "a spreadsheet's export is scored, in a map projection's coordinates" with scenarios {
  with_tool(() => {
    lines: List<Text> = [
      "\u{feff}Status,Note,DBH,Y,X,Census,Tag\r\n",
      "alive,\"hollow,\r\nleaning\",10,4000050,5e+05,2020,\"A,1\"\r\n",
      ",,,,,,\r\n",
      "alive,,25,4000050,500002,2020,B\r\n",
    ]
    write_file("in", lines.join(""))
    expect run_command("scores in --radius 2 --plot 500000,4000000,500100,4000100") == prints("""
      {scores_header}
      2020,"A,1",1,1.250000,0.500000,2.500000,1,1,0
      2020,B,1,0.200000,1.000000,0.200000,2,2,0
      """)
  })
}

test "spaces and tabs beside a quoted cell are dropped, and a line of only those is blank"
    with scenarios {
  blank = each("", " \t\n")
  with_tool(() => {
    lines: List<Text> = [
      "tag, \"census\" , x, y, dbh, status, species\n",
      "A, 2010, 0, 0, 10, alive, \"oak, red\"\n",
      " \"B\" ,2010,\t\"4\"\t, 0, 20, alive, \"ash, 5\"\" scar\" \n",
    ]
    write_file("in", blank + lines.join(blank) + blank)
    expect run_command("scores in {uncorrected}") == prints("""
      {scores_header}
      2010,A,1,0.500000,1.000000,0.500000,1,1,0
      2010,B,1,0.125000,1.000000,0.125000,2,2,0
      """)
  })
}

test "columns with no name are accepted, even if each is a space" with scenarios {
  with_tool(() => {
    write_file("in", "tag, census, x, y, dbh, status, , \nA, 2010, 0, 0, 10, alive, , \n")
    expect run_command("scores in {uncorrected}")
      == prints("{scores_header}\n2010,A,0,0.000000,1.000000,0.000000,1,1,0")
  })
}

test "a column's name ignores case beyond A to Z, but not accents, and labels ignore neither"
    with scenarios {
  with_tool(() => {
    rows = "A,É,1,2000,0,0,6,alive\nA,é,1,2000,0,0,8,alive\n"
    write_file("in", "tag,Étiquette,Etiquette,census,x,y,dbh,status\n{rows}")
    expect run_command("scores in {uncorrected} --stems étiquette") == prints("""
      {scores_header},stems,dbh,x,y
      2000,A,0,0.000000,1.000000,0.000000,1,1,0,2,10.000,0.000,0.000
      """)

    write_file("in", "tag,census,x,y,dbh,status,État notes,état notes\nA,2010,0,0,10,alive,,\n")
    expect run_command("scores in {uncorrected}")
      == refuses("in: two columns have the same name, État notes, on line 1")
  })
}

// R names a column of row numbers X, which mustn't be taken for the position.
test "two columns with one name are refused, whatever their case" with scenarios {
  (columns, name) = each(("X,note", "X"), ("note,note", "note"))
  with_tool(() => {
    write_file("in", "{columns},{header}1,,a,1,0,0,5,alive\n")
    expect run_command("scores in {method}")
      == refuses("in: two columns have the same name, {name}, on line 1")
  })
}

test "a mistake in the file is refused with its line, and nothing is printed" with scenarios {
  with_tool(() => {
    for (row, message) in [
      ("b,2,31,0,5,alive", "line 3: this living tree isn't on mapped ground"),
      ("a,1,1,0,5,alive", "line 3: this tag is already in this census, on line 2"),
      ("b,1,0,0,5,sick", "status: must be one of the allowed values (alive, dead), on line 3"),
      (
        "b,1,1e9,0,5,alive",
        "line 3: x and y must be within 100000000 of 0, with at most 3 decimals",
      ),
      (",1,1,0,5,alive", "line 3: the tag is empty"),
      (
        "b,1,1,0,0,alive",
        "line 3: a living tree needs a dbh above 0 and up to 10000, with at most 3 decimals",
      ),
      ("a,0,0,0,,dead", "line 2: this tree is alive, but was dead in an earlier census, on line 3"),
      ("b,1", "a row has a different number of cells than the header, on line 3"),
    ] {
      write_file("in", header + "a,1,0,0,5,alive\n{row}\n")
      expect run_command("scores in {method}") == refuses("in: {message}")
    }

    write_file("in", "")
    expect run_command("scores in {method}") == refuses("in: there's no column named tag")
  })
}

test "a tree that comes back to life is refused, even if its death is further down" with scenarios {
  with_tool(() => {
    write_file("in", header + "A,2020,0,0,3,alive\nB,2020,1,0,20,alive\nA,2010,0,0,,dead\n")
    expect run_command("scores in {uncorrected}")
      == refuses("in: line 2: this tree is alive, but was dead in an earlier census, on line 4")
  })
}

// Text that's pasted into a spreadsheet often ends in a no-break space or a line break.
test "a space after its tag can't make one tree into two" with scenarios {
  tag = each("a\u{a0}", "\"a\n\"")
  with_tool(() => {
    write_file("in", header + "a,1,0,0,5,alive\n{tag},1,0,0,5,alive\n")
    expect run_command("neighbors in {method}")
      == refuses("in: line 3: this tag is already in this census, on line 2")

    write_file("in", header + "a,1,0,0,,dead\n{tag},2,0,0,5,alive\nb,2,1,0,5,alive\n")
    expect run_command("neighbors in {method}")
      == refuses("in: line 3: this tree is alive, but was dead in an earlier census, on line 2")
  })
}

// To a CSV reader, all that lies between the two ditto marks is one note, and b and c aren't there.
test "ditto marks in a column of notes don't hide the trees between them" with scenarios {
  with_tool(() => {
    write_file(
      "in",
      """
        tag,census,x,y,dbh,status,note
        a,1,0,10,20,alive,"
        b,1,4,10,30,alive,
        c,1,5,10,30,alive,"
        d,1,6,10,30,alive,
        """,
    )
    expect run_command("scores in {method}") == refuses(
      "in: line 2: a quoted cell seems to hold the rows below it (remove the stray quote, or the cell's line breaks)"
    )
  })
}

test "a misplaced quote is refused with its line, even among spaces" with scenarios {
  with_tool(() => {
    start = "tag, census, x, y, dbh, status, species\nA, 2010, 0, 0, 10, alive, \"oak, red\"\n"
    for (rest, message) in [
      (
        "\"\nC, 2010, 2, 0, 30, alive, \"\n",
        "line 3: a quoted cell seems to hold the rows below it",
      ),
      ("5\" scar\n", "an unquoted cell contains a quote, on line 3"),
      ("red \"oak\"\n", "an unquoted cell contains a quote, on line 3"),
      ("\"red\" oak\n", "there's text after a cell's closing quote, on line 3"),
      ("\"red\" \"oak\"\n", "there's text after a cell's closing quote, on line 3"),
      ("\"oak\n \n", "a quote isn't closed, on line 3"),
      (
        "\"red\n \noak\" \n\t\n \"\" \n",
        "a row has a different number of cells than the header, on line 7",
      ),
    ] {
      write_file("in", "{start}B, 2010, 1, 0, 20, alive, {rest}")
      refused = run_command("scores in {uncorrected}")
      expect (refused.exit_code, refused.stdout) == (2, "")
      expect refused.stderr.starts_with("crowding: in: {message}")
    }
  })
}
