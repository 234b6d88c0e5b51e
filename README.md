# Tree Crowding Index

`crowding` is a command for forest researchers. It scores how crowded each tree in a mapped plot is, from the sizes and distances of its neighbors.

The forest's older C module makes trees near the plot's edge look uncrowded, because some of their neighbors were never mapped. `crowding` gives each tree that old score and a corrected one, and shows which of the old rankings would move.

## Scoring a plot
Build the program from the top of this project. You need Stet and a C compiler, and the build takes a few minutes. If you move the program, keep out/crowding.foreign beside it.

    stet release -o out/crowding

The input is a CSV file with a row for each tree in each census. Here is a plot of five trees that were measured twice.

    $ cat examples/plot.csv
    tag,census,x,y,dbh,status
    A1,2010,0,10,20,alive
    A2,2010,4,10,30,alive
    B1,2010,12,10,25,alive
    B2,2010,15,14,40,alive
    B3,2010,15,10,20,alive
    A1,2015,0,10,22,alive
    A2,2015,4,10,33,alive
    B1,2015,12,10,25,alive
    B2,2015,15,14,,dead
    B3,2015,15,10,21,alive

The `tag` names the tree, and the `census` is a whole number, such as the year. The position, `x` and `y`, is in meters, and the diameter, `dbh`, is in centimeters. The `status` is `alive` or `dead`.

To score the trees, say how far a tree's neighborhood reaches and which ground was mapped. `--radius` is in meters, and `--plot` is a rectangle's west, south, east and north sides, also in meters.

    $ out/crowding scores examples/plot.csv --radius 6 --plot 0,0,30,20
    census,tag,neighbors,old_score,mapped_share,new_score,old_rank,new_rank,rank_change
    2010,A1,1,0.375000,0.500000,0.750000,3,2,1
    2010,A2,1,0.166667,0.936512,0.177966,5,5,0
    2010,B1,2,0.586667,1.000000,0.586667,2,3,-1
    2010,B2,2,0.250000,1.000000,0.250000,4,4,0
    2010,B3,2,0.916667,1.000000,0.916667,1,1,0
    2015,A1,1,0.375000,0.500000,0.750000,2,1,1
    2015,A2,1,0.166667,0.936512,0.177966,4,4,0
    2015,B1,1,0.280000,1.000000,0.280000,3,3,0
    2015,B3,1,0.396825,1.000000,0.396825,1,2,-1

Each living tree gets a row in each census. A1 stands on the west edge, so only half of its neighborhood is mapped, and its score doubles.

- The **old score** is Hegyi's index. Each living neighbor within the radius adds its diameter over the tree's own, divided by their distance in meters. The old module, in legacy/, still scores each pair, but a spatial grid replaces its loop over all pairs.
- The **mapped share** is how much of the tree's neighborhood is mapped, such as 1/2 on an edge and 1/4 in a corner. Near ground counts for more than far ground, as near trees do.
- The **new score** is the old one divided by that share. It's an estimate, so read [Limits](#limits) before you publish it.
- **Rank 1** is the most crowded tree of its census, and a positive change is a move toward it.

To see just the trees whose rank changes, use `moves`.

    $ out/crowding moves examples/plot.csv --radius 6 --plot 0,0,30,20
    Census 2010: 5 living trees, 2 near unmapped ground, 2 ranks move
    tag  old rank  new rank  change  old score  new score
    B1          2         3      -1   0.586667   0.586667
    A1          3         2      +1   0.375000   0.750000

    Census 2015: 4 living trees, 2 near unmapped ground, 2 ranks move
    tag  old rank  new rank  change  old score  new score
    B3          1         2      -1   0.396825   0.396825
    A1          2         1      +1   0.375000   0.750000

## Commands and options
| Command | What it prints for each census |
|-|-|
| `scores` | It lists each living tree's scores and ranks, as CSV. |
| `neighbors` | It lists each tree's neighbors as CSV, with their distance and what each adds to both scores. |
| `moves` | It shows the trees whose rank changes. `--top N` keeps those in the first N places, before or after. |
| `verify` | It says whether the old loop finds the same neighbors and scores on your data. It takes only `--radius`, `--stems` and `--fill-missed`. |

Add a `--gap` for each rectangle inside the plot that wasn't surveyed. A pond that is known to have no trees is mapped ground, and not a gap. `--no-correction` turns the correction off, and then no plot is needed.

    out/crowding scores examples/plot.csv --radius 6 --plot 0,0,30,20 --gap 16,12,30,20
    out/crowding neighbors examples/plot.csv --radius 6 --no-correction
    out/crowding verify examples/plot.csv --radius 6

The program exits with 1 if `verify` finds a difference, 2 for a mistake in the options or the file, and 3 if output was lost. [NOTES.md](NOTES.md) has the finer rules, such as how numbers are rounded.

Four censuses of 250,000 trees on 50 hectares, at a radius of 6 m, take about 15 seconds and 250 MB, or a minute to list their 44 million neighbors. `verify` runs the old loop, and takes 23 seconds for 100,000 trees.

## Trees with several stems
With `--stems COLUMN`, which all four commands take, each row is one stem, and COLUMN holds its label. The rows with one tag in one census are scored as one tree, so its stems don't compete with each other. The old score is then the old module's for the combined trees, so it can differ from one that was published stem by stem.

    $ cat examples/coppice.csv
    tag,stem,census,x,y,dbh,status
    H1,1,2020,0.5,10,60,dead
    O1,,2020,4,10,40,alive
    H1,2,2020,0,10,12,alive
    L1,1,2020,7,14,10,alive
    H1,3,2020,NA,NA,16,alive
    L1,2,2020,,,10,alive

    $ out/crowding scores examples/coppice.csv --radius 6 --plot 0,0,30,20 --stems stem
    census,tag,neighbors,old_score,mapped_share,new_score,old_rank,new_rank,rank_change,stems,dbh,x,y
    2020,H1,1,0.500000,0.500000,1.000000,2,1,1,2,20.000,0.000,10.000
    2020,O1,2,0.195710,0.936512,0.208978,3,3,0,1,40.000,4.000,10.000
    2020,L1,1,0.565691,1.000000,0.565691,1,2,-1,2,14.142,7.000,14.000

`scores` gains four columns, which give the number of living stems and the tree's diameter and position.
- **Size.** The diameter is the square root of the sum of the living stems' squared diameters, to the nearest 0.001 cm. That keeps their basal area.
- **Position.** A stem's `x` and `y` may both be blank or `NA`. The tree stands at its thickest living stem that has a position, or else at a dead one. A living stem more than 5 m from there is refused, since that's usually a mistyped tag.
- **Life.** A tree is alive in each census where it has a living stem. A dead stem can't come back, but a tree can resprout under a new label.

Four censuses of 250,000 trees with three stems each take about 20 seconds and 1 GB.

## Trees that a crew missed
A tree with no row in a census is left out of it with no warning, which lowers its neighbors' scores. With `--fill-missed`, which all four commands take, it's filled in from the nearest census on each side in which it has a row. It then competes, and is scored, corrected and ranked, like any living tree.

    $ cat examples/missed.csv
    tag,census,x,y,dbh,status
    A,2010,0,10,10,alive
    B,2010,4,10,22,alive
    B,2012,4,10,22,alive
    A,2020,0,10,15,alive
    B,2020,4,10,30,alive

    $ out/crowding scores examples/missed.csv --radius 4 --plot 0,0,30,20 --fill-missed
    census,tag,neighbors,old_score,mapped_share,new_score,old_rank,new_rank,rank_change,filled
    2010,A,1,0.550000,0.500000,1.100000,1,1,0,no
    2010,B,1,0.113636,1.000000,0.113636,2,2,0,no
    2012,B,1,0.125000,1.000000,0.125000,2,2,0,no
    2012,A,1,0.500000,0.500000,1.000000,1,1,0,yes
    2020,A,1,0.500000,0.500000,1.000000,1,1,0,no
    2020,B,1,0.125000,1.000000,0.125000,2,2,0,no

**A filled-in diameter is an estimate,** and so are the scores of that tree and its neighbors. It's on the straight line between those two censuses, to the nearest 0.001 cm with halves up, so A gets 11 cm in 2012. The tree stands where it did in the earlier one.

A tree isn't filled in, and is left out of that census with no warning, in these four cases.
- It's dead in either of the two censuses.
- Its two positions are more than 5 m apart, as when a tag is reused.
- With `--stems`, every stem that's alive in the earlier census has a row as dead in the later one, as when a shoot replaces the trunk.
- The census that missed it has a newcomer alive at exactly the position where it would go, as when `007` was saved as `7`. A newcomer is a tree with no row in the earlier of the two censuses. Trees that both have rows there are different trees, and may share a spot.

**These rules are guesses,** so they can leave out a tree that was there, or fill in one that wasn't. A mistyped tag at a slightly different position still counts twice. With `--stems`, the positions are the combined trees', and a filled-in tree keeps the earlier census's number of stems.

`scores` gains a last column, `filled`. It marks the filled-in tree, and not its neighbors, whose scores change too. The old score is the old module's for the census with those trees put in, so it can differ from one that was published.

Filling in 15,000 trees among a million rows takes about 40 MB more, and little more time.

## Limits
The program gives no warning about any of these.

### The correction is right on average only where trees are scattered at random
These plots were cut from larger synthetic forests, whose maps give the true scores. The figures are the average errors in edge trees' scores, at a radius of 6 m unless another is given.

| Forest | Plot | Old scores | New scores |
|-|-|-|-|
| Scattered at random | 40 m square | over 15% too low | within 1% |
| Scattered at random, at a radius of 0.5 m | 3 m square | 20% too low | 3% too low |
| Three stems to a spot, about 260 living spots a hectare, each stem scored as a tree | 60 m square | 3% too low | 22% too high |
| The same coppice, with `--stems` | 60 m square | 17% too low | within 1% |
| Planted 3 m apart, with the border halfway between rows | 60 m square | 21% too low | 7% too low |
| Planted 3 m apart, with the border along a row | 60 m square | 21% too low | 23% too high |

A clumped tree gets most of its score from the rest of its clump, which is already mapped, and the correction scales that part up too. `--stems` cures that where the clump is one tree's stems. But in clumps of separate trees, and in planted rows, the new scores can be worse than the old ones, and a change in rank may come from the correction's own bias. Trees whose whole neighborhood is mapped keep their scores in any forest.

At a very small radius the correction falls short, since it ignores the old module's rule that trees closer than 0.1 m count as 0.1 m apart.

### The very top of the new ranking can be less right than the old one
That's so even in a random forest, though the ranking as a whole is better. One study cut 500 plots of one hectare from random forests, with 600 trees a hectare and diameters spread evenly from 10 to 40 cm, and scored them at a radius of 6 m. The tests don't repeat it.

| Against the larger map | Old ranks | New ranks |
|-|-|-|
| The most crowded tree is ranked first | 97% of plots | 86% of plots |
| Trees that are rightly in the top 10 | 9.5 | 9.2 |
| Average error in rank, over all trees | 21 places | 12 places |

Of the 538 trees that the correction moved into a top 10, only 162 belonged there. With other random forests, a radius of 10 m, four hectares or a dense stand of mixed sizes, 27% to 44% did. In a 40 m square the top 10 improved, but first place still got worse. So if `moves --top` shows that a published "most crowded tree" moves, the published rank may well have been right.

### Other limits
- **A file is scored as one plot, of one size in every census.** Trees from two sites in one file become neighbors if their coordinates are close, so give each plot its own file. If a plot was enlarged, the larger `--plot` leaves the earlier edge trees uncorrected. Splitting the file cures that, but `--fill-missed` then loses the censuses that it fills from.
- **A missed stem isn't filled in,** even with `--stems` and `--fill-missed`. So it shrinks its tree in that census, or makes it dead there if the stems that were found are all dead.
- **With `--fill-missed`, a mistyped year is filled out to the whole plot.** If one row of 2015 is typed as 2016, then 2016 becomes a census, and gets an estimate of every tree that can be filled in from the years around it. The same happens to a census that took two years.
- **Ditto marks can still hide a row that follows a short row or a lone CR.** To a CSV reader, all that lies between two `"` marks is one cell. The program usually refuses that. But it can miss it if the first mark's row is short of a cell, or ends in a carriage return (CR) with no line feed. Remove ditto marks before you score a file.
- **`verify` holds every pair of neighbors in memory.** For 50,000 trees on 10 hectares, it took 3.7 GB at a radius of 60 m.

## What's proved
Stet's compiler proves the statements below for every possible input, where a test only tries some. The proofs begin once the rows and options have been read, and end at the figures that are handed to the reports. They say nothing about a run that crashes. They show that the program follows its rules, and not that those rules suit your forest.

**Neighbors and scores**
- A living tree's neighbors are exactly the other living trees within the radius, each counted once. So no tree competes with itself, or with one that's dead in that census. But trees are told apart only by their tags, so one with a mistyped tag can be taken for two.
- The old score is the sum of what the old module gives for the tree and each of those neighbors.
- The new score is the old one divided by the mapped share and rounded, and is never lower. A tree keeps its old score if its whole neighborhood is mapped, or if the correction is off.
- Every living tree is ranked. A higher score always ranks ahead of a lower one, and equal scores tie.
- Every census is scored with the options that you gave. Scoring is only refused for a living tree that's off the map, has almost no mapped ground around it or has a score too large to hold.
- With the correction on, gaps are accepted exactly if they're inside the plot and don't overlap.

**From rows to trees**
- Each row becomes one tree, or with `--stems` a part of one, and no tree is lost or put in the wrong census.
- Rows that could be read are refused if a tree is twice in one census, or is alive after a census that found it dead. With `--stems` that goes for each stem instead, and a tree is also refused if it's too thick, has no position or has a living stem over 5 m away. Nothing else is refused at this step.
- A combined tree has the size, position and life that are described above, whatever the order of its rows.
- If every tree has one row in a census, with a position, then combining the stems changes none of them.

**Filling in**
- A tree that has no row in a census, but has one on each side of it, is filled in there once, unless one of the four cases above leaves it out. Nothing else is filled in, or marked as filled in.
- It has the diameter and position that are described above, and its diameter is never outside the two that it comes from.
- The trees that have rows in a census are left as they were.

**Reports**
- `neighbors` gets each of a tree's neighbors once, from the largest contribution down, with the old module's score for that very pair and its corrected score.
- `moves` picks just the trees whose rank changes, within `--top` if it's given, in the order of their old ranks.
- In a census, `verify` picks just the trees whose neighbors or score differ from the old loop's.

## What's only tested
All the test data is synthetic.
- **Reading the file and the options** is only tested. That includes finding every row, matching the columns' names, dropping spaces, and telling which tags or labels are the same.
- **The mapped share** of a tree near unmapped ground is only tested, by comparing it with rays measured across generated plots. The table of errors in edge trees' scores comes from tests too.
- **The old C module** is only tested. On generated forests, its loop finds the same neighbors and exactly the same scores as the grid. `verify` checks that on your own data.
- **Printing the reports** is only tested, by comparing them with plain models on generated files. That includes handing each report its census and `--top`, the distances, the changes in rank, the added columns and the order of the filled-in trees among themselves.
- It's only tested that the program doesn't crash, and that `verify` goes through every census and exits with 1 for a difference.
- The proofs take two things as given: that mapped ground is the plot less its gaps, and that a tree with no neighbors scores 0.

A few things are checked on every run instead, and the program stops if one fails. The old module has to give one answer for each pair or tree, and each pair's score has to be positive and finite. A mapped share has to be from 0 to 1, and a neighbor's contribution can't be too large to hold.

## Changing the program
src/main.stet is the command. src/inventory.stet reads a file into censuses, src/missed.stet has the rules for filling in, and src/scoring.stet scores a census. Lemmas are in src/proofs/, the tests of whole commands are in src/end_to_end/, and the scripts in test/ run the built program on large files. A change has to pass these two commands.

    stet prove --thorough
    stet test --thorough --scripts
