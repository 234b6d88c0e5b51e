# Tree Crowding Index

`crowding` scores how crowded each tree in a research plot is, corrects the score for unmapped ground, and shows which of the old rankings would move.

- The **old score** is Hegyi's index. Each living neighbor within the radius adds its diameter over the tree's own, divided by their distance in meters. The forest's older C module, in legacy/, still scores each pair. A spatial grid replaces its loop over all pairs.
- The **new score** is the old one divided by the share of the tree's neighborhood that is mapped: 1/2 on an edge and 1/4 in a corner. Near ground counts for more than far ground, as near trees do. This is right on average only where trees are scattered at random.

## Where the correction stops being right
These plots were cut from larger synthetic forests, whose maps give the true scores. The figures are the average errors in edge trees' scores, at a radius of 6 m unless another is given.

| Forest | Plot | Old scores | New scores |
|-|-|-|-|
| Scattered at random | 40 m square | over 15% too low | within 1% |
| Scattered at random, at a radius of 0.5 m | 3 m square | 20% too low | 3% too low |
| Three stems to a spot, about 260 living spots a hectare, each stem scored as a tree | 60 m square | 3% too low | 22% too high |
| The same coppice, with `--stems` | 60 m square | 17% too low | within 1% |
| Planted 3 m apart, with the border halfway between rows | 60 m square | 21% too low | 7% too low |
| Planted 3 m apart, with the border along a row | 60 m square | 21% too low | 23% too high |

A clumped tree gets most of its score from the rest of its clump, which is already mapped, and the correction scales that part up too. `--stems` cures that where the clump is one tree's stems. But in clumps of separate trees, and in planted rows, the new scores can be worse than the old ones, and a change in rank may come from the correction's own bias. Trees whose whole neighborhood is mapped keep their scores in any forest.

At a very small radius the correction falls short, since it ignores the old module's rule that trees closer than 0.1 m count as 0.1 m apart.

## Running it
Build it with `stet release -o out/crowding`, which needs a C compiler. Keep out/crowding.foreign beside the program.

    $ out/crowding moves examples/plot.csv --radius 6 --plot 0,0,30,20
    Census 2010: 5 living trees, 2 near unmapped ground, 2 ranks move
    tag  old rank  new rank  change  old score  new score
    B1          2         3      -1   0.586667   0.586667
    A1          3         2      +1   0.375000   0.750000

    Census 2015: 4 living trees, 2 near unmapped ground, 2 ranks move
    tag  old rank  new rank  change  old score  new score
    B3          1         2      -1   0.396825   0.396825
    A1          2         1      +1   0.375000   0.750000

| Command | What it prints for each census |
|-|-|
| `scores` | CSV of each living tree's old and new score, mapped share, old and new rank, and change in rank |
| `neighbors` | CSV of each tree's neighbors, with their distance and what each adds to both scores |
| `moves` | The trees whose rank changes. `--top N` keeps those in the first N places, before or after |
| `verify` | Whether the old loop finds the same neighbors and scores on your data. It takes only `--radius`, `--stems` and `--fill-missed` |

    out/crowding scores examples/plot.csv --radius 6 --plot 0,0,30,20 --gap 16,12,30,20
    out/crowding neighbors examples/plot.csv --radius 6 --no-correction
    out/crowding verify examples/plot.csv --radius 6

`--plot` is the mapped rectangle, as west, south, east and north in meters. Each `--gap` is a rectangle inside it that wasn't surveyed. A pond that is known to have no trees is mapped ground, and not a gap. `--no-correction` turns the correction off.

The file is CSV, with a row for each tree in each census: `tag`, `census` (a whole number, such as the year), `x` and `y` (meters), `dbh` (centimeters) and `status` (`alive` or `dead`). Rank 1 is the most crowded tree, and a positive change is a move toward it.

It exits with 1 if `verify` finds a difference, 2 for a mistake in the options or the file, and 3 if output was lost.

Four censuses of 250,000 trees on 50 hectares, at a radius of 6 m, take about 15 seconds and 250 MB, or a minute to list their 44 million neighbors. `verify` runs the old loop, and takes 23 seconds for 100,000 trees.

## Trees with several stems
With `--stems COLUMN`, which all four commands take, each row is one stem, and COLUMN holds its label. The rows with one tag in one census are scored as one tree, so its stems don't compete with each other. The old score is then the old module's for the combined trees, and not for the rows, so it can differ from one that was published stem by stem.

    $ cat examples/coppice.csv
    tag,stem,census,x,y,dbh,status
    H1,1,2020,0.5,10,60,dead
    O1,,2020,4,10,40,alive
    H1,2,2020,0,10,12,alive
    L1,1,2020,7,14,10,alive
    H1,3,2020,NA,NA,16,alive
    L1,2,2020,,,10,alive

    $ out/crowding scores examples/coppice.csv --radius 6 --plot 0,0,30,20 --stems stem
    census,tag,neighbors,old_score,mapped_share,new_score,old_rank,new_rank,rank_change,stems,dbh,x,y
    2020,H1,1,0.500000,0.500000,1.000000,2,1,1,2,20.000,0.000,10.000
    2020,O1,2,0.195710,0.936512,0.208978,3,3,0,1,40.000,4.000,10.000
    2020,L1,1,0.565691,1.000000,0.565691,1,2,-1,2,14.142,7.000,14.000

`scores` gains four columns: the number of living stems, and the tree's diameter and position.
- **Size.** The diameter is the square root of the sum of the living stems' squared diameters, which keeps their basal area.
- **Position.** A stem's `x` and `y` may both be blank or `NA`. The tree stands at its thickest living stem that has a position, or else at a dead one. A living stem more than 5 m from there is refused, since that's usually a mistyped tag.
- **Life.** A tree is alive in each census where it has a living stem. A dead stem can't come back, but a tree can resprout under a new label.

NOTES.md has the rules in full. Four censuses of 250,000 trees with three stems each take about 20 seconds and 1 GB.

## Trees that a crew missed
A tree with no row in a census is left out of it, which lowers its neighbors' scores. With `--fill-missed`, which all four commands take, it's filled in from the nearest census on each side in which it has a row. It then competes, and is scored, corrected and ranked, like any living tree.

    $ cat examples/missed.csv
    tag,census,x,y,dbh,status
    A,2010,0,10,10,alive
    B,2010,4,10,22,alive
    B,2012,4,10,22,alive
    A,2020,0,10,15,alive
    B,2020,4,10,30,alive

    $ out/crowding scores examples/missed.csv --radius 4 --plot 0,0,30,20 --fill-missed
    census,tag,neighbors,old_score,mapped_share,new_score,old_rank,new_rank,rank_change,filled
    2010,A,1,0.550000,0.500000,1.100000,1,1,0,no
    2010,B,1,0.113636,1.000000,0.113636,2,2,0,no
    2012,B,1,0.125000,1.000000,0.125000,2,2,0,no
    2012,A,1,0.500000,0.500000,1.000000,1,1,0,yes
    2020,A,1,0.500000,0.500000,1.000000,1,1,0,no
    2020,B,1,0.125000,1.000000,0.125000,2,2,0,no

**A filled-in diameter is an estimate,** and so are the scores of that tree and its neighbors. It's on the straight line between those two censuses, so A gets 11 cm in 2012. The tree stands where it did in the earlier one.

A tree isn't filled in, and is left out of that census with no warning, if:
- it's dead in either of the two;
- its two positions are more than 5 m apart, as when a tag is reused;
- with `--stems`, every stem that's alive in the earlier one has a row as dead in the later one, as when a shoot replaces the trunk; or
- that census has a newcomer alive at exactly the position where it would go, as when `007` was saved as `7`. A newcomer is a tree with no row in the earlier of the two censuses. Trees that both have rows there are different trees, and may share a spot.

**These rules are guesses,** so they can leave out a tree that was there, or fill in one that wasn't. A mistyped tag at a slightly different position still counts twice. With `--stems`, the positions are the combined trees'.

In the reports:
- `scores` gains a last column, `filled`. It marks the filled-in tree, and not its neighbors, whose scores change too.
- The old score is the old module's for the census with those trees put in, so it can differ from one that was published.
- With `--stems`, only whole trees are filled in, and keep the earlier census's number of stems.

Filling in 15,000 trees among a million rows takes about 40 MB more, and little more time.

## What's proved
The proofs start from the rows and options once they've been read, and end at the figures that are handed to the reports. They cover runs that finish. That the program never crashes is only tested.

- **The inventory,** without `--stems`, is refused exactly if a tag is twice in one census, or a tree is alive after a census that found it dead. Otherwise each row becomes one tree.
- **With `--stems`,** it's refused exactly if a stem is twice in one census, a stem is alive after a census that found it dead, or a tree is over 10,000 cm thick, has no position or has a living stem more than 5 m away. Otherwise each tag in each census is one tree, in the order of their first rows. So a tree's stems never compete with each other. If every row has a position, and no tag is twice in a census, the trees and their order are the same as without `--stems`.
- **A combined tree** is alive just if one of its stems is. Its diameter counts each of its own living stems once, and no other stem, and is rounded to the nearest 0.001 cm. It stands at its thickest living stem that has a position, or else at a dead one. The order of the rows changes neither its diameter nor its position.
- **The censuses** are each there once, earliest first. Each has all of its own trees and, unless `--fill-missed` adds some, no others.
- **With `--fill-missed`,** a tree is filled in, once, in just those of the file's censuses where it has no row, has one on each side, and none of the four rules above leaves it out. So it's never filled in next to a death, between positions over 5 m apart, or on a newcomer's spot. Each census keeps its own trees unchanged and in order, ahead of any that are filled in. So one with nothing filled in is scored from the same trees as without the option.
- **A filled-in tree** has its diameter on the line between its nearest measurement on each side, to the nearest 0.001 cm with halves up, and never outside those two. It keeps the earlier one's position, number of stems and line in the file. No other tree is marked as filled in.
- **Gaps.** With the correction on, they're accepted exactly if they're inside the plot and don't overlap. So subtracting them one by one leaves just the mapped ground.
- **Neighbors.** A living tree's neighbors are exactly the other living trees within the radius, each once, and its count of neighbors is their number. So no tree competes with itself, or with one that is dead in that census. Trees are told apart by their tags, so one with a mistyped tag and a slightly different position can still compete with its own filled-in copy.
- **The old score** is the sum of what the C code answered for that tree and just those neighbors, added in the order of the census's trees and rounded.
- **The new score** is the old one divided by the mapped share at that tree's position, to the nearest millionth. No score is ever lowered. A tree whose whole neighborhood is mapped keeps its old score, as does every tree when the correction is off. For any other tree, the size of the share is only tested, even that it's above 0 and below 1.
- **Every census is scored,** using the `--stems`, `--fill-missed`, `--radius`, `--plot` and `--gap` that were given. A census is only refused if one of its living trees is off the map, has a mapped share that rounds to 0, or would score above 9 million million.
- **Ranks.** Every living tree of a census is ranked. Its rank is one more than the number of higher scores, so equal scores tie.
- **`neighbors`** gets each of a tree's neighbors once, from the largest contribution down. Each has the C code's score for that very pair, and that score divided by the tree's share.
- **`moves`** picks every tree whose rank changes, within `--top` if it's given, and no other. It picks each once, in the order of the old ranks.
- **`verify`** compares every tree of a census with the old loop's answer, at the radius that was given, and picks just those whose neighbors or score differ.

## What's only tested
- The C code. That its loop has the same neighbors as the grid, and the same scores to the last bit, is tested on generated forests, and `verify` checks it on yours.
- The mapped share of a tree near unmapped ground. It's compared with measuring rays across generated plots with gaps, and the table above comes from tests. A single tree's new score is still an estimate.
- What the proofs take as given: that mapped ground is the plot less its gaps, and that a tree with no neighbors has a sum that rounds to 0.
- Reading the file and the options. That includes finding every row, matching the columns' names, and telling which tags are the same tree and which labels the same stem. So it's only tested that a whole file's rows are read alike with `--stems` and without, and that spaces and tabs around its cells change nothing.
- Handing each report its census and `--top`, and printing it, which includes the distances, the changes in rank and the columns that `--stems` and `--fill-missed` add. On generated inventories, `scores`, `neighbors` and `moves` are compared with a plain model. With `--stems`, all four commands are compared with what they print for trees that a model combined, and with `--fill-missed`, for a file that a model filled in.
- The order of the filled-in trees among themselves.
- That `verify` goes through every census, and exits with 1 for a difference.

All the test data is synthetic.

## What's checked at run time
The program stops if one of these fails, so the proofs say nothing of such a run.
- The C code gives one score for each pair or tree that it's asked about, and each pair's score is positive and finite.
- A mapped share is finite, and from 0 to 1.
- A neighbor's contribution isn't too large to hold.
