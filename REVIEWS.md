# Reviews

## 2027-01-07, of de0426b
One small bug, which is a wrong refusal. No wrong score or rank, and no panic, was found.

### What was tried
- 1,500 random inventories, through all four commands, against a model written for this review. They had stems, missed trees, deaths, resprouts, ties, shuffled rows, gaps, and negative and very large coordinates. All agreed.
- Odd files: empty, cut short, pasted twice, reached through a link or a pipe, or the program's own output. Others had a byte order mark, CR line ends, Latin-1, stray quotes, control characters in tags, or the extreme census numbers and lengths. Also a full or closed output, and a missing .foreign folder.
- Large files, three at a time on four cores. A million rows with `--fill-missed` took under 40 s and 400 MB, and a tree with 200,000 stems, or a file of 200,000 censuses, under 3 s. `verify` took 3 minutes for 250,000 trees. It holds every pair, so 50,000 trees on 10 hectares took 3.7 GB at a radius of 60 m.

### Bugs
1. **`--stems` doesn't find its column if a letter outside ASCII is in the other case.** Run `scores a.csv --radius 6 --no-correction --stems étiquette` on:

       tag,Étiquette,census,x,y,dbh,status
       A,1,2000,0,0,10,alive

   It should print A's row, as it does for `--stems Étiquette` and `--stems ÉTIQUETTE`. NOTES.md says that columns may be in "any case", and that COLUMN is matched like any column's name. It exits with 2, and says "there's no column named étiquette".

### For the owner to decide
Each of these follows NOTES.md or README.md, and exits with 0 and no warning. Those most likely to hurt come first.

1. **A tag that's mistyped once makes a tree compete with its own estimate.** With `--fill-missed`, take a tree at 0,0 that's `007` in 2010 and 2020, but `7` in 2015, as a spreadsheet would save it. `007` is filled in on top of `7`, and each scores 10.000000 where the true score is 0. Their neighbors would count the tree twice. Should filling in on another tree's very spot be refused?
2. **A missed stem shrinks or kills its tree,** even with `--stems` and `--fill-missed`. A has stems of 60 cm and 2 cm in 2000, and the large one is 63 cm in 2015, but has no row between.
   - If the small stem is alive in 2005, A is a 2 cm tree there, with `filled` as `no`. It scores 5.0 beside a 10 cm tree, and not about 0.16.
   - If the small stem is dead in 2005, A is dead there, and isn't filled in for a census of 2010 either. So open question 1 in NOTES.md also reaches a tree that never died, and that comes back under its old label.
3. **The two ends of an estimate needn't be the same trunk.** A tag that's 80 cm at 0,0 in 2010, and is reused for 2 cm at 300,200 in 2020, gets a 41 cm tree at 0,0 in 2015. In open question 2, 60 cm in 2000, dead in 2010 and a 3 cm shoot in 2015 also give 41 cm, in 2005.
4. **A mistyped year, or a census that took two years, is filled out to the whole plot.** With one row of 2015 typed as 2016, both years get both of the file's trees. `moves` and `verify` count them without saying that any are estimates.
5. **Open question 1 departs from the ticket.** A tree that's alive in 2000, dead in 2005, has no row in 2010 and has resprouted by 2015 isn't filled in for 2010. That keeps SPEC.md's rule about the dead.
6. **In planted rows the correction can turn the ranking over.** Take 11 by 11 equal trees, 3 m apart, with `--radius 6 --plot 0,0,30,30`. The corner trees go from last to first, at 4.94 against the center's 2.94, though in a larger plantation all would tie.
7. **A dead stem can place its tree, however far it is from the others.** A tree with an unmapped living stem, and dead ones at 0,0 and 300,200, stands at 0,0.
8. **Two ditto marks can still hide a row, if the first one's row is short of a cell.** Under `tag,census,x,y,dbh,status,n,m`, the rows `A,2010,0,0,10,alive,"` and `B,2010,1,0,20,alive,",` are read as A alone.
9. **The order of the rows can split a tie.** Two trees with mirrored neighborhoods got 0.929688 and 0.929687, and so different ranks.
10. **A tag such as `=1+1` is printed as it is,** so a spreadsheet would run it.

### What's called proved
Two slips were tried in a copy, and each left every claim proved. README.md now names both gaps.
- `read_records` dropped the last tree of any file with more than 1,000. No claim ties its answer to the rows.
- `estimates_for` tried to fill in from a dead tree, so the program panicked on the file of item 5. The claims only cover runs that don't panic.

## 2027-01-07, a second review, of 98e5828
Two small bugs, both wrong refusals. No score or rank broke a written rule. The code is as it was for the first review, whose bug is still there. This one looked where that one didn't, and left out the check of what's called proved.

### What was tried
- 2,400 mapped shares, against a numerical integral written for this review. The trees were on, or a millimeter from, borders and corners, among up to eight touching gaps, at radii from 1 mm to 1,000 km. All were right to the last digit.
- Plots cut from larger random forests, whose maps give the true scores and ranks. Edge trees' new scores were within 1% on average in squares, an L and a 2 m transect. For the ranks, see item 1 below.
- About 100 ways to write a number, a status, a header or an option, and the line numbers in messages after blank lines and cells of two lines.
- A release, on README.md's commands and the 16 given cases. It was also run through a link and the PATH, from a folder with an odd name, and with no environment. It was suspended while its file was replaced, read slowly, and ended by four signals, which left no process behind. Killing the C module's process stops the run with 101, and no report.
- Large radii and many gaps. 190,000 trees among 5,000 gaps took 13 s, and 250,000 at a radius of 30 m took a minute. At 60 m, 50,000 trees took 28 s, and the old loop by itself took 20 s. `verify` still agreed at a radius of 150 m on 20,000 trees, though it needed about 9 GB.

### Bugs
Both were run with `scores a.csv --radius 6 --no-correction`, and should print `2010,A,0,0.000000,1.000000,0.000000,1,1,0`.

1. **A space beside a quoted cell gets the file refused,** even in a column that isn't read.

       tag, census, x, y, dbh, status, species
       A, 2010, 0, 0, 10, alive, "oak, red"

   NOTES.md says that spaces and tabs around a cell are dropped, and the file is read once the space before the quote is gone. It exits with 2, and says "an unquoted cell contains a quote, on line 2 (put the whole cell in quotes, and double any quote inside it)". A space after the closing quote, as in `"A" ,2010`, is refused too.
2. **Two columns with no name are refused if each is a space.** Both lines here end in a space.

       tag, census, x, y, dbh, status, , 
       A, 2010, 0, 0, 10, alive, , 

   NOTES.md says that whitespace around a column's name is dropped, and that several columns may have no name. The file is read if its header ends in `status,,` or `status, ,`. It exits with 2, and says "two columns have the same name, on line 1".

### For the owner to decide
Each of these exits with 0 and no warning. Those most likely to hurt come first.

1. **The top of the new ranking can be less right than the old one, even where trees are scattered at random.** That's the part that `moves --top` shows, and README.md warns of false moves only for clumps and planted rows. Take 500 plots of one hectare, cut from random forests with 600 trees a hectare and diameters spread evenly from 10 to 40 cm, at `--radius 6`.

   | Against the larger map | Old ranks | New ranks |
   |-|-|-|
   | The most crowded tree is ranked first | 97% of plots | 86% |
   | Trees that are rightly in the top 10 | 9.5 | 9.2 |
   | Average error in rank, over all trees | 21 places | 12 |

   Of the 538 trees that the correction moved into a top 10, only 162 belonged there. Another seed, a radius of 10 m, four hectares and a dense stand of mixed sizes gave 27% to 44%. In a 40 m square the top 10 did improve, but first place still got worse. So the ranking as a whole is better, and the scores are right on average, but a published "most crowded tree" that moves may well have been right. Should README.md or `moves` say so?
2. **A file with several plots is scored as one.** With a column `site`, a 10 cm tree at 10,10 in `north` and a 30 cm tree at 11,10 in `south` are neighbors. The first scores 3.0, where the truth is 0. Only a tag that's in both plots would get the file refused.
3. **A plot that was enlarged can't be corrected for both sizes in one run.** Say it's 0,0,20,20 in 2010 and 0,0,40,20 in 2015. The smaller `--plot` is refused for 2015's new trees. The larger gives a tree at 20,10 a share of 1 in 2010, where the truth is 0.5. Splitting the file cures that, but `--fill-missed` then loses the censuses that it fills from.
4. **A stand-in for an unknown position is taken as real.** Two 10 cm trees that are both entered at 0,0 score 10.0, or 40.0 in the plot's corner, and rank first. With `--no-correction`, so do two at -999,-999. A blank or `NA` is refused without `--stems`, which invites such a stand-in.
5. **`NA` is a tag like any other,** though it's how R writes a missing one. With `--fill-missed`, an untagged 80 cm tree in 2010 and an untagged 2 cm tree 127 m away in 2020 give a 41 cm tree in 2015.
6. **A tree can move any distance between censuses.** With x typed as 12 and not 21 in 2015, a 40 cm tree takes the score of a 10 cm tree at x = 10 from 0 to 2.0. A stem that's over 5 m from its tree is refused as a likely typo, but this isn't.
7. **A round plot is only partly corrected,** if it's given as the square around it. In one of 36 m across, at `--radius 6`, the trees that got a correction went from 23% too low to 13% too low.
8. **A file that's cut short inside its last number is accepted.** If `dbh` is the last column, a final `25` that's cut to `2` is scored as 2 cm. With `status` last, a cut inside a row is refused.
9. **Two ditto marks still hide a row if a lone CR ends the line between them,** in a file whose other lines end in LF. Under `tag,census,x,y,dbh,status,n`, the rows `A,2010,0,0,10,alive,"` and `B,2010,1,0,20,alive,"` are then read as A alone.
