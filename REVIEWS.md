# Reviews

## 2027-01-07, of de0426b
One small bug, which is a wrong refusal. No wrong score or rank, and no panic, was found.

### What was tried
- 1,500 random inventories, through all four commands, against a model written for this review. They had stems, missed trees, deaths, resprouts, ties, shuffled rows, gaps, and negative and very large coordinates. All agreed.
- Odd files: empty, cut short, pasted twice, reached through a link or a pipe, or the program's own output. Others had a byte order mark, CR line ends, Latin-1, stray quotes, control characters in tags, or the extreme census numbers and lengths. Also a full or closed output, and a missing .foreign folder.
- Large files, three at a time on four cores. A million rows with `--fill-missed` took under 40 s and 400 MB, and a tree with 200,000 stems, or a file of 200,000 censuses, under 3 s. `verify` took 3 minutes for 250,000 trees. It holds every pair, so 50,000 trees on 10 hectares took 3.7 GB at a radius of 60 m.

### Bugs
1. **`--stems` doesn't find its column if a letter outside ASCII is in the other case.** Run `scores a.csv --radius 6 --no-correction --stems étiquette` on:

       tag,Étiquette,census,x,y,dbh,status
       A,1,2000,0,0,10,alive

   It should print A's row, as it does for `--stems Étiquette` and `--stems ÉTIQUETTE`. NOTES.md says that columns may be in "any case", and that COLUMN is matched like any column's name. It exits with 2, and says "there's no column named étiquette".

### For the owner to decide
Each of these follows NOTES.md or README.md, and exits with 0 and no warning. Those most likely to hurt come first.

1. **A tag that's mistyped once makes a tree compete with its own estimate.** With `--fill-missed`, take a tree at 0,0 that's `007` in 2010 and 2020, but `7` in 2015, as a spreadsheet would save it. `007` is filled in on top of `7`, and each scores 10.000000 where the true score is 0. Their neighbors would count the tree twice. Should filling in on another tree's very spot be refused?
2. **A missed stem shrinks or kills its tree,** even with `--stems` and `--fill-missed`. A has stems of 60 cm and 2 cm in 2000, and the large one is 63 cm in 2015, but has no row between.
   - If the small stem is alive in 2005, A is a 2 cm tree there, with `filled` as `no`. It scores 5.0 beside a 10 cm tree, and not about 0.16.
   - If the small stem is dead in 2005, A is dead there, and isn't filled in for a census of 2010 either. So open question 1 in NOTES.md also reaches a tree that never died, and that comes back under its old label.
3. **The two ends of an estimate needn't be the same trunk.** A tag that's 80 cm at 0,0 in 2010, and is reused for 2 cm at 300,200 in 2020, gets a 41 cm tree at 0,0 in 2015. In open question 2, 60 cm in 2000, dead in 2010 and a 3 cm shoot in 2015 also give 41 cm, in 2005.
4. **A mistyped year, or a census that took two years, is filled out to the whole plot.** With one row of 2015 typed as 2016, both years get both of the file's trees. `moves` and `verify` count them without saying that any are estimates.
5. **Open question 1 departs from the ticket.** A tree that's alive in 2000, dead in 2005, has no row in 2010 and has resprouted by 2015 isn't filled in for 2010. That keeps SPEC.md's rule about the dead.
6. **In planted rows the correction can turn the ranking over.** Take 11 by 11 equal trees, 3 m apart, with `--radius 6 --plot 0,0,30,30`. The corner trees go from last to first, at 4.94 against the center's 2.94, though in a larger plantation all would tie.
7. **A dead stem can place its tree, however far it is from the others.** A tree with an unmapped living stem, and dead ones at 0,0 and 300,200, stands at 0,0.
8. **Two ditto marks can still hide a row, if the first one's row is short of a cell.** Under `tag,census,x,y,dbh,status,n,m`, the rows `A,2010,0,0,10,alive,"` and `B,2010,1,0,20,alive,",` are read as A alone.
9. **The order of the rows can split a tie.** Two trees with mirrored neighborhoods got 0.929688 and 0.929687, and so different ranks.
10. **A tag such as `=1+1` is printed as it is,** so a spreadsheet would run it.

### What's called proved
Two slips were tried in a copy, and each left every claim proved. README.md now names both gaps.
- `read_records` dropped the last tree of any file with more than 1,000. No claim ties its answer to the rows.
- `estimates_for` tried to fill in from a dead tree, so the program panicked on the file of item 5. The claims only cover runs that don't panic.
