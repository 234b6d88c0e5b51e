# Notes

## Rules that must always hold
1. With the edge correction off, each tree has exactly the neighbors and the score that the old module gives it. With `--stems`, that's what it gives the combined trees, and with `--fill-missed`, what it gives the census with the missed trees put in.
2. A tree never competes with itself, and its stems never compete with each other.
3. A tree never competes with one that is dead at that census. A dead tree stays dead, unless it resprouts under a new label with `--stems`.
4. A tree whose whole neighborhood is mapped gets no correction.
5. The correction never makes a tree look less crowded. Where trees are scattered at random and the radius is well above 0.1 m, it also gives edge trees, on average, the score that a larger map would. That doesn't hold for clumps of separate trees or for planted rows, which aren't detected, and are corrected like any other forest.
6. A more crowded tree always ranks ahead of a less crowded one, and equal scores share a rank. Both go by the printed scores.
7. Each living stem counts exactly once, in its own tree's diameter, and a dead stem never counts in any.
8. The order of rows never changes a tree's diameter or position.
9. A file that's accepted without `--stems` gets the same neighbors, scores and ranks with it, whatever its labels.
10. Filling in never changes or repeats a tree that has a row in that census.
11. A filled-in diameter is never outside the two that it comes from.
12. A census in which nothing is filled in keeps its neighbors, scores and ranks.
13. A tree is never filled in next to a death, between positions over 5 m apart, or on a newcomer's spot. Every other missed tree is, unless `--stems` shows that it lost every living stem.
14. Spaces and tabs around a file's cells, quoted or not, never change whether it's accepted or what's reported.

## Other rules
- The published rankings are taken to be the old module's, of all the living trees of one census. No published table is read.
- The correction assumes Hegyi's pair score, which falls as 1 / distance. Another formula would need another correction.
- Mapped ground is one rectangle along the axes, less any rectangular gaps, and is the same in every census. Round and slanted plots can't be described.
- A tree at exactly the radius is a neighbor. A neighborhood that only touches unmapped ground is whole.
- Trees closer than 0.1 m count as 0.1 m apart in the pair score, but `neighbors` prints their real distance. The mapped share ignores that floor.
- Scores and shares are rounded to 6 decimals. The new score and both ranks come from those printed figures, and ties rank as 1, 2, 2, 4. Contributions are rounded one by one, so their sum can differ from the score in the last digits.
- Two trees with the same neighborhood can get scores a millionth apart, and so different ranks, if their neighbors' rows are in different orders. The old module's sums differ in the same way.
- A tree that gets no correction can still change rank, when edge trees pass it.
- Lengths have at most 3 decimals, and finer ones are refused, not rounded. Coordinates are within 100,000 km of 0, the radius is at most 1,000 km, and a diameter is above 0 and at most 10,000 cm.
- Columns may be in any order and any case, and other columns are ignored. A file in which any two columns have the same name, such as x and X, is refused, and the message gives the name as the first of them spells it. Any number may have no name, or one that's only whitespace.
- A column's case is ignored letter by letter, in any alphabet, and accents count. So ß isn't ss, the Turkish İ and ı match only themselves, and é isn't e followed by a separate accent.
- Spaces and tabs around a cell are dropped, inside its quotes or outside, and a line of only those is blank. Around a tag or a column's name, so is any other whitespace, such as a no-break space or a line break. Tags are then compared exactly, so 007 and 7, or A1 and a1, are two trees.
- A quote in the middle of an unquoted cell, other text after a closing quote, and a quote that isn't closed are refused.
- A quoted cell may span lines, but is refused if it also has as many commas as a row. That is how two stray quotes, such as ditto marks, look when they hide the rows between them.
- A dead tree needs a position, but its dbh isn't read. It has no score, no rank and no row in the reports.
- Without `--stems`, a tree that's alive after a census that found it dead is refused, so a resprout needs a tag of its own.
- A stem with no row in a census is left out of that census with no warning, even if it's alive before and after. So is a tree, unless `--fill-missed` fills it in.
- A tree's position may differ between censuses.
- With the correction on, a living tree has to be on mapped ground or its border. Gaps have to be inside the plot, and may touch but not overlap. With it off, the plot and the gaps aren't used.
- A tree whose mapped share rounds to 0, or whose score is above about 9 million million, is refused.
- Any refusal stops the whole run before anything is printed.
- Censuses are listed from earliest to latest, and trees in the order of their first rows, living or dead, except that `moves` goes by old rank. A tree's neighbors are listed from the largest contribution down.
- If `--radius`, `--plot`, `--top` or `--stems` is given twice, the last one counts.
- The file has to be UTF-8, with commas between its cells.
- The CSV reports are for R or Python. Tags aren't escaped, so a spreadsheet would run one such as =1+1 as a formula.

With `--stems COLUMN`:
- COLUMN is matched like any column's name. It's refused if it's missing, or is one of the six that are already read. A blank one is refused too, even if a column has no name.
- Each row is one stem, and the rows with one tag in one census are one tree, adjacent or not. Labels are trimmed and compared as tags are, within their tree. A blank is a label like any other, and so is NA. The same tag and label twice in one census is refused.
- A tree is alive in a census, and is scored and competes there, just if one of its stems there is alive. A stem that's alive after a census that found it dead is refused. Any label that was never found dead may bring a dead tree back.
- A tree's diameter is the square root of the sum of its living stems' squared diameters, to the nearest 0.001 cm. That rounded figure is what's scored, and what's refused if it's above 10,000 cm.
- A row's x and y may both be blank or NA, in capitals. One without the other is refused, even for a dead stem.
- A tree stands at the thickest of its living stems that have a position, or if none has, at one of its dead stems. Ties, and the dead, go by the smallest x, then y. A tree, living or dead, with no position in that census is refused.
- A living stem more than 5 m from where its tree stands is refused. Only the tree's position has to be on mapped ground.
- `scores` ends with `stems,dbh,x,y`: the number of living stems, then the tree's diameter and position with 3 decimals. `verify` counts trees, living or dead, and not rows.
- A refusal about a stem names its line. A message about a whole tree names its first row in that census.

With `--fill-missed`:
- A tree is filled in where it has no row in one of the file's censuses, but has one on each side, unless one of README.md's rules leaves it out. That gives no warning. A census that only has dead trees is one of the file's too.
- A newcomer only keeps a tree out of the censuses in which it's alive on that spot. Newcomers go by the file's rows, so an estimate never keeps another out. A tree that was dead in the earlier census isn't one, but a tree that was itself missed there is.
- Its diameter is on the straight line between those of the nearest census on each side in which it has a row, by census number. It's rounded to the nearest 0.001 cm, with halves up, whether the tree grew or shrank.
- Its position, its number of stems and the line that a message names are the earlier census's.
- Filled-in trees come after the census's own, in the order of their tags' first rows in the whole file, living or dead. `moves` and `verify` count them.
- With `--stems`, this goes by the combined trees, so a tree with any row in a census isn't filled in there, and nor are its missing stems. A stem that has no row in the later census isn't taken for dead, so a tree whose stems were relabeled is filled in.
- `scores` ends with `filled`, which is `yes` or `no`, after any columns of `--stems`. The other reports don't mark a filled-in tree.
