# Notes

## Rules that must always hold
1. With the edge correction off, each tree has exactly the neighbors and the score that the old module gives it, among the census's trees as they were combined and filled in.
2. A tree never competes with itself, and its stems never compete with each other.
3. A tree never competes with one that is dead at that census. A dead tree stays dead, unless it resprouts with `--stems`, under a label that was never found dead. So without `--stems`, a resprout needs a tag of its own.
4. The correction never makes a tree look less crowded, and a tree whose whole neighborhood is mapped gets none.
5. Where trees are scattered at random and the radius is well above 0.1 m, the correction gives edge trees, on average, the score that a larger map would.
6. A more crowded tree always ranks ahead of a less crowded one, and equal scores share a rank, as in 1, 2, 2, 4. Both go by the printed scores.
7. Each living stem counts exactly once, in its own tree's diameter, and a dead stem never counts in any.
8. The order of rows never changes a tree's diameter or position.
9. A file that's accepted without `--stems` gets the same neighbors, scores and ranks with it, whatever its labels.
10. Filling in never changes or repeats a tree that has a row in that census. So a census in which nothing is filled in keeps its neighbors, scores and ranks.
11. A filled-in diameter is never outside the two that it comes from.
12. A tree is never filled in next to a death, between positions over 5 m apart, or on a newcomer's spot. Every other missed tree is, unless `--stems` shows that it lost every living stem.
13. Spaces and tabs around a file's cells, inside their quotes or outside, or alone on a line, never change whether it's accepted or what's reported.

## Other rules
Reading the file:
- The file has to be UTF-8, with commas between its cells.
- Columns may be in any order, and other columns are ignored. A file in which any two have the same name, such as x and X, is refused, and the message gives the name as the first of them spells it. Any number may have no name.
- A column's case is ignored letter by letter, in any alphabet, and accents count. So ß isn't ss, the Turkish İ and ı match only themselves, and é isn't e followed by a separate accent.
- Any whitespace around a tag, a label or a column's name is dropped, even a no-break space or a line break. Tags and labels are then compared exactly, so 007 and 7, or A1 and a1, are two trees.
- A quote in the middle of an unquoted cell, other text after a closing quote, and a quote that isn't closed are refused. A quoted cell may span lines, but is refused if it also has as many commas as a row.
- Lengths have at most 3 decimals, and finer ones are refused, not rounded. Coordinates are within 100,000 km of 0, the radius is at most 1,000 km, and a diameter is above 0 and at most 10,000 cm.
- A dead tree needs a position, but its dbh isn't read. A tree's position may differ between censuses.

Scoring:
- The published rankings are taken to be the old module's, of all the living trees of one census. No published table is read.
- The correction assumes Hegyi's pair score, which falls as 1 / distance. Another formula would need another correction.
- The plot and its gaps lie along the axes, so round and slanted plots can't be described. Gaps may touch each other.
- With the correction on, a living tree has to be on mapped ground or its border. With it off, the plot and the gaps aren't used.
- A tree at exactly the radius is a neighbor. A neighborhood that only touches unmapped ground is whole.
- Scores and shares are rounded to 6 decimals, and the new score comes from those printed figures. Contributions are rounded one by one, so their sum can differ from the score in the last digits.
- Two trees with the same neighborhood can get scores a millionth apart, and so different ranks, if their neighbors' rows are in different orders. The old module's sums differ in the same way.
- A tree that gets no correction can still change rank, when edge trees pass it.
- A tree whose mapped share rounds to 0, or whose score is above about 9 million million, is refused.

Options and reports:
- If `--radius`, `--plot`, `--top` or `--stems` is given twice, the last one counts.
- Any refusal stops the whole run before anything is printed.
- Censuses are listed from earliest to latest. In `scores` and `neighbors`, a census's own trees are in the order of their first rows there, living or dead. Filled-in trees follow, in the order of their tags' first rows in the whole file.
- `neighbors` prints a pair's real distance, even below 0.1 m.
- `verify` counts trees, living or dead, and not rows. It and `moves` count filled-in trees too, but only `scores` marks them.
- A message about a stem names its line, and one about a whole tree names its first row in that census. For a filled-in tree, that's the earlier census.
- The CSV reports are for R or Python. Tags aren't escaped, so a spreadsheet would run one such as =1+1 as a formula.

With `--stems COLUMN`:
- COLUMN is matched like any column's name. It's refused if it's missing or blank, or is one of the six that are already read.
- A tree's rows needn't be adjacent. A label only tells stems apart within their tree, and a blank is a label like any other, as is NA.
- A combined diameter is rounded before it's scored, and before it's held to the limit of 10,000 cm.
- A missing position's NA has to be in capitals. An x without a y, or a y without an x, is refused, even for a dead stem.
- Where equally thick stems, or several dead ones, could place a tree, it stands at the one with the smallest x, then y. A tree needs a position in each census that has it, even if it's dead.
- Only the tree's position has to be on mapped ground, and not each stem's.

With `--fill-missed`:
- Only the file's own censuses are filled in. One that only has dead trees counts too.
- The line between two diameters goes by census number, whether the tree grew or shrank.
- A newcomer only keeps a tree out of the censuses in which it's alive on that spot. Newcomers go by the file's rows, so an estimate never keeps another out. A tree that was dead in the earlier census isn't one, but a tree that was itself missed there is.
- With `--stems`, a stem that has no row in the later census isn't taken for dead, so a tree whose stems were relabeled is filled in.
