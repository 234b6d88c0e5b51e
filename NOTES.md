# Notes

## Open questions
1. **Which pair score did the forest publish?** SPEC.md gives no formula. The old module uses Hegyi's: the neighbor's diameter over the tree's own, divided by their distance in meters. The edge correction assumes that a pair's score falls as 1 / distance, so another formula needs another correction.
2. **Is a tree that is recorded dead, and alive in a later census, a mistake or a resprout?** Either guess could let a dead tree compete, so the file is refused. A resprout needs a tag of its own.
3. **What shapes does mapped ground have?** It is taken to be one rectangle along the axes, less any rectangular gaps, and the same in every census. Round and slanted plots can't be described.
4. **Are the published rankings the old module's?** They are taken to be its ranking of all the living trees of one census. No published table is read.
5. **Are the forest's stems clumped, or planted in rows?** The correction takes a tree's unmapped ground to crowd it as much as its mapped ground does. Clumps and rows break that, and the new scores can then be further from the truth than the old ones. README.md has the figures. The program doesn't detect such a forest, and corrects it like any other.
6. **Will a radius of a meter or less be used, as for seedlings?** The mapped share ignores the pair score's floor of 0.1 m, which leaves edge trees' new scores about 3% too low at 0.5 m. Allowing for the floor would cure that, and slightly change every corrected score.
7. **Should scores a millionth apart tie?** Two trees with the same neighborhood can get such scores, and so different ranks, when their sum is halfway between two millionths and their rows are in different orders. The old module's sums differ in the same way, and rule 1 keeps them.
8. **Was a tree still standing in a census that has no row for it?** It's left out of that census, even if it's alive before and after, so its neighbors look less crowded, with no warning. It could be refused or reported instead.
9. **Are tags such as 007 and 7, or A1 and a1, the same tree?** They're taken to be two. If a spreadsheet dropped the zeros from some rows, a repeated or revived tree isn't noticed, and competes.
10. **Will the CSV reports be opened in a spreadsheet?** They're written for R or Python, so a spreadsheet would run a tag such as =1+1 as a formula. Escaping it would change the tag for other programs.

## Rules that must always hold
1. With the edge correction off, each tree has exactly the neighbors and the score that the old module gives it.
2. A tree never competes with itself.
3. A tree never competes with one that is already dead at that census.
4. A tree whose whole neighborhood is mapped gets no correction.
5. The correction never makes a tree look less crowded. Where trees are scattered at random and the radius is well above 0.1 m, it also gives edge trees, on average, the score that a larger map would. That doesn't hold where stems are clumped or planted in rows (open question 5).
6. A more crowded tree always ranks ahead of a less crowded one, and equal scores share a rank. Both go by the printed scores (open question 7).

## Other rules
- A tree at exactly the radius is a neighbor. A neighborhood that only touches unmapped ground is whole.
- Stems closer than 0.1 m count as 0.1 m apart in the pair score, but `neighbors` prints their real distance. The mapped share ignores that floor.
- Scores and shares are rounded to 6 decimals. The new score and both ranks come from those printed figures, and ties rank as 1, 2, 2, 4. Contributions are rounded one by one, so their sum can differ from the score in the last digits.
- A tree that gets no correction can still change rank, when edge trees pass it.
- Lengths have at most 3 decimals, and finer ones are refused, not rounded. Coordinates are within 100,000 km of 0, the radius is at most 1,000 km, and a diameter is above 0 and at most 10,000 cm.
- Columns may be in any order and any case, and other columns are ignored. A file in which any two columns have the same name, such as x and X, is refused, but several may have no name.
- Spaces and tabs around a cell are dropped. Around a tag or a column's name, so is any other whitespace, such as a no-break space or a line break. Tags are then compared exactly.
- A quoted cell may span lines, but is refused if it also has as many commas as a row. That is how two stray quotes, such as ditto marks, look when they hide the rows between them.
- A dead tree needs a position, but its dbh isn't read. It has no score, no rank and no row in the reports.
- A tree's position may differ between censuses.
- With the correction on, a living tree has to be on mapped ground or its border. Gaps have to be inside the plot, and may touch but not overlap. With it off, the plot and the gaps aren't used.
- A tree whose mapped share rounds to 0, or whose score is above about 9 million million, is refused.
- Any refusal stops the whole run before anything is printed.
- Censuses are listed from earliest to latest, and trees in the order of the file, except that `moves` goes by old rank. A tree's neighbors are listed from the largest contribution down.
- If `--radius`, `--plot` or `--top` is given twice, the last one counts.
- The file has to be UTF-8, with commas between its cells.
