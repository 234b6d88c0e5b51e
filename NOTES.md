# Notes

## Open questions
1. **Which pair score did the forest publish?** SPEC.md gives no formula. The old module uses Hegyi's: the neighbor's diameter over the tree's own, divided by their distance in meters. The edge correction assumes that a pair's score falls as 1 / distance, so another formula needs another correction.
2. **Is a tree that is recorded dead, and alive in a later census, a mistake or a resprout?** Either guess could let a dead tree compete, so the file is refused. A resprout needs a tag of its own.
3. **What shapes does mapped ground have?** It is taken to be one rectangle along the axes, less any rectangular gaps, and the same in every census. Round and slanted plots can't be described.
4. **Are the published rankings the old module's?** They are taken to be its ranking of all the living trees of one census. No published table is read.

## Rules that must always hold
1. With the edge correction off, each tree has exactly the neighbors and the score that the old module gives it.
2. A tree never competes with itself.
3. A tree never competes with one that is already dead at that census.
4. A tree whose whole neighborhood is mapped gets no correction.
5. The correction never makes a tree look less crowded, and on average it gives edge trees the score that a larger map would.
6. A more crowded tree always ranks ahead of a less crowded one, and equal scores share a rank.
