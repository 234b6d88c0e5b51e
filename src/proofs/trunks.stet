// Why the stems that are kept include those of every absent tree that outlives one.
part of trunks

proof fn no_survivor_is_left_out(
  by_tree: StemsByTree,
  absences: [Absence],
  stems: [Stem],
  found_again: Set<(Text, Int)>,
  tags: Set<Text>,
  kept: [Stem],
) {
  // `kept` has the stems of each tree that's found again alive, but with a dead stem.
  require every absence in absences {
    if absence.later.tree.status != :dead {
      found_again.has((absence.later.tag, absence.later.census))
    }
  }

  require every stem in stems {
    if stem.status == :dead and found_again.has((stem.tag, stem.census)) { tags.has(stem.tag) }
  }

  require every stem in stems {
    if tags.has(stem.tag) { kept.has(stem) }
  }

  // `by_tree` has those, and only real stems, each under its own tag and census.
  require every stem in kept {
    by_tree.get((stem.tag, stem.census)) is some(own) and own.has(stem)
  }

  require every key, own in by_tree {
    every stem in own { stems.has(stem) and key == (stem.tag, stem.census) }
  }

  claim every absence in absences { has_stems_of(by_tree, stems, absence.later) }
}
