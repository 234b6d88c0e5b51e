// Refuses a file in which two rows contradict each other.
import ./rows { BadRecord }
import ./stems { Stem }

pub spec fn has_no_repeats(stems: [Stem]) -> Bool {
  every a in 0..stems.size {
    every b in 0..a {
      stems[a].tag != stems[b].tag
        or stems[a].label != stems[b].label
        or stems[a].census != stems[b].census
    }
  }
}

// Two rows for one stem would count it twice.
pub fn refuse_repeats(stems: [Stem]) {
  claim succeeds == has_no_repeats(stems)

  var seen = Map<(Text, Text, Int), Int>()
  for at, stem in stems {
    invariant every key, index in seen {
      0 <= index < at and key == (stems[index].tag, stems[index].label, stems[index].census)
    }

    if seen.get((stem.tag, stem.label, stem.census)) is some(earlier) {
      fail BadRecord { line: stem.line, problem: :already_in_census(stems[earlier].line) }
    }

    seen[(stem.tag, stem.label, stem.census)] = at
  }
}

pub spec fn has_no_revivals(stems: [Stem]) -> Bool {
  every earlier in stems {
    every later in stems {
      if earlier.tag == later.tag
          and earlier.label == later.label
          and earlier.census < later.census
          and earlier.status == :dead {
        later.status == :dead
      }
    }
  }
}

// A stem that comes back to life would compete after its death.
pub fn refuse_revivals(stems: [Stem]) {
  claim succeeds == has_no_revivals(stems)

  var first_deaths = Map<(Text, Text), Int>()
  for at, stem in stems {
    invariant every key, index in first_deaths {
      0 <= index < at
        and key == (stems[index].tag, stems[index].label)
        and not stems[index].is_alive()
    }

    invariant every done in stems[..at] {
      if not done.is_alive() {
        first_deaths.get((done.tag, done.label)) is some(first)
          and stems[first].census <= done.census
      }
    }

    if stem.is_alive() { continue }
    if first_deaths.get((stem.tag, stem.label)) is some(death)
        and stems[death].census <= stem.census {
      continue
    }

    first_deaths[(stem.tag, stem.label)] = at
  }

  for stem in stems {
    death = first_deaths.get((stem.tag, stem.label)) else continue
    if stem.is_alive() and stems[death].census < stem.census {
      fail BadRecord { line: stem.line, problem: :already_dead(stems[death].line) }
    }
  }
}
