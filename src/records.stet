// The trees that each census found. Reading a file ends with these, and scoring starts from them.
import ./trees { Tree }

// A tree in one census. `line` is that of its first row there. A tree that's filled in has no row,
// and takes its line from the earlier census that it's filled in from.
pub data Record {
  line: Int,
  tag: Text,
  census: Int,
  tree: Tree,
  living_stems: Int,
  is_filled: Bool = false,
}

pub spec fn has_row(records: [Record], tag: Text, census: Int) -> Bool {
  any record in records { record.tag == tag and record.census == census }
}

// Whether no tree is twice in one census.
pub spec fn are_distinct(records: [Record]) -> Bool {
  every a in 0..records.size {
    every b in 0..a {
      records[b].tag != records[a].tag or records[b].census != records[a].census
    }
  }
}

pub spec fn trees_stay_dead(records: [Record]) -> Bool {
  every was in records {
    every now in records {
      if was.tag == now.tag and was.census < now.census and was.tree.status == :dead {
        now.tree.status == :dead
      }
    }
  }
}

// Its own trees come first, in the order of their first rows there. Any that are filled in follow,
// in the order of their tags' first rows in the whole file.
pub data Census { number: Int, records: List<Record> }

pub spec fn stay_dead(earlier: Census, later: Census) -> Bool {
  every was in earlier.records {
    every now in later.records {
      if was.tag == now.tag and was.tree.status == :dead { now.tree.status == :dead }
    }
  }
}

// Each census that has a tree is listed once, earliest first, with just its own trees.
pub spec fn are_censuses_of(censuses: [Census], records: [Record]) -> Bool {
  (every census in censuses {
    census.records == records.filter(record => record.census == census.number)
      and census.records.size > 0
  })
    and (every record in records {
      any census in censuses { census.number == record.census }
    })
    and (every a in 0..censuses.size {
      every b in 0..a { censuses[b].number < censuses[a].number }
    })
}

pub fn into_censuses(records: [Record]) -> List<Census> {
  claim are_censuses_of(result, records)

  var censuses = List<Census>()
  for number, members in take records.group_by(record => record.census) {
    censuses.push(Census { number, records: members })
  }

  censuses.sort_by(census => census.number)
  censuses
}
