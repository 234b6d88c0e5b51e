// Why a tag with one row in its census is combined into a copy of that row.
part of stems

proof fn is_alone(stems: [Stem], at: Int) {
  require are_whole_trees(stems), 0 <= at < stems.size
  claim stems_of(stems, stems[at].tag, stems[at].census) == [stems[at]]
}
