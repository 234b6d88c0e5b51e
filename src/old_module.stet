// The forest's older C module, in legacy/. old_module.c answers the port.
import ./trees { Radius, Tree }

pub type PairScore = F64 where it > 0.0 and it.is_finite()

// What the old loop gives one tree. The neighbors are indexes, in the order that it added them.
pub data OldResult { score: F64, neighbors: List<Int> }

pub port OldModule {
  // How much each of the neighbors crowds the focal tree.
  pair_scores(focal: Tree, neighbors: [Tree]) readonly -> List<PairScore>
    require focal.is_alive() and neighbors.all(neighbor => neighbor.is_alive())
    guarded claim result.size == neighbors.size

  // The old loop over all pairs, whose time grows with the square of the number of trees.
  score_all(trees: [Tree], radius: Radius) readonly -> List<OldResult>
    guarded claim result.size == trees.size
}
