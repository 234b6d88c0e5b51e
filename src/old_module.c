// The C side of old_module.stet. It only converts values, and legacy/ does all the arithmetic.
// files: legacy
// cc: -Ilegacy -ffp-contract=off legacy/crowding.c -lm
#include "crowding.h"
#include "stet.h"

static struct tree legacy_tree(Tree tree) {
  bool is_dead = tree.status.kind == Status_dead;
  return (struct tree){
    .x = tree.position.x,
    .y = tree.position.y,
    .dbh = is_dead ? 0.0 : tree.status.alive.units / 1000.0,
    .dead = is_dead,
  };
}

static F64List old_module_pair_scores(Tree focal, TreeList neighbors) {
  struct tree center = legacy_tree(focal);
  double *scores = stet_allocate(neighbors.size * sizeof *scores);
  for (size_t i = 0; i < neighbors.size; i++) {
    struct tree neighbor = legacy_tree(neighbors.data[i]);
    scores[i] = crowding_pair(&center, &neighbor);
  }

  return (F64List){scores, neighbors.size};
}

static void record_neighbor(size_t focal, size_t neighbor, void *context) {
  OldResult *results = context;
  stet_push(&results[focal].neighbors, (int64_t)neighbor);
}

static OldResultList old_module_score_all(TreeList trees, int64_t radius) {
  struct tree *legacy_trees = stet_allocate(trees.size * sizeof *legacy_trees);
  double *scores = stet_allocate(trees.size * sizeof *scores);
  OldResult *results = stet_allocate(trees.size * sizeof *results);

  for (size_t i = 0; i < trees.size; i++) legacy_trees[i] = legacy_tree(trees.data[i]);
  crowding_all(legacy_trees, trees.size, radius, scores, record_neighbor, results);
  for (size_t i = 0; i < trees.size; i++) results[i].score = scores[i];

  return (OldResultList){results, trees.size};
}
