#include "crowding.h"

#include <math.h>
#include <stdlib.h>

#define MIN_DISTANCE_M 0.1

double crowding_pair(const struct tree *focal, const struct tree *neighbor) {
  double dx = (double)(neighbor->x - focal->x);
  double dy = (double)(neighbor->y - focal->y);
  double distance = sqrt(dx * dx + dy * dy) / 1000.0;

  if (distance < MIN_DISTANCE_M) distance = MIN_DISTANCE_M;
  return neighbor->dbh / focal->dbh / distance;
}

void crowding_all(const struct tree *trees, size_t count, int64_t radius, double *scores,
                  crowding_visitor *visit, void *context) {
  for (size_t i = 0; i < count; i++) {
    scores[i] = 0.0;
    if (trees[i].dead) continue;

    for (size_t j = 0; j < count; j++) {
      int64_t dx = trees[j].x - trees[i].x;
      int64_t dy = trees[j].y - trees[i].y;

      if (llabs(dx) > radius || llabs(dy) > radius) continue;
      if (j == i || trees[j].dead) continue;
      if (dx * dx + dy * dy > radius * radius) continue;

      scores[i] += crowding_pair(&trees[i], &trees[j]);
      if (visit) visit(i, j, context);
    }
  }
}
