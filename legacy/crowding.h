/* The forest's older crowding module: Hegyi's competition index, by a loop over all pairs.
 *
 * Published scores came from this code, so its answers must not change. It knows nothing of plot
 * edges, so a tree near one looks less crowded than it is. */
#ifndef CROWDING_H
#define CROWDING_H

#include <stddef.h>
#include <stdint.h>

struct tree {
  int64_t x, y; /* millimeters */
  double dbh;   /* diameter at breast height, in any one unit; not read if the tree is dead */
  int dead;
};

/* How much `neighbor` crowds `focal`: the ratio of their diameters over their distance in meters.
 * Stems closer than 0.1 m, such as two from one stump, count as 0.1 m apart. */
double crowding_pair(const struct tree *focal, const struct tree *neighbor);

typedef void crowding_visitor(size_t focal, size_t neighbor, void *context);

/* Sets scores[i] to the sum of crowding_pair over the other living trees within `radius`
 * millimeters of tree i, or to 0 if tree i is dead. Calls `visit`, unless it is NULL, with each
 * pair that it adds. The radius must be at most 2,000,000,000, so that its square fits. */
void crowding_all(const struct tree *trees, size_t count, int64_t radius, double *scores,
                  crowding_visitor *visit, void *context);

#endif
