// Names an unmapped square for each way in which a neighborhood can leave the mapped ground.
part of ground

proof fn reaching_out_is_unmapped(ground: Ground, center: Point, radius: Radius) {
  require ground.is_all_mapped(center, radius)
  claim ground.plot.west <= center.x - radius and center.x + radius <= ground.plot.east
  claim ground.plot.south <= center.y - radius and center.y + radius <= ground.plot.north
  claim every gap in ground.gaps { not gap.is_reached(center, radius) }

  square_is_mapped(ground, center, radius, center.x - radius, center.y)
  square_is_mapped(ground, center, radius, center.x + radius - 1, center.y)
  square_is_mapped(ground, center, radius, center.x, center.y - radius)
  square_is_mapped(ground, center, radius, center.x, center.y + radius - 1)
  prove every gap in ground.gaps { not gap.is_reached(center, radius) } by {
    gap_is_out_of_reach(ground, center, radius, gap)
  }
}

proof fn gap_is_out_of_reach(ground: Ground, center: Point, radius: Radius, gap: Rectangle) {
  require ground.is_all_mapped(center, radius), ground.gaps.has(gap)
  claim not gap.is_reached(center, radius)

  nearest_x = min(max(center.x, gap.west), gap.east - 1)
  nearest_y = min(max(center.y, gap.south), gap.north - 1)
  square_is_mapped(ground, center, radius, nearest_x, nearest_y)
}

proof fn square_is_mapped(ground: Ground, center: Point, radius: Radius, x: Int, y: Int) {
  require ground.is_all_mapped(center, radius)
  require -(1 << 62) <= x <= 1 << 62, -(1 << 62) <= y <= 1 << 62
  claim if covers(center, radius, x, y) { ground.is_mapped(x, y) }
}
