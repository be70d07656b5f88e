import ../rules/fixtures { Growth, fork, grown }

expect Layout(fork()).lanes == [0, 0, -1, 0, 0, 0]

test "places are apart and on the map, and reaches run rightward without crossing" (
  growth: List<Growth>,
) {
  basin = grown(growth)
  layout = Layout(basin)
  for at, next in basin.downstream {
    (start, end) = (layout.points[at], layout.points[next])
    expect 0.0 < start.x < end.x < layout.width and 0.0 < start.y < layout.height
    for other in 0..at {
      if layout.points[other].x != start.x { continue }
      gap = layout.points[other].y - start.y
      expect gap.abs() > lane_height - 1.0
      expect gap * (layout.points[basin.downstream[other]].y - end.y) >= 0.0
    }
  }
}
