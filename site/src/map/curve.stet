// The geometry of a reach: a bend that leaves one point and gets to another, level at both ends.

pub data Point { x: F64, y: F64 }

pub data Curve { from: Point, to: Point }

const segments = 16

// An SVG path that runs beside the curve, `offset` below it, as a strand of a wider river does.
pub fn Curve.path(self, offset: F64 = 0.0) -> Text {
  points = List.filled_by(segments + 1, step => @beside(F64(step) / F64(segments), offset))
  "M" + points.map(point => "{point.x.to_fixed(1)} {point.y.to_fixed(1)}").join("L")
}

// The curve is a cubic Bézier whose control points are both halfway across.
fn Curve.beside(self, t: F64, offset: F64) -> Point {
  (across, down) = (@to.x - @from.x, @to.y - @from.y)
  dx = across * (1.5 - 3.0 * t + 3.0 * t * t)
  dy = down * 6.0 * t * (1.0 - t)
  length = (dx * dx + dy * dy).sqrt()
  Point {
    x: @from.x + across * t * (1.5 - 1.5 * t + t * t) - offset * dy / length,
    y: @from.y + down * t * t * (3.0 - 2.0 * t) + offset * dx / length,
  }
}

test "a strand begins and ends its offset below the curve" {
  path = Curve { from: Point { x: 0.0, y: 0.0 }, to: Point { x: 100.0, y: 50.0 } }.path(offset: 4.0)
  expect path.starts_with("M0.0 4.0L") and path.ends_with("L100.0 54.0")
}
