// Lays out the charging curve, and turns gestures on it into points.
import ./axis { Axis, Tick }
import ./charging
import ./settings { point_power_scale }
import ./trip { Curve, Point }

pub data CurvePlot {
  percents: Axis,
  powers: Axis,
  percent_ticks: List<Tick>,
  power_ticks: List<Tick>,
}

// There's always room above the highest point, so that it can be dragged higher.
pub fn CurvePlot.new(curve: Curve) -> CurvePlot {
  top = (curve.map(point => point.power).max() else 0) * 6 / 5
  step = axis.step_for(top, 5, [5, 10, 25, 50, 100, 200])
  (percents, powers) = (Axis(0, 100), Axis(0, top.ceil_div(step) * step))
  CurvePlot {
    percents,
    powers,
    percent_ticks: percents.ticks_across(20, percent => "{percent}%"),
    power_ticks: powers.ticks_down(step, power => "{power}"),
  }
}

pub fn CurvePlot.line(self, curve: Curve) -> List<(F64, F64)> {
  charging.outline(curve)
    .map(corner => (F64(corner.percent), @powers.down(F64(corner.watts) / 1000.0)))
}

// The point at a place in the chart, given as fractions from its left and its top.
fn CurvePlot.point_at(self, across: F64, down: F64) -> Point {
  Point {
    percent: @percents.value_at(across),
    power: @powers.value_at(1.0 - down).clamp(point_power_scale.low, point_power_scale.high),
  }
}

// Where a point ends up if it's moved by these fractions of the chart's width and height.
pub fn CurvePlot.moved(self, point: Point, across: F64, down: F64) -> Point {
  @point_at(
    @percents.across(F64(point.percent)) / 100.0 + across,
    @powers.down(F64(point.power)) / 100.0 + down,
  )
}

// A point to add, which is on the curve already, halfway along its longest side.
pub fn new_point(curve: Curve) -> Point {
  corners = charging.outline(curve)
  sides = List.filled_by(corners.size - 1, i => (corners[i], corners[i + 1]))
  (left, right) = sides.max_by(side => side.1.percent - side.0.percent) else panic("no sides")
  Point {
    percent: (left.percent + right.percent) / 2,
    power: max((left.watts + right.watts + 1000) / 2000, point_power_scale.low),
  }
}
