// Places values along one side of a chart. Positions are percents of the chart's width or height.

pub data Tick { position: F64, label: Text }

pub data Axis { low: F64, high: F64 }

pub fn Axis.new(low: Int, high: Int) -> Axis { Axis { low: F64(low), high: F64(high) } }

// A hundredth of a percent is finer than a pixel, and keeps the markup short.
pub fn Axis.across(self, value: F64) -> F64 {
  (100.0 * (value - @low) / (@high - @low)).round_to(2)
}

// A drawing is measured from its top, but values grow upward.
pub fn Axis.down(self, value: F64) -> F64 { (100.0 - @across(value)).round_to(2) }

// The whole value that's nearest to `fraction` of the way along, and is still on the axis.
pub fn Axis.value_at(self, fraction: F64) -> Int {
  (@low + fraction * (@high - @low)).round().clamp(@low.ceil(), @high.floor()).to_int_clamped()
}

// The first of `steps` that cuts `span` into no more than `parts`, or else the last.
pub fn step_for(span: Int, parts: Int, steps: [Int]) -> Int {
  steps.first_where(step => step * parts >= span) else steps[steps.size - 1]
}

// The multiples of `step` that are on the axis.
pub fn Axis.multiples(self, step: Int) -> List<Int> {
  first = @low.ceil().to_int_clamped().ceil_div(step)
  last = @high.floor().to_int_clamped().floor_div(step)
  List.filled_by(max(last - first + 1, 0), i => (first + i) * step)
}

pub fn Axis.ticks_across(self, step: Int, label: fn(Int) -> Text) -> List<Tick> {
  @multiples(step).map(value => Tick { position: @across(F64(value)), label: label(value) })
}

pub fn Axis.ticks_down(self, step: Int, label: fn(Int) -> Text) -> List<Tick> {
  @multiples(step).map(value => Tick { position: @down(F64(value)), label: label(value) })
}

// Writes points as SVG's `points` attribute wants them.
pub fn points_text(points: [(F64, F64)]) -> Text { points.map(((x, y)) => "{x},{y}").join(" ") }
