// The car's charging curve, whose points can be dragged or typed.
import icons { Icon }
import ./axis
import ./chart { Chart, Stretched }
import ./charging { Timetable }
import ./curve_plot { CurvePlot }
import ./edits
import ./minutes
import ./number_field { NumberField }
import ./remove_button { RemoveButton }
import ./settings { point_percent_scale, point_power_scale }
import ./state
import ./trip { Point, max_points }
import ./wording

live curve = state.trip.car.curve

// Listed chargers have no one power to cap the curve with.
live cap = if state.trip.road == :even { some(state.trip.charger_power) } else { none }

pub view CurveEditor() {
  // This is the figure in a car's brochure, so it's a check on the points.
  live timetable = Timetable(state.trip.car, @cap else point_power_scale.high)
  live usual_charge = minutes.nearest_minute(@timetable.to_percent(80) - @timetable.to_percent(10))

  <div class="curve">
    <div class="name">
      "Charging curve" <small>"kW at each charge. Drag a point, or type it."</small>
    </div>
    <Drawing/>
    <p class="usual-charge">
      "10% to 80% takes " <b>{wording.duration(@usual_charge)}</b>
      if @cap is some(cap) { " on a {cap} kW charger." } else { " on a charger that can keep up." }
    </p>
    <ul tabindex="-1" aria-label="Points on the curve">
      for index, point in @curve key index { <PointRow index={index} point={point}/> }
    </ul>
    <button
      class="small"
      disabled={@curve.size == max_points}
      on.click={edits.add_point(curve_plot.new_point(@curve))}
    >
      <Icon name={icons.plus}/>
      "Add a point"
    </button>
  </div>
}

// The scale is held still during a drag, or the point would run away from the pointer. The point
// moves from `start` by as much as the pointer has since it was `grabbed`, in the window's pixels.
data Drag { index: Int, plot: CurvePlot, start: Point, grabbed: (F64, F64) }

view Drawing() {
  var drag: Drag? = none
  live plot = @drag?.plot else CurvePlot(@curve)
  live charger_y = @cap.map(cap => @plot.powers.down(F64(cap)))

  <Chart
    label="The charging curve, in kW. Its points are listed below."
    x_ticks={@plot.percent_ticks}
    y_ticks={@plot.power_ticks}
    id="curve-chart"
    on.pointermove={
      if @drag is some(drag) {
        across = (event.client_x - drag.grabbed.0) / event.width
        down = (event.client_y - drag.grabbed.1) / event.height
        edits.set_point(drag.index, drag.plot.moved(drag.start, across, down))
      }
    }
    on.pointerup={@drag = none}
    on.pointercancel={@drag = none}
  >
    <Stretched>
      <polygon points={axis.points_text(@plot.line(@curve) + [(100.0, 100.0), (0.0, 100.0)])}/>
      <polyline points={axis.points_text(@plot.line(@curve))}/>
    </Stretched>
    if @charger_y is some(y) and y >= 0.0 {
      <line class="cap" x1="0" x2="100%" y1="{y}%" y2="{y}%"/>
      <text x="100%" y="{y}%" dy="-4">"Charger's limit"</text>
    }
    for index, point in @curve key index {
      <circle
        class="handle"
        cx="{point.percent}%"
        cy="{@plot.powers.down(F64(point.power))}%"
        r="7"
        on.pointerdown={
          grabbed = (event.client_x, event.client_y)
          if event.button == 0 { @drag = Drag { index, plot: @plot, start: point, grabbed } }
        }
        // With both handlers, a handle holds on to the pointer, so a drag can leave the chart. The
        // moves bubble up to the chart's own handler.
        on.pointermove={}
      />
    }
  </Chart>
}

view PointRow(index: Int, point: Point) {
  <li>
    <NumberField
      label="Point {index + 1}'s charge"
      current={point.percent}
      scale={point_percent_scale}
      on.change={edits.set_point(index, Point { ..point, percent: value })}
    />
    <NumberField
      label="Point {index + 1}'s power"
      current={point.power}
      scale={point_power_scale}
      on.change={edits.set_point(index, Point { ..point, power: value })}
    />
    <RemoveButton
      id="remove-point-{index}"
      aria-label="Remove point {index + 1}"
      disabled={@curve.size == 1}
      rows={@curve.size}
      on.remove={edits.remove_point(index)}
    />
  </li>
}
