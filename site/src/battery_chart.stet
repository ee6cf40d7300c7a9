// The battery's charge from the start of the trip to its end.
import ./axis
import ./battery_plot { BatteryPlot }
import ./chart { Chart, Stretched }
import ./plan { Plan }
import ./trip { Trip }

// With more stops than this, their labels would run together.
const max_labeled_stops = 10

pub view BatteryChart(plan: Plan, trip: Trip) {
  live plot = BatteryPlot(plan, trip)

  <figure>
    <figcaption>
      <h3>"Battery along the road " <small>"in {plan.units.distance}"</small></h3>
      <div class="row">
        <span class="key reserve">"Reserve"</span>
        <span class="key charger">"Charger"</span>
        if not @plot.out_of_service_x.is_empty() { <span class="key out">"Out of service"</span> }
      </div>
    </figcaption>
    <Chart
      label="The battery's charge along the road. The table below has the same figures."
      x_ticks={@plot.place_ticks}
      y_ticks={@plot.percent_ticks}
    >
      <rect
        class="reserve"
        y="{@plot.reserve_y}%"
        width="100%"
        height="{100.0 - @plot.reserve_y}%"
      />
      <Stretched>
        <polygon
          class="area"
          points={axis.points_text(@plot.line + [(100.0, 100.0), (0.0, 100.0)])}
        />
        <polyline class="charge" points={axis.points_text(@plot.line)}/>
      </Stretched>
      for i, x in @plot.chargers_x key i { <circle class="charger" cx="{x}%" cy="100%" r="3"/> }
      for i, x in @plot.out_of_service_x key i { <circle class="out" cx="{x}%" cy="100%" r="5"/> }
      for i, stop in @plot.stops key i {
        <g class="stop">
          <line x1="{stop.x}%" x2="{stop.x}%" y1="{stop.bottom}%" y2="{stop.top}%"/>
          if @plot.stops.size <= max_labeled_stops {
            <text x="{stop.x}%" y="{stop.top}%" dy="-7">"{stop.percent}%"</text>
          }
        </g>
      }
    </Chart>
  </figure>
}
