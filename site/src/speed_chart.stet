// The jagged line of journey time against speed, where any speed can be picked for a closer look.
import ./axis
import ./chart { Chart, Stretched }
import ./choices { Choices }
import ./gesture { Gesture }
import ./plan { Plan }
import ./results
import ./slider { Slider }
import ./speed_plot { Band, Span, SpeedPlot }
import ./state
import ./sweep { Trial }
import ./wording

var span = Span.near_best
live plot = SpeedPlot(results.sweep, @span)

fn show_span(chosen: Span) {
  @span = chosen
  if results.shown.speed < @plot.slowest { results.show_best() }
}

pub view SpeedChart() {
  <section class="speed-chart">
    <header>
      <h2>"Journey time at each speed " <small>"in {state.trip.units.speed}"</small></h2>
      <Choices
        aria-label="Speeds in the chart"
        items={Span.all}
        chosen={@span}
        is_small
        on.choose={show_span(value)}
      >
        view label(choice) { {choice.label} }
      </Choices>
    </header>
    <Drawing/>
    <Slider
      aria-label="Speed to look at"
      aria-valuetext={wording.outcome(results.shown, state.trip)}
      min={@plot.slowest}
      max={state.trip.top_speed()}
      current={results.shown.speed}
      on.slide={results.pick(value)}
    />
    <p>"Slide, or click the chart, to see the journey at another speed."</p>
  </section>
}

view Drawing() {
  // It keeps the pointer's place and not its speed, since the chart can change under a resting
  // mouse.
  var pointer_at: F64? = none
  var drag: Gesture? = none
  live hovered = @pointer_at.map(fraction => @plot.speeds.value_at(fraction))

  fn follow(pointer: PointerEvent) {
    fraction = pointer.x / max(pointer.width, 1.0)
    @pointer_at = fraction
    if @drag is some(:direct) { results.pick(@plot.speeds.value_at(fraction)) }
  }

  <Chart
    label="Total journey time at each cruising speed"
    x_ticks={@plot.speed_ticks}
    y_ticks={@plot.time_ticks}
    id="speed-chart"
    on.pointerdown={@drag = if event.button == 0 { Gesture(event) } else { none }}
    on.pointermove={
      @drag = @drag.map(gesture => gesture.after_move(event))
      follow(event)
    }
    on.pointerup={
      if @drag is some(:undecided(_)) { @drag = :direct }
      follow(event)
      @drag = none
    }
    on.pointercancel={@drag = none}
    on.pointerleave={@pointer_at = none}
  >
    <pattern
      id="hatching"
      width="8"
      height="8"
      patternUnits="userSpaceOnUse"
      patternTransform="rotate(45)"
    >
      <rect width="3" height="8"/>
    </pattern>
    for i, band in @plot.bands key i { <StopsBand band={band} is_shaded={i % 2 == 1}/> }
    <Stretched>
      for i, line in @plot.lines key i { <polyline class="time" points={axis.points_text(line)}/> }
    </Stretched>
    if results.best is some(best) { <BestMarker best={best}/> }
    if @hovered is some(speed) and results.sweep.at(speed) is some(trial) {
      <Cursor trial={trial}/>
    } else if results.is_exploring {
      <Cursor trial={results.shown}/>
    }
  </Chart>
}

view StopsBand(band: Band, is_shaded: Bool) {
  (left, width) = @plot.extent(band)
  middle = left + width / 2.0

  <g class="band" class.shaded={is_shaded} class.impossible={band.stops is none}>
    <rect x="{left}%" width="{width}%" height="100%"/>
    match band.stops {
      none => <text x="{middle}%" y="50%" class.upright={width < 25.0}>"Impossible"</text>
      some(stops) if width >= 3.0 => <text x="{middle}%" y="-6">
        if width >= 16.0 { {wording.stops(stops)} } else { {stops} }
      </text>
      else => {}
    }
  </g>
}

view BestMarker(best: Plan) {
  (x, y) = (@plot.x(best.speed), @plot.y(best))

  <g class="best">
    <circle cx="{x}%" cy="{y}%" r="7"/>
    <text x="{x}%" y="{y}%" dy="24" text-anchor={anchor_at(x, 10.0)}>"Best: {best.speed}"</text>
  </g>
}

view Cursor(trial: Trial) {
  x = @plot.x(trial.speed)

  <g class="cursor">
    <line x1="{x}%" x2="{x}%" y1="22" y2="100%"/>
    if trial.plan is some(plan) { <circle cx="{x}%" cy="{@plot.y(plan)}%" r="4.5"/> }
    <text x="{x}%" y="16" text-anchor={anchor_at(x, 33.0)}>
      {wording.outcome(trial, state.trip)}
    </text>
  </g>
}

// Turns a label inward when it's within `margin` of the chart's edge.
fn anchor_at(x: F64, margin: F64) -> Literal {
  if x < margin { "start" } else if x > 100.0 - margin { "end" } else { "middle" }
}
