// The frame that every chart is drawn in.
//
// The drawing has no viewBox, so its text stays the same size at any width, and things are placed
// in it by percents. A line's points can't be percents, so lines go in a `Stretched` layer.
import ./axis { Tick }

pub view Chart(label: Str, x_ticks: [Tick], y_ticks: [Tick], children: view(), ...svg) {
  <div class="chart">
    <svg role="img" aria-label={label} ...>
      for i, tick in y_ticks key i {
        <line class="grid" x1="0" x2="100%" y1="{tick.position}%" y2="{tick.position}%"/>
        <text class="y-tick" x="-8" y="{tick.position}%">{tick.label}</text>
      }
      for i, tick in x_ticks key i {
        <text class="x-tick" x="{tick.position}%" y="100%" dy="18">{tick.label}</text>
      }
      <line class="base" x1="0" x2="100%" y1="100%" y2="100%"/>
      children()
    </svg>
  </div>
}

// A layer that's 100 units wide and high, whatever the chart's shape.
pub view Stretched(children: view()) {
  <svg class="stretched" viewBox="0 0 100 100" preserveAspectRatio="none">children()</svg>
}
