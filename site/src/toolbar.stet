// The controls that act on the whole trip.
import ./state
import ./trip { Units }

pub view Toolbar() {
  <div class="row">
    <div class="segmented" role="group" aria-label="Units">
      for units in Units.all {
        <button aria-pressed={units == state.trip.units} on.click={state.set_units(units)}>
          {units.name}
        </button>
      }
    </div>
  </div>
}
