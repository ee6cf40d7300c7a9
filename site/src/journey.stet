// The journey at one speed, which is the best unless another has been picked.
import ./battery_chart { BatteryChart }
import ./itinerary { Itinerary }
import ./minutes { Minutes }
import ./results
import ./state
import ./wording

pub view Journey() {
  (trip, speed) = (state.trip, results.shown.speed)

  <section class="journey">
    <header>
      <h2>
        "The journey at {speed} {trip.units.speed} "
        if results.shown.plan is none {
          <span class="badge danger">"Impossible"</span>
        } else if not results.is_exploring {
          <span class="badge success">"Best"</span>
        } else if results.shown.plan is some(plan) and results.best is some(best) {
          <span class="badge warning">"Arrives {wording.delay(plan, best)}"</span>
        }
      </h2>
      if results.is_exploring and results.best is not none {
        <button class="small" on.click={results.show_best()}>"Back to the best"</button>
      }
    </header>
    match results.shown.plan {
      some(plan) => {
        <Sum minutes={plan.minutes}/>
        <BatteryChart plan={plan} trip={trip}/>
        <Itinerary plan={plan} road={trip.road}/>
      }
      none => <p class="shortfall">{wording.shortfall(trip, speed)}</p>
    }
  </section>
}

// Where the time goes, as a bar and as a sum.
view Sum(minutes: Minutes) {
  <div class="bar" aria-hidden="true">
    <span class="driving" style.flex-grow="{minutes.driving}"></span>
    <span class="charging" style.flex-grow="{minutes.charging}"></span>
    <span class="stopping" style.flex-grow="{minutes.stopping}"></span>
  </div>
  <dl class="sum">
    <div class="driving"><dt>"Driving"</dt><dd>"{minutes.driving} min"</dd></div>
    <div class="charging"><dt>"Charging"</dt><dd>"{minutes.charging} min"</dd></div>
    <div class="stopping"><dt>"Stopping"</dt><dd>"{minutes.stopping} min"</dd></div>
    <div class="total">
      <dt>"Total"</dt>
      <dd>
        "{minutes.total()} min"
        if minutes.total() >= 60 { " " <small>{wording.duration(minutes.total())}</small> }
      </dd>
    </div>
  </dl>
}
