// The answer: how fast to go, how full to charge, and how long it all takes.
import icons { Icon }
import ./plan { Plan }
import ./results
import ./state
import ./wording

pub view Verdict() {
  <section class="verdict dark" aria-label="The answer" aria-live="polite">
    match results.best {
      some(best) => <Recommendation best={best}/>
      none => <NoWay/>
    }
  </section>
}

view Recommendation(best: Plan) {
  unit = state.trip.units.speed

  <div class="sign" aria-hidden="true"><b>{best.speed}</b>{unit}</div>
  <div class="words">
    <h2>"Cruise at {best.speed} {unit}"</h2>
    <p class="advice">
      <b>{wording.how_full(best.charge_levels())}</b>
      ", and arrive in "
      <b class="time">{wording.duration(best.minutes.total())}</b>
      if state.trip.destination_charge is not none { " with " <b>"{best.arrives_with()}%"</b> }
      "."
    </p>
    <ul>
      <li><Icon name={icons.gauge}/>{wording.why_not_faster(results.sweep, best)}</li>
      if wording.easier_pace(results.sweep, best) is some(words) {
        <li><Icon name={icons.leaf}/>{words}</li>
      }
    </ul>
  </div>
}

view NoWay() {
  <div class="sign no-entry" aria-hidden="true"></div>
  <div class="words">
    <h2>{wording.no_way(state.trip)}</h2>
    <p class="advice">{wording.why_impossible(results.sweep)}</p>
    <p class="muted">{wording.remedies(results.sweep)}</p>
  </div>
}

// On a phone the answer scrolls away while the settings are being changed, so this stays in sight.
pub view Reminder() {
  <p class="reminder" aria-hidden="true">
    match results.best {
      some(best) => {
        <b>"{best.speed} {state.trip.units.speed}"</b>
        " · {wording.stops(best.stops())} · {wording.duration(best.minutes.total())}"
      }
      none => "{wording.no_way(state.trip)}"
    }
  </p>
}
