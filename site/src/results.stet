// What follows from the trip that's showing: each speed's plan, the best, and the one in view.
import ./state
import ./sweep { Sweep, Trial }

pub live sweep = Sweep(state.trip)
pub live best = @sweep.best()

// The speed that's been picked for a closer look. Until there is one, the page follows the best.
var picked: Int? = none

pub live shown: Trial =
  @sweep.at(@picked else @best?.speed else state.trip.top_speed()) else panic("not tried")

pub live is_exploring = @picked is not none and @picked != @best?.speed

pub fn pick(speed: Int) { @picked = speed }

pub fn show_best() { @picked = none }
