// What the page knows: the trip as it's been entered, and what follows from it.
import ./settings { Setting }
import ./sweep { Sweep, Trial }
import ./trip { Trip, example }

pub var trip = example

pub live sweep = Sweep(@trip)
pub live best = @sweep.best()

// The speed that's been picked for a closer look. Until there is one, the page follows the best.
var picked: Int? = none

pub live shown: Trial =
  @sweep.at(@picked else @best?.speed else @trip.limit) else panic("not tried")

pub live is_exploring = @picked is not none and @picked != @best?.speed

pub fn pick(speed: Int) { @picked = speed }

pub fn show_best() { @picked = none }

// A pick belongs to the trip that it was made for, and may be over the next one's limit.
fn change_to(changed: Trip) {
  @picked = none
  @trip = changed
}

pub fn set(setting: Setting, value: Int) {
  var changed = copy @trip
  setting.set(edit changed, value)
  change_to(changed)
}
