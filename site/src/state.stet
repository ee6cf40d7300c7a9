// What the page knows: the trip as it's been entered, and what follows from it.
import ./settings { Setting }
import ./sweep { Sweep }
import ./trip { example }

pub var trip = example

pub live sweep = Sweep(@trip)
pub live best = @sweep.best()

pub fn set(setting: Setting, value: Int) { setting.set(edit @trip, value) }
