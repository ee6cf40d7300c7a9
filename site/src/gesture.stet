// What a press on a slider or a chart is for.
//
// A mouse or a key acts directly. A finger or a pen may be starting to scroll, so it's undecided
// until it has clearly gone one way or lifted, or else the browser has taken it over.
pub type Gesture = direct | undecided(PointerEvent) | scroll

// A browser lets a finger stray up to 15 pixels before it decides whether to scroll.
const slack_pixels = 16.0

pub fn Gesture.new(press: PointerEvent) -> Gesture {
  if press.touch or press.pen { :undecided(press) } else { :direct }
}

pub fn Gesture.after_move(self, pointer: PointerEvent) -> Gesture {
  :undecided(press) = self else return self
  if pointer.id != press.id { return self }
  across = (pointer.client_x - press.client_x).abs()
  down = (pointer.client_y - press.client_y).abs()
  if (across - down).abs() <= slack_pixels { return self }
  if across > down { :direct } else { :scroll }
}
