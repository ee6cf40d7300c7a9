import ./gesture { Gesture }

// A slider that a scroll can start on. The browser's own moves as soon as it's touched, so its
// value is held back until the touch turns out to be a tap or a slide.
pub view Slider(current: Int, on.slide: Int, ...input) {
  var gesture = Gesture.direct
  var held: Int? = none
  live shown = @held else current

  fn go_on(next: Gesture) {
    @gesture = next
    if next is :undecided(_) { return }
    if @held.take() is some(number) and next is :direct { on.slide(number) }
  }

  <input
    type="range"
    ...
    value={@shown}
    on.input={
      @held = value
      go_on(@gesture)
    }
    on.pointerdown={go_on(Gesture(event))}
    on.pointermove={go_on(@gesture.after_move(event))}
    on.pointerup={go_on(:direct)}
    // A slanting scroll goes on moving the browser's slider until the finger lifts.
    on.pointercancel={go_on(:scroll)}
    on.touchend={go_on(:direct)}
    on.touchcancel={go_on(:direct)}
    on.keydown={go_on(:direct)}
  />
}
