import widgets/toasts
import ./settings { Scale }

// A box for one number. It takes an entry only once that's finished, since on the way to 5000 the
// text passes through 500. One that's off the scale is turned down, and the box goes back to the
// value in use, so the results never belong to a different number from the one that's shown.
pub view NumberField(label: Str, current: Int, scale: Scale, on.change: Int) {
  var draft: Text? = none

  fn enter(text: Str) {
    @draft = none
    match scale.read(text) {
      some(number) => on.change(number)
      // A message beside the box would move the controls below it in the middle of a click.
      none => toasts.show("{label} has to be {scale.describe()}.", kind: :error, duration: 8s)
    }
  }

  // A browser reports no change if the box ends up as it began. That's an entry all the same, since
  // the box may have been showing a figure that was rounded from other units.
  fn enter_if_retyped() {
    if @draft == scale.write(current) { enter(scale.write(current)) }
  }

  // A phone's number pad has no minus sign.
  keyboard = if scale.low < 0 { "text" } else { "decimal" }

  <span class="input">
    <input
      aria-label={label}
      inputmode={keyboard}
      autocomplete="off"
      value={@draft else scale.write(current)}
      on.input={@draft = value}
      on.change={enter(value)}
      on.keydown.enter={enter_if_retyped()}
      on.blur={enter_if_retyped()}
    />
    <span class="unit">{scale.unit}</span>
  </span>
}
