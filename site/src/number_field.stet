import widgets/toasts
import ./settings { Scale }

// A box for one number. It takes an entry only once that's finished, since on the way to 5000 the
// text passes through 500. One that's off the scale is turned down, and the box goes back to the
// value in use, so the results never belong to a different number from the one that's shown.
pub view NumberField(label: Str, current: Int, scale: Scale, on.change: Int) {
  var draft: Text? = none

  // A browser reports no change if the box ends up as it began, so Enter and leaving the box call
  // this too. Retyping a figure is an entry, since it may have been rounded from other units.
  fn finish_entry() {
    text = @draft else return
    @draft = none
    match scale.read(text) {
      some(number) => on.change(number)
      // A message beside the box would move the controls below it in the middle of a click.
      none => toasts.show("{label} has to be {scale.describe()}.", kind: :error, duration: 8s)
    }
  }

  // A finger that slides or scrolls leaves the focus in the box, but has moved on all the same.
  task finish_at_a_press_elsewhere {
    run while @draft is not none

    await Window.wait_for_press_outside(":focus")
    finish_entry()
  }

  // A phone's number pad has no minus sign.
  keyboard = if scale.low < 0 { "text" } else { "decimal" }

  <span class="input">
    <input
      aria-label={label}
      inputmode={keyboard}
      autocomplete="off"
      value={@draft else scale.write(current)}
      on.input={@draft = value}
      on.change={finish_entry()}
      on.keydown.enter={finish_entry()}
      on.blur={finish_entry()}
    />
    <span class="unit">{scale.unit}</span>
  </span>
}
