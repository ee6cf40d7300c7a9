import widgets/toasts
import ./settings { Scale }

// A box for one number. One that's off the scale is turned down, and so is an empty box, unless the
// number `is_optional`.
pub view NumberField(
  label: Str,
  current: Int?,
  scale: Scale,
  is_optional: Bool = false,
  on.change: Int,
  on.unset,
) {
  fn enter(text: Str) {
    match scale.read(text) {
      some(number) => on.change(number)
      none if is_optional and text.is_blank() => on.unset()
      none => turn_down(label, scale.describe())
    }
  }

  // A phone's number pad has no minus sign.
  keyboard = if scale.low < 0 { "text" } else { "decimal" }

  <span class="input">
    <EntryBox
      aria-label={label}
      inputmode={keyboard}
      placeholder={if current is none { "Unset" } else { none }}
      current={current.map(number => scale.write(number)) else ""}
      on.finish={enter(value)}
    />
    <span class="unit">{scale.unit}</span>
  </span>
}

// A message beside the box would move the controls below it in the middle of a click.
pub fn turn_down(label: Str, wanted: Str) {
  toasts.show("{label} has to be {wanted}.", kind: :error, duration: 8s)
}

// A box that takes an entry only once that's finished, since on the way to 5000 the text passes
// through 500. It then goes back to the value in use, so the results never belong to a different
// one from what's shown.
pub view EntryBox(current: Str, on.finish: Text, ...input) {
  var draft: Text? = none

  // A browser reports no change if the box ends up as it began, so Enter and leaving the box call
  // this too. Retyping a figure is an entry, since it may have been rounded from other units.
  fn finish_entry() {
    text = @draft else return
    @draft = none
    on.finish(text)
  }

  // A finger that slides or scrolls leaves the focus in the box, but has moved on all the same.
  task finish_at_a_press_elsewhere {
    run while @draft is not none

    await Window.wait_for_press_outside(":focus")
    finish_entry()
  }

  <input
    autocomplete="off"
    value={@draft else current}
    on.input={@draft = value}
    on.change={finish_entry()}
    on.keydown.enter={finish_entry()}
    on.blur={finish_entry()}
    ...
  />
}
