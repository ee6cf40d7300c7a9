// The controls that act on the whole trip.
import browser
import icons { Icon }
import router
import widgets/toasts
import ./choices { Choices }
import ./edits
import ./link
import ./state
import ./trip { Units, example }

action copy_link() {
  skip if running

  query = link.write(state.trip)
  path = router.url.cut('#').0.cut('?').0
  if await Clipboard.write("{window.origin}{path}?{query}") {
    toasts.show("Copied a link to this trip.", kind: :success)
  } else {
    toasts.show("This browser wouldn't copy the link.", kind: :error)
  }
}

pub view Toolbar() {
  <div class="row">
    <Choices
      aria-label="Units"
      items={Units.all}
      chosen={state.trip.units}
      on.choose={edits.set_units(value)}
    >
      view label(units) { {units.name} }
    </Choices>
    <button
      disabled={state.trip == example}
      on.click={state.replace_trip(example, "Back to the example trip.")}
    >
      <Icon name={icons.rotate_ccw}/>
      "Reset"
    </button>
    <button on.click={copy_link()}><Icon name={icons.link}/>"Copy link"</button>
  </div>
}
