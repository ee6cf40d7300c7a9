import icons { Icon }

// The × that removes a row from a list of `rows`.
//
// Rows are drawn by position, so the next one would inherit this button. The key makes it a new
// control instead, on which Stet drops the rest of a double click or tap.
pub view RemoveButton(id: HtmlName, rows: Int, on.remove, ...button) {
  <button
    key={rows}
    id={id}
    class="ghost icon"
    on.click={
      // Stet drops a second tap for only half a second, and a long list can take more to plan.
      if event.click_count > 1 { return }
      Window.focus(id)
      on.remove()
    }
    on.keydown={if event.repeat and event.key == "Enter" { event.prevent_default() }}
    ...
  >
    <Icon name={icons.x}/>
  </button>
}
