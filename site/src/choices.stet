// A row of buttons, of which one is chosen. Pressing that one calls `on.choose` too.
pub view Choices<T: Equal + Owned + Copy>(
  items: [T],
  chosen: T,
  is_small: Bool = false,
  label: view(T),
  on.choose: T,
  ...div,
) {
  <div class="segmented" role="group" ...>
    for i, item in items key i {
      <button class.small={is_small} aria-pressed={item == chosen} on.click={on.choose(item)}>
        label(item)
      </button>
    }
  </div>
}
