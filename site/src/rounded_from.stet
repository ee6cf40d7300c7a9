import ./trip { Figure, Units }

// Says what was entered, beside a box that shows it in other units. A zero is the same in any.
pub view RoundedFrom(entered: Figure, unit: Str, shown_in: Units) {
  if entered.units != shown_in and entered.amount != 0 {
    <small class="entered">"Rounded from {entered.amount} {unit}"</small>
  }
}
