// The road's real chargers, which can be added, edited and removed.
import icons { Icon }
import ./chargers { distance_scale, extra_scale, power_scale }
import ./choices { Choices }
import ./edits
import ./number_field { EntryBox, NumberField }
import ./remove_button { RemoveButton }
import ./rounded_from { RoundedFrom }
import ./state
import ./trip { Charger, Figure, Name, Road, max_chargers }

live listed = state.trip.chargers

pub view RoadChooser() {
  <div class="road">
    <div class="name">"Chargers"</div>
    <Choices
      aria-label="Chargers"
      items={Road.all}
      chosen={state.trip.road}
      is_small
      on.choose={edits.set_road(value)}
    >
      view label(road) { {road.label} }
    </Choices>
  </div>
}

fn add_charger() {
  Window.focus("charger-{@listed.size}")
  edits.add_chargers([chargers.new_charger(state.trip)])
}

pub view ChargerList() {
  <div class="chargers">
    <p>
      if @listed.is_empty() {
        "None is listed, so the road has no chargers."
      } else {
        "{@listed.size} of up to {max_chargers}, in any order. Extra minutes are for a queue or a "
        "slow exit. A charger at or past the destination is unused."
      }
    </p>
    <ul id="charger-list" tabindex="-1" aria-label="Listed chargers">
      for index, charger in @listed key index { <ChargerRow index={index} charger={charger}/> }
    </ul>
    <button class="small" disabled={@listed.size == max_chargers} on.click={add_charger()}>
      <Icon name={icons.plus}/>
      "Add a charger"
    </button>
    <Paste/>
  </div>
}

// The text outlasts a visit to another of the settings' tabs.
var pasted = ""

view Paste() {
  var problem: Text? = none

  fn add_lines() {
    added = chargers.read_pasted(@pasted, state.trip) catch bad {
      @problem = "Nothing was added. Line {bad.number}: {bad.why}."
      return
    }

    if not added.is_empty() { edits.add_chargers(added) }
    (@pasted, @problem) = ("", none)
  }

  <label>
    "Paste chargers"
    <textarea
      aria-label="Paste chargers"
      aria-invalid={@problem is not none}
      placeholder="Orchard, 70, 150"
      value={edit @pasted}
    ></textarea>
    <small>
      "A line for each: name, distance in {state.trip.units.name} and power in kW, with commas or "
      "tabs between."
    </small>
  </label>
  <button class="small" disabled={@pasted.is_blank()} on.click={add_lines()}>"Add these"</button>
  if @problem is some(words) { <p class="problem" role="alert">{words}</p> }
}

view ChargerRow(index: Int, charger: Charger) {
  live units = state.trip.units
  live title = "Charger {index + 1}"

  fn set(changed: Charger) { edits.set_charger(index, changed) }

  fn rename(text: Str) {
    match Name.of(text) {
      some(name) => set(Charger { ..charger, name })
      none => number_field.turn_down("{@title}'s name", chargers.name_rule)
    }
  }

  <li class.out={charger.is_out_of_service}>
    <div class="line">
      <EntryBox
        id="charger-{index}"
        aria-label="{@title}'s name"
        placeholder="{@title}'s name (optional)"
        current={charger.name}
        on.finish={rename(value)}
      />
      if not state.trip.passes(charger) { <span class="badge warning">"Unused"</span> }
    </div>
    <div class="figures">
      <small>"From the start"</small>
      <NumberField
        label="{@title}'s distance"
        current={@units.nearest(charger.distance.mm())}
        scale={distance_scale(@units)}
        on.change={set(Charger { ..charger, distance: Figure { amount: value, units: @units } })}
      />
      <small>"Power"</small>
      <NumberField
        label="{@title}'s power"
        current={charger.power}
        scale={power_scale}
        on.change={set(Charger { ..charger, power: value })}
      />
      <small>"Extra time"</small>
      <NumberField
        label="{@title}'s extra time"
        current={charger.extra_minutes}
        scale={extra_scale}
        on.change={set(Charger { ..charger, extra_minutes: value })}
      />
    </div>
    <div class="line">
      <label>
        <input
          type="checkbox"
          role="switch"
          aria-label="{@title} out of service"
          checked={charger.is_out_of_service}
          on.change={set(Charger { ..charger, is_out_of_service: checked })}
        />
        "Out of service"
      </label>
      <RoundedFrom
        entered={charger.distance}
        unit={charger.distance.units.distance}
        shown_in={@units}
      />
      <RemoveButton
        id="remove-charger-{index}"
        class="small"
        aria-label="Remove charger {index + 1}"
        rows={@listed.size}
        on.remove={edits.remove_charger(index)}
      />
    </div>
  </li>
}
