// The panel where the trip is entered.
import widgets/tabs
import widgets/toasts
import ./cars { Kind }
import ./charger_list { ChargerList, RoadChooser }
import ./curve_editor { CurveEditor }
import ./edits
import ./number_field { NumberField }
import ./rounded_from { RoundedFrom }
import ./settings { Setting, destination_scale }
import ./slider { Slider }
import ./state
import ./trip { Trip }
import ./verdict { Reminder }

table Section | label: Str {
  trip        | "Trip"
  car         | "Car and curve"
  stops       | "Stops"
}

pub view Controls() {
  var section = Section.trip

  <aside class="controls" aria-label="Your trip">
    <Reminder/>
    <tabs.Tabs
      id="settings"
      aria-label="Settings"
      items={Section.all}
      selected={@section}
      on.select={@section = value}
    >
      view label(tab) { {tab.label} }
    </tabs.Tabs>
    <tabs.Panel id="settings">
      <div class="dials">
        match @section {
          :trip => {
            <Dial setting={:distance}/>
            <RoadChooser/>
            match state.trip.road {
              :even => <Dial setting={:spacing}/>
              :listed => <button
                on.click={
                  @section = :stops
                  Window.focus("charger-list")
                }
              >
                "Edit the list ({state.trip.chargers.size})"
              </button>
            }
            <Dials settings={[:limit, :headwind, :heating, :start_charge, :reserve]}/>
            <ChargeAtDestination/>
          }
          :car => {
            <CarChooser/>
            <Dials settings={[:battery, :consumption]}/>
            <CurveEditor/>
          }
          :stops => {
            <Dial setting={:stop_minutes}/>
            <RoadChooser/>
            match state.trip.road {
              :even => <Dial setting={:charger_power}/>
              :listed => <ChargerList/>
            }
          }
        }
      </div>
    </tabs.Panel>
  </aside>
}

view CarChooser() {
  live chosen = cars.matching(state.trip.car)

  <label>
    "Start from a typical car"
    <select value={@chosen} on.change={if value is some(kind) { choose_car(kind) }}>
      if @chosen is none { <option value="">"Your own car"</option> }
      for kind in Kind.all { <option value={kind.name}>{kind.label}</option> }
    </select>
  </label>
}

// A car that was entered by hand would be tiresome to enter again, so replacing it can be undone.
action choose_car(kind: Kind) {
  overlap if running

  before = state.trip.car
  edits.set_car(kind.car())
  if cars.matching(before) is not none { return }
  if await toasts.show_with_button("Your own car was replaced.", "Undo") { edits.set_car(before) }
}

view Dials(settings: [Setting]) {
  for setting in settings key setting.name { <Dial setting={setting}/> }
}

// A setting's box and slider.
view Dial(setting: Setting) {
  live scale = setting.scale(state.trip.units)
  live current = setting.of(state.trip)
  live entered = setting.entered(state.trip)

  <DialFrame label={setting.label} hint={hint(setting, state.trip)}>
    <NumberField
      label={setting.label}
      current={@current}
      scale={@scale}
      on.change={edits.set(setting, value)}
    />
    <RoundedFrom
      entered={@entered}
      unit={setting.scale(@entered.units).unit}
      shown_in={state.trip.units}
    />
    <Slider
      aria-label="{setting.label} slider"
      aria-valuetext="{@scale.write(@current)} {@scale.unit}"
      min={@scale.low.ceil_div(setting.step) * setting.step}
      max={@scale.high}
      step={setting.step}
      current={@current}
      on.slide={edits.set(setting, value)}
    />
  </DialFrame>
}

// It has no slider, since no place on one would mean "unset".
view ChargeAtDestination() {
  label = "Charge at destination"

  <DialFrame label={label} hint={destination_hint(state.trip)}>
    <NumberField
      label={label}
      current={state.trip.destination_charge}
      scale={destination_scale}
      is_optional
      on.change={edits.set_destination_charge(value)}
      on.unset={edits.set_destination_charge(none)}
    />
  </DialFrame>
}

// A setting's name and hint, and then its controls.
view DialFrame(label: Str, hint: Text?, children: view()) {
  <div class="dial">
    <div class="name">
      {label}
      if hint is some(words) { <small>{words}</small> }
    </div>
    children()
  </div>
}

fn hint(setting: Setting, trip: Trip) -> Text? {
  match setting {
    :headwind if trip.headwind.amount < 0 => "That's a tailwind"
    :headwind => "Below 0 for a tailwind"
    :reserve => "Never go below this"
    :consumption => "At {trip.units.rated_speed} {trip.units.speed}, heating off"
    :stop_minutes => "To pull off, plug in and pay"
    else => none
  }
}

fn destination_hint(trip: Trip) -> Text {
  match trip.destination_charge {
    none => "The least to arrive with"
    some(percent) if percent < trip.reserve => "Your reserve still holds"
    else => "Empty the box to unset"
  }
}
