// The panel where the trip is entered.
import widgets/tabs
import ./curve_editor { CurveEditor }
import ./number_field { NumberField }
import ./settings { Setting }
import ./state
import ./trip { Trip }

table Section | label: Str {
  road        | "Trip"
  car         | "Car and curve"
  stops       | "Stops"
}

pub view Controls() {
  var section = Section.road

  <aside class="controls" aria-label="Your trip">
    <tabs.Tabs
      id="settings"
      aria-label="Settings"
      items={Section.all}
      selected={@section}
      on.select={@section = value}
    >
      view label(tab) { {tab.label} }
    </tabs.Tabs>
    <tabs.Panel id="settings">
      <div class="dials">
        match @section {
          :road => <Dials
            settings={[:distance, :spacing, :limit, :headwind, :heating, :start_charge, :reserve]}
          />
          :car => {
            <Dials settings={[:battery, :consumption]}/>
            <CurveEditor/>
          }
          :stops => <Dials settings={[:charger_power, :stop_minutes]}/>
        }
      </div>
    </tabs.Panel>
  </aside>
}

view Dials(settings: [Setting]) {
  for setting in settings key setting.name { <Dial setting={setting}/> }
}

// A setting's box and slider.
view Dial(setting: Setting) {
  var problem = ""
  live scale = setting.scale(state.trip.units)
  live current = setting.of(state.trip)

  // A complaint is out of date once the value has changed, whatever changed it.
  task forget_problem {
    restart on @current, @scale

    @problem = ""
  }

  <div class="dial">
    <div class="name">
      {setting.label}
      if hint(setting, state.trip) is some(words) { <small>{words}</small> }
    </div>
    <NumberField
      label={setting.label}
      current={@current}
      scale={@scale}
      on.change={state.set(setting, value)}
      on.refuse={@problem = value}
    />
    <input
      type="range"
      aria-label="{setting.label} slider"
      aria-valuetext="{@scale.write(@current)} {@scale.unit}"
      min={@scale.low.ceil_div(setting.step) * setting.step}
      max={@scale.high}
      step={setting.step}
      value={@current}
      on.input={state.set(setting, value)}
    />
    if not @problem.is_empty() { <small role="alert" class="danger">{@problem}</small> }
  </div>
}

fn hint(setting: Setting, trip: Trip) -> Text? {
  match setting {
    :headwind if trip.headwind < 0 => "That's a tailwind"
    :headwind => "Below 0 for a tailwind"
    :reserve => "Never go below this"
    :consumption => "At {trip.units.rated_speed} {trip.units.speed}, heating off"
    :stop_minutes => "To pull off, plug in and pay"
    else => none
  }
}
