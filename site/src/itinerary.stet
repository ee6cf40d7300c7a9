// The journey as a table, with a row for each stop and one for the destination.
import fields
import extra/data_table
import ./plan { Plan }
import ./trip { Road }
import ./wording

data Row {
  id: Int,
  name: Text,
  place: Text,
  power: Text,
  arrives_with: Text,
  charges_to: Text,
  driving: Text,
  charging: Text,
  stopping: Text,
  elapsed: Text,
}

pub Row is fields.Fields

fn rows_of(plan: Plan) -> List<Row> {
  var rows = List<Row>()
  for index, stage in plan.stages() {
    is_stop = stage.charges_to is not none
    rows.push(Row {
      id: index,
      name: match stage.site {
        some(site) => if site.name.is_blank() { "Stop {index + 1}" } else { site.name }
        none => "Destination"
      },
      place: "{plan.units.nearest(stage.leg.to)} {plan.units.distance}",
      power: stage.site.map(site => "{site.power} kW") else "–",
      arrives_with: "{stage.arrives_with}%",
      charges_to: stage.charges_to.map(percent => "{percent}%") else "–",
      driving: "{stage.minutes.driving} min",
      charging: if is_stop { "{stage.minutes.charging} min" } else { "–" },
      stopping: if is_stop { "{stage.minutes.stopping} min" } else { "–" },
      elapsed: wording.duration(stage.elapsed),
    })
  }

  rows
}

// The rows only make sense in the order that they're driven, so none of the columns sorts.
fn figure(field: Str, label: Str) -> data_table.Column {
  data_table.column(field, label, sortable: false, numeric: true)
}

pub view Itinerary(plan: Plan, road: Road) {
  live columns = [
    data_table.column("name", "Where", sortable: false, cell_class: "wrap"),
    figure("place", "At"),
    data_table.column("power", "Power", sortable: false, hidden: road == :even, numeric: true),
    figure("arrives_with", "Arrive with"),
    data_table.column(
      "charges_to",
      "Charge to",
      sortable: false,
      numeric: true,
      cell_class: "level",
    ),
    figure("driving", "Driving"),
    figure("charging", "Charging"),
    figure("stopping", "Stopping"),
    figure("elapsed", "Time so far"),
  ]
  live rows = rows_of(plan)
  live one_page = data_table.Query { page_size: @rows.size }
  live table = data_table.table(@rows, row => "{row.id}", @columns, @one_page)

  // Names and powers need more room, so with a list the rows become cards in any narrow window.
  <data_table.Table
    table={@table}
    label="Itinerary"
    class="itinerary"
    class.in-pane={road == :listed}
  />
}
