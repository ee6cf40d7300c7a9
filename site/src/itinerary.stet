// The journey as a table, with a row for each stop and one for the destination.
import fields
import extra/data_table
import ./plan { Plan }
import ./wording

data Row {
  name: Text,
  place: Text,
  arrives_with: Text,
  charges_to: Text,
  driving: Text,
  charging: Text,
  stopping: Text,
  elapsed: Text,
}

pub Row is fields.Fields

fn rows_of(plan: Plan) -> List<Row> {
  var rows = List<Row>()
  for index, stage in plan.stages() {
    is_stop = stage.charges_to is not none
    rows.push(Row {
      name: if is_stop { "Stop {index + 1}" } else { "Destination" },
      place: "{plan.units.nearest(stage.leg.to)} {plan.units.distance}",
      arrives_with: "{stage.arrives_with}%",
      charges_to: stage.charges_to.map(percent => "{percent}%") else "–",
      driving: "{stage.minutes.driving} min",
      charging: if is_stop { "{stage.minutes.charging} min" } else { "–" },
      stopping: if is_stop { "{stage.minutes.stopping} min" } else { "–" },
      elapsed: wording.duration(stage.elapsed),
    })
  }

  rows
}

// The rows only make sense in the order that they're driven, so none of the columns sorts.
fn figure(field: Str, label: Str) -> data_table.Column {
  data_table.column(field, label, sortable: false, numeric: true)
}

pub view Itinerary(plan: Plan) {
  live columns = [
    data_table.column("name", "Where", sortable: false),
    figure("place", "At"),
    figure("arrives_with", "Arrive with"),
    figure("charges_to", "Charge to"),
    figure("driving", "Driving"),
    figure("charging", "Charging"),
    figure("stopping", "Stopping"),
    figure("elapsed", "Time so far"),
  ]
  live rows = rows_of(plan)
  live one_page = data_table.Query { page_size: @rows.size }
  live table = data_table.table(@rows, row => row.name, @columns, @one_page)

  <data_table.Table table={@table} label="Itinerary" cards={false} class="itinerary"/>
}
