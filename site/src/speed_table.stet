// The chart's figures as a table, for anyone who can't see it or wants the exact numbers.
import fields
import extra/data_table
import ./energy
import ./results
import ./state
import ./sweep { Trial }

// An impossible speed has no figures.
data Row {
  speed: Int,
  stops: Int?,
  driving: Int?,
  charging: Int?,
  stopping: Int?,
  total: Int?,
  kwh: Int?,
}

pub Row is fields.Fields { writes_null = true }

fn row_of(trial: Trial) -> Row {
  plan = trial.plan
  Row {
    speed: trial.speed,
    stops: plan.map(it => it.stops()),
    driving: plan.map(it => Int(it.minutes.driving)),
    charging: plan.map(it => Int(it.minutes.charging)),
    stopping: plan.map(it => Int(it.minutes.stopping)),
    total: plan.map(it => it.minutes.total()),
    kwh: plan.map(it => (it.energy_used() + energy.per_kwh / 2) / energy.per_kwh),
  }
}

pub view SpeedTable() {
  var is_open = false

  <section class="every-speed">
    <header>
      <h2>"Every speed " <small>"with times in minutes"</small></h2>
      <button class="small" aria-expanded={@is_open} on.click={@is_open = not @is_open}>
        if @is_open { "Hide the table" } else { "Show the table" }
      </button>
    </header>
    if @is_open { <Rows/> }
  </section>
}

view Rows() {
  live columns = [
    ("speed", state.trip.units.speed),
    ("total", "Total"),
    ("driving", "Driving"),
    ("charging", "Charging"),
    ("stopping", "Stopping"),
    ("stops", "Stops"),
    ("kwh", "kWh used"),
  ].map(((field, label)) => data_table.column(field, label, width: 116, numeric: true))
  live rows = results.sweep.trials.map(row_of)
  live table =
    data_table.table(@rows, row => "{row.speed}", @columns, default_sort: "-speed", is_paged: false)

  <data_table.Table table={@table} label="Every speed" cards={false} class="speeds">
    view cell(row, field) {
      if field == "total" and row.total is none {
        <span class="danger">"Impossible"</span>
      } else if field == "speed" and row.speed == results.best?.speed {
        <span class="badge success">"Best"</span>
        " {row.speed}"
      } else {
        {@table.cell_text(row, field)}
      }
    }
  </data_table.Table>
}
