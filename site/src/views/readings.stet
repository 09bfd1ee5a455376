// The districts' meters, and what the estimates make up for.
import fields
import extra/data_table
import ../desk
import ../model/town { District }
import ./chart { Hours }
import ./plot { Scale }
import ./words

data Meter { name: Text, kilowatts: Int, is_estimated: Bool, gaps: Int }
Meter is fields.Fields

fn meter(district: District) -> Meter {
  readings = desk.today.managed.map(record => record.survey.readings[Int(district)])
  latest = readings[desk.now - 1]
  Meter {
    name: district.label,
    kilowatts: latest.kilowatts(),
    is_estimated: latest is :estimated(_),
    gaps: readings.count(reading => reading is :estimated(_)),
  }
}

pub view Readings() {
  live columns = [
    data_table.column("name", "District"),
    data_table.column("kilowatts", "Latest", numeric: true),
    data_table.column("is_estimated", "Source"),
    data_table.column("gaps", "Missed today", numeric: true),
  ]
  live table = data_table.table(District.all.map(meter), row => row.name, @columns)

  <div class="readings">
    <Shortcoming/>
    <data_table.Table table={@table} label="The districts' latest readings" cards={false}>
      view cell(row, field) {
        match field {
          "kilowatts" => "{(F64(row.kilowatts) / 1000.0).to_fixed(1)} MW"
          "is_estimated" => if row.is_estimated {
            <b class="is-estimate">"Estimated"</b>
          } else {
            "Measured"
          }
          "gaps" => "{row.gaps} of {desk.now}"
          else => "{row.name}"
        }
      }
    </data_table.Table>
  </div>
}

// Shows the false falls that adding up only the readings that arrived would give.
view Shortcoming() {
  live surveys = desk.today.managed.map(record => record.survey)
  live totals = @surveys.map(survey => survey.total())
  live measured = @surveys.map(survey => survey.measured_total())
  live scale = Scale.around(@totals + [0], 200_000)
  live latest = @surveys[desk.now - 1]

  <figure>
    <figcaption>
      <p>
        "The latest readings to arrive add up to {words.power(@latest.measured_total())}. With "
        <b class="is-estimate">"estimates"</b>
        " for any that didn't, demand is {words.power(@latest.total())}."
      </p>
      <p class="muted">
        "A silent district is taken to rise and fall with those that reported."
        " If none did, demand follows any rise that's expected, but never falls."
        " While a rise is expected, an estimate is lowered only if a meter that reported both times fell, or after ten minutes with no readings."
        " The forecast learns only from real readings."
      </p>
    </figcaption>
    <div class="picture">
      for tick in @scale.ticks(200_000) {
        <span style.top="{@scale.down(tick)}%">{tick / 1000}</span>
      }
      <svg
        viewBox={@scale.view_box()}
        preserveAspectRatio="none"
        role="img"
        aria-label="Measured and estimated demand"
      >
        <polygon class="measured" points={plot.excess(@measured, List.filled(desk.now, 0))}/>
        <polygon class="estimated" points={plot.excess(@totals, @measured)}/>
        <polyline class="total" points={plot.line(@totals, until: desk.now)}/>
      </svg>
    </div>
    <Hours/>
  </figure>
}
