// The tables under the chart.
import widgets/tabs
import ./agreements { Agreements }
import ./comparison { Comparison }
import ./readings { Readings }

table Topic  | label: Str {
  comparison | "Against the day left alone"
  agreements | "Agreements"
  readings   | "Meters"
}

pub view Details() {
  var topic = Topic.comparison

  <tabs.Tabs
    id="details"
    aria-label="Details"
    items={Topic.all}
    selected={@topic}
    on.select={@topic = value}
  >
    view label(item) { {item.label} }
  </tabs.Tabs>
  <tabs.Panel id="details">
    match @topic {
      :comparison => <Comparison/>
      :agreements => <Agreements/>
      :readings => <Readings/>
    }
  </tabs.Panel>
}
