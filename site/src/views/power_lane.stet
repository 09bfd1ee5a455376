// Bought power, under the chart and on the same clock. The lane's height is the line's 40 MW.
import ../desk
import ../model/clock
import ../model/day
import ../model/purchases { Lot, block_kilowatts, line_blocks }
import ./plot
import ./words

pub view PowerLane(on.open) {
  live lots = purchases.all_lots().filter(lot => desk.bought.blocks(lot) > 0)

  <div class="power-lane">
    <button class="plain name" on.click={on.open()}>"Bought power"</button>
    <ul class="keys" aria-hidden="true">
      <li><i class="ordered"></i>"Ordered"</li>
      <li><i class="rushed"></i>"Rushed"</li>
      <li><i class="firm ordered"></i><i class="firm rushed"></i>"Firm"</li>
      <li>"(MW)"</li>
    </ul>
    <div class="line" role="presentation" on.click={on.open()}>
      <div class="window" style.left="{plot.across(day.shift_start)}%"></div>
      for i, lot in @lots key i { <Bar lot={lot}/> }
      <div class="past" style.width="{plot.across(desk.now)}%"></div>
    </div>
  </div>
}

view Bar(lot: Lot) {
  live kilowatts = desk.bought.blocks(lot) * block_kilowatts
  live is_firm = not lot.is_open(desk.now)
  live kind: Literal = if lot is :rush(_) { "rushed" } else { "ordered" }

  // A rush sits on top of all that was flowing when it was made.
  live base = if lot is :rush(step) { desk.bought.flow(step) - @kilowatts } else { 0 }

  <div
    class="bar {@kind}"
    class.firm={@is_firm}
    role="img"
    aria-label="{words.power(@kilowatts)} {@kind}, {clock.time_text(lot.start())} to {clock.time_text(lot.end())}{if @is_firm { ", firm" } else { "" }}"
    style.left="{plot.across(lot.start())}%"
    style.width="{plot.across(lot.end() - lot.start())}%"
    style.bottom="{share(@base)}%"
    style.height="{share(@kilowatts)}%"
  >
    if @kilowatts > block_kilowatts { <span>{words.megawatts(@kilowatts)}</span> }
  </div>
}

// How much of the line this takes, as a percentage.
fn share(kilowatts: Int) -> F64 { 100.0 * F64(kilowatts) / F64(line_blocks * block_kilowatts) }
