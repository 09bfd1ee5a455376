// The form for buying power by hand.
import ../desk
import ../model/clock
import ../model/purchases { Hour, Lot, block_kilowatts, line_blocks }
import ./power { Totals }
import ./sheet { Sheet }
import ./words

pub view PowerSheet(on.close) {
  <Sheet class="buy dark" aria-labelledby="buy-title" on.close={on.close()}>
    view heading() {
      <h2 id="buy-title">"Buy power"</h2>
    }
    <p class="muted">
      "The neighbor sells blocks of 5 MW, over a line that carries 40 MW in all. Firm power is paid for in full, needed or not."
    </p>
    <Totals/>
    <h3>"Rush, at {words.dollars(purchases.rush_price)} a MWh"</h3>
    if desk.is_over {
      <p class="muted">"The day is over, so nothing more can be bought."</p>
    } else {
      <Rush lot={:rush(desk.now)}/>
    }
    <h3>"Order ahead, at {words.dollars(purchases.order_price)} a MWh"</h3>
    <div class="orders">
      for hour in purchases.first_hour..=purchases.last_hour { <Order hour={hour}/> }
    </div>
  </Sheet>
}

view Rush(lot: Lot) {
  var refusal = ""

  live blocks = desk.bought.blocks(lot)
  live now = lot.start()

  fn add_blocks(added: Int) {
    @refusal = ""
    if @blocks + added < 0 {
      @refusal = words.power_refusal(:rush_is_firm)
      return
    }

    desk.buy_by_hand(lot, @blocks + added) catch why { @refusal = words.power_refusal(why) }
  }

  // The buttons come first, so that they stay put as the words change.
  <div class="row">
    <button on.click={add_blocks(1)}>"Rush {words.power(block_kilowatts)}"</button>
    <button on.click={add_blocks(-1)}>"Take back {words.power(block_kilowatts)}"</button>
  </div>
  <p class="flowing" role="status">
    "Until {clock.time_text(lot.end())} the line carries {words.power(desk.bought.flow(@now))}, "
    "of which {words.power(desk.bought.rushed(@now))} is rushed and {words.blocks(@blocks)} can be taken back. "
    "Supply is {words.power(desk.supplies[@now])}, which leaves the coming ten minutes {words.margin(spare(@now))}."
  </p>
  if not @refusal.is_empty() { <p class="alert danger" role="alert">{@refusal}</p> }
}

fn spare(step: Int) -> Int { desk.supplies[step] - desk.demand[step] }

view Order(hour: Hour) {
  live lot = Lot.order(hour)
  live blocks: Int = desk.bought.blocks(@lot)
  live is_open = @lot.is_open(desk.now)
  live deadline = clock.time_text(@lot.deadline())
  live tightest = List.filled_by(clock.steps_per_hour, i => spare(@lot.start() + i)).min()
    else panic("an hour has no steps")

  // Nothing is rushed in an hour that's still open, so the line has room for each of the choices.
  fn choose(chosen: Int) {
    desk.buy_by_hand(@lot, chosen, field: :order(@lot)) catch _ {
      panic("an open hour couldn't be ordered")
    }
  }

  <div id="order-{hour}" class="order">
    <label>
      {words.lot(@lot)}
      <select
        aria-describedby="order-{hour}-terms"
        disabled={not @is_open}
        value={@blocks}
        on.change={choose(value)}
        on.blur={desk.leave_field()}
      >
        for choice in 0..=line_blocks { <option value="{choice}">{words.blocks(choice)}</option> }
      </select>
    </label>
    <div id="order-{hour}-terms">
      if @is_open {
        <small>"Open until {@deadline}"</small>
        <small class={words.margin_tone(@tightest)}>{words.margin(@tightest)}</small>
        if @blocks == line_blocks { <small>"The line is full"</small> }
      } else {
        <small>"Closed at {@deadline}"</small>
        if @blocks > 0 { <small class="firm">"Firm"</small> }
      }
    </div>
  </div>
}
