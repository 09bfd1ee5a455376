// What's been bought today, and the desk's advice on it.
import ../desk
import ../model/buyer { Advice }
import ../model/savings
import ./words

pub view Power(on.open) {
  <section class="panel power" aria-labelledby="power-title" tabindex="-1">
    <header>
      <h2 id="power-title" class="eyebrow">"Bought power"</h2>
      <button class="small" on.click={on.open()}>"Order or rush"</button>
    </header>
    <Totals/>
    <label class="switch">
      <input
        type="checkbox"
        role="switch"
        checked={desk.is_desk_buying}
        on.change={desk.set_desk_buying(checked)}
      />
      "Let the desk buy power"
    </label>
    if desk.buying_advice is some(advice) {
      // It's put away while the day plays, when it could change between a look and a click.
      if desk.is_playing {
        <button on.click={desk.pause()}>"Pause for advice on buying"</button>
      } else {
        <Listing advice={advice}/>
      }
    }
  </section>
}

view Listing(advice: Advice) {
  <div class="buying-advice">
    <h3 class="eyebrow">"The desk's advice"</h3>
    <ul>
      for i, difference in advice.differences key i {
        <li>
          <b class={if difference.lot is :rush(_) { "rushed" } else { "ordered" }}>
            {words.lot(difference.lot)}
          </b>
          <span>
            <span class="muted">"{words.blocks(difference.from)} to"</span>
            " {words.blocks(difference.to)}"
          </span>
        </li>
      }
    </ul>
    <p>"The day's bill would be " <b>{words.dollars(advice.purchases.bill())}</b> "."</p>
    <button on.click={desk.take_buying_advice()}>"Take the advice"</button>
  </div>
}

pub view Totals() {
  <dl class="totals">
    <div><dt>"Whole day"</dt><dd>{words.energy(savings.tenths(desk.bought.energy()))}</dd></div>
    <div><dt>"Bill"</dt><dd>{words.dollars(desk.bought.bill())}</dd></div>
    <div><dt>"Firm"</dt><dd>{words.dollars(desk.bought.firm_part(desk.now).bill())}</dd></div>
  </dl>
}
