// What's been bought today.
import ../desk
import ../model/savings
import ./words

pub view Power(on.open) {
  <section class="panel power" aria-labelledby="power-title" tabindex="-1">
    <header>
      <h2 id="power-title" class="eyebrow">"Bought power"</h2>
      <button class="small" on.click={on.open()}>"Order or rush"</button>
    </header>
    <Totals/>
  </section>
}

pub view Totals() {
  <dl class="totals">
    <div><dt>"Whole day"</dt><dd>{words.energy(savings.tenths(desk.bought.energy()))}</dd></div>
    <div><dt>"Bill"</dt><dd>{words.dollars(desk.bought.bill())}</dd></div>
    <div><dt>"Firm"</dt><dd>{words.dollars(desk.bought.firm_part(desk.now).bill())}</dd></div>
  </dl>
}
