// The energy saved so far, with the rebound taken off.
import ../desk
import ../model/savings { Savings }
import ./words

pub view Ledger() {
  live saved = Savings.of_town(desk.alone_course[..desk.now], desk.course[..desk.now]).in_tenths()

  <section class="panel ledger" aria-labelledby="ledger-title">
    <h2 id="ledger-title" class="eyebrow">
      if desk.is_over { "Energy saved today" } else { "Energy saved so far" }
    </h2>
    if @saved.eased == 0 {
      <p>"No home has eased its cooling, so there's nothing saved and no rebound."</p>
    } else {
      <div class="bar" aria-hidden="true">
        <i class="paid" style.flex-grow="{@saved.rebound}"></i>
        <i class="owed" style.flex-grow="{@saved.owed}"></i>
        <i class="net" style.flex-grow="{max(@saved.net, 0)}"></i>
      </div>
      <dl>
        <dt>"Eased"</dt><dd>{words.energy(@saved.eased)}</dd>
        <dt><i class="paid"></i>"Rebound drawn"</dt><dd>{words.energy(-@saved.rebound)}</dd>
        <dt><i class="owed"></i>"Rebound to come"</dt><dd>{words.energy(-@saved.owed)}</dd>
        <dt class="total"><i class="net"></i>"Saved after rebound"</dt>
        <dd class="total">{words.energy(@saved.net)}</dd>
      </dl>
    }
  </section>
}
