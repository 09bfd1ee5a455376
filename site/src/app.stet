import icons { Icon }
import widgets/menus
import widgets/shortcuts
import widgets/toasts
import ./desk
import ./model/clock
import ./model/weather { Scenario }
import ./views/advice { Advice }
import ./views/chart { Chart }
import ./views/figures { Figures }
import ./views/help { Action, Help }
import ./views/lanes { Lanes }
import ./views/ledger { Ledger }
import ./views/details { Details }
import ./views/power { Power }
import ./views/power_lane { PowerLane }
import ./views/power_sheet { PowerSheet }
import ./views/report { Report }
import ./views/scene { Scene }
import ./views/trouble { Trouble }
import ./views/undo

var shows_help = false
var shows_power_sheet = false

// The clock waits, so that an hour doesn't close while it's being ordered.
fn open_power_sheet() {
  desk.pause()
  @shows_power_sheet = true
}

fn run(command: Action) {
  match command {
    :play => desk.play_or_pause()
    :step => desk.skip_ahead(1)
    :hour => desk.skip_ahead(clock.steps_per_hour)
    :undo => undo.undo_and_tell()
    :help => {
      desk.pause()
      @shows_help = true
    }
  }
}

view Page() {
  var listener = shortcuts.Listener()

  <div
    class="desk dark"
    on.keydown={
      command = @listener.press(event, help.commands) else return

      // There's no redo, so a key that's held a little too long mustn't undo a second change.
      if not (command == :undo and event.repeat) { run(command) }
    }
    on.keydown.escape={desk.abandon_drag()}
  >
    <Masthead/>
    <main>
      <Scene/>
      <section class="panel board" aria-label="The day's demand">
        <Figures/>
        <Chart/>
        <Lanes/>
        <PowerLane on.open={open_power_sheet()}/>
      </section>
      <aside>
        if desk.rest_of_day is some(rest) { <Advice rest={rest}/> }
        if desk.reckoning is some(final) { <Report final={final}/> }
        <Trouble/>
        <Power on.open={open_power_sheet()}/>
        <Ledger/>
      </aside>
      <section class="panel details"><Details/></section>
    </main>
    if @shows_help { <Help on.close={@shows_help = false}/> }
    if @shows_power_sheet { <PowerSheet on.close={@shows_power_sheet = false}/> }
    <toasts.ToastList/>
  </div>
}

view Masthead() {
  <header>
    <hgroup>
      <h1>"Heat Wave Peak Desk"</h1>
      <p>"Caliche Valley Power & Light, Texas"</p>
    </hgroup>
    <DayList/>
    <button on.click={desk.start_day(desk.scenario)}>"Start over"</button>
    <button on.click={run(:help)}>"Help"</button>
  </header>
}

// Picking a day throws away the one in progress. A plain <select> would do that on an arrow key or
// a letter, and M is both a shortcut and Monday.
view DayList() {
  fn pick(choice: Scenario) {
    if choice != desk.scenario { desk.start_day(choice) }
  }

  <menus.Menu class="days" popup_class="dark" popup_label="Day">
    view label() {
      <span>{desk.scenario.label}</span><Icon name={icons.chevron_down}/>
    }
    for choice in Scenario.all {
      <menus.RadioItem checked={choice == desk.scenario} on.click={pick(choice)}>
        {choice.label}
      </menus.RadioItem>
    }
  </menus.Menu>
}
