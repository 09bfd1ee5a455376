import icons { Icon }
import page
import widgets/menus
import widgets/shortcuts
import widgets/toasts
import ./desk
import ./dragging
import ./model/clock
import ./model/weather { Scenario }
import ./views/chart { Chart }
import ./views/figures { Figures }
import ./views/help { Action, Help }
import ./views/lanes { Lanes }
import ./views/ledger { Ledger }
import ./views/details { Details }
import ./views/plans { Plans }
import ./views/power { Power }
import ./views/power_lane { PowerLane }
import ./views/power_sheet { PowerSheet }
import ./views/report { Report }
import ./views/scene { Scene }
import ./views/trouble { Trouble }
import ./views/undo

var shows_help = false
var shows_power_sheet = false

// Words that follow a drag can wrap differently, which would move the lanes under the pointer. So
// these parts keep the heights that they had when it went down.
data Heights { whole: F64 = 0.0, plans: F64 = 0.0, timeline: F64 = 0.0 }

var heights = Heights {}

fn keep_heights() {
  @heights = Heights {
    whole: height_of("html"),
    plans: height_of("aside > :first-child"),
    timeline: height_of(".timeline"),
  }
}

fn height_of(selector: Str) -> F64 { (page.rect(selector) else panic("a part is missing")).height }

// The clock waits, so that an hour doesn't close while it's being ordered.
fn open_power_sheet() {
  desk.pause()
  @shows_power_sheet = true
}

fn run(command: Action) {
  match command {
    :play => desk.play_or_pause()
    :step => desk.skip_ahead(1)
    :hour => desk.skip_ahead(clock.steps_per_hour)
    :undo => undo.undo_and_tell()
    :help => {
      desk.pause()
      @shows_help = true
    }
  }
}

view Page() {
  var listener = shortcuts.Listener()

  <div
    class="desk dark"
    class.dragging={desk.draft is not none}
    style.--page-height="{@heights.whole}px"
    style.--plans-height="{@heights.plans}px"
    style.--timeline-height="{@heights.timeline}px"
    on.keydown={
      command = @listener.press(event, help.commands) else return

      // There's no redo, so a key that's held a little too long mustn't undo a second change.
      if not (command == :undo and event.repeat) { run(command) }
    }
    on.keydown.escape={dragging.end()}
  >
    <Masthead/>
    <main>
      <Scene/>
      <section class="panel board" aria-label="The day's demand">
        <div class="timeline">
          <Figures/>
          <Chart/>
          <Lanes on.grab={keep_heights()}/>
          <PowerLane on.open={open_power_sheet()}/>
        </div>
      </section>
      <aside>
        if desk.rest_of_day is some(rest) { <Plans rest={rest}/> }
        if desk.reckoning is some(final) { <Report final={final}/> }
        <Trouble/>
        <Power on.open={open_power_sheet()}/>
        <Ledger/>
      </aside>
      <section class="panel details"><Details/></section>
    </main>
    if @shows_help { <Help on.close={@shows_help = false}/> }
    if @shows_power_sheet { <PowerSheet on.close={@shows_power_sheet = false}/> }
    <toasts.ToastList/>
  </div>
}

view Masthead() {
  <header>
    <hgroup>
      <h1>"Heat Wave Peak Desk"</h1>
      <p>"Caliche Valley Power & Light, Texas"</p>
    </hgroup>
    <DayList/>
    <button on.click={desk.start_day(desk.scenario)}>"Start over"</button>
    <button on.click={run(:help)}>"Help"</button>
  </header>
}

// Picking a day throws away the one in progress. A plain <select> would do that on an arrow key or
// a letter, and M is both a shortcut and Monday.
view DayList() {
  fn pick(choice: Scenario) {
    if choice != desk.scenario { desk.start_day(choice) }
  }

  <menus.Menu class="days" popup_class="dark" popup_label="Day">
    view label() {
      <span>{desk.scenario.label}</span><Icon name={icons.chevron_down}/>
    }
    for choice in Scenario.all {
      <menus.RadioItem checked={choice == desk.scenario} on.click={pick(choice)}>
        {choice.label}
      </menus.RadioItem>
    }
  </menus.Menu>
}
