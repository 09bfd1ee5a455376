// The page's state: the day, its clock, and what follows from them.
import ./model/clock { Step }
import ./model/day { Day }
import ./model/outcome { Outcome }
import ./model/outlook
import ./model/weather { Scenario }

// How long ten minutes take while the day plays.
const step_time = 500ms

pub var today = Day(:scorcher)
pub var is_playing = false

pub live scenario = @today.scenario
pub live now = @today.now
pub live is_over = @today.is_over()
pub live supplies = @today.supplies()
pub live morning = outlook.morning_forecast(@scenario.forecast_high)

// These cover the whole day: what was read until now, and then what's forecast.
pub live course = @today.course(@today.schedules)
pub live demand = @course.map(point => point.demand)
pub live whole_day = Outcome.of(@demand, @supplies)

pub fn start_day(chosen: Scenario) {
  @today = Day(chosen)
  @is_playing = false
}

pub fn play_or_pause() { @is_playing = not @is_playing and not @is_over }

pub fn skip_ahead(steps: Step) {
  for _ in 0..steps { tick() }
}

fn tick() {
  @today.advance()
  if @is_over { @is_playing = false }
}

task play {
  run while @is_playing

  loop {
    await sleep(step_time)
    tick()
  }
}
