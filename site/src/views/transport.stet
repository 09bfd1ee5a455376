// The clock, and the buttons that move it.
import icons { Icon }
import ../desk
import ../model/clock

pub view Transport() {
  <div class="transport">
    <p class="time" role="timer">{clock.time_text(desk.now)}</p>
    <div class="buttons">
      <button class="play" disabled={desk.is_over} on.click={desk.play_or_pause()}>
        if desk.is_playing {
          <Icon name={icons.pause}/>"Pause"
        } else {
          <Icon name={icons.play}/>"Play"
        }
      </button>
      <button disabled={desk.is_over} on.click={desk.skip_ahead(1)}>"+10 min"</button>
      <button disabled={desk.is_over} on.click={desk.skip_ahead(clock.steps_per_hour)}>
        "+1 hour"
      </button>
    </div>
  </div>
}
