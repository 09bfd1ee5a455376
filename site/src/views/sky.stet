// The sky and the skyline behind the town. It's only a picture of figures that are given elsewhere.
import math { pi }
import ../desk
import ../model/clock { Step }
import ../model/supply { Generator }

data Color { red: F64, green: F64, blue: F64 }

fn rgb(red: F64, green: F64, blue: F64) -> Color { Color { red, green, blue } }

fn Color.toward(self, other: Color, share: F64) -> Color {
  rgb(
    @red + (other.red - @red) * share,
    @green + (other.green - @green) * share,
    @blue + (other.blue - @blue) * share,
  )
}

// The colors overhead and on the horizon, at an hour of the day.
data Light { hour: F64, top: Color, horizon: Color }

const lights: List<Light> = [
  Light { hour: 9.0, top: rgb(30, 84, 150), horizon: rgb(150, 196, 226) },
  Light { hour: 13.0, top: rgb(30, 92, 160), horizon: rgb(244, 214, 160) },
  Light { hour: 17.0, top: rgb(58, 84, 142), horizon: rgb(255, 176, 88) },
  Light { hour: 19.7, top: rgb(62, 48, 108), horizon: rgb(255, 112, 66) },
  Light { hour: 21.2, top: rgb(12, 16, 44), horizon: rgb(58, 42, 92) },
  Light { hour: 24.0, top: rgb(6, 9, 26), horizon: rgb(24, 30, 64) },
]

fn light_at(hour: F64, rain: F64) -> Light {
  next = max(lights.partition_point(light => light.hour < hour), 1)
  (from, to) = (lights[next - 1], lights[next])
  share = (hour - from.hour) / (to.hour - from.hour)
  Light {
    hour,
    top: from.top.toward(to.top, share).toward(rgb(22, 27, 38), rain * 0.9),
    horizon: from.horizon.toward(to.horizon, share).toward(rgb(70, 82, 98), rain * 0.9),
  }
}

pub view Sky(step: Step) {
  live hour = clock.hour_of(step)
  live rain = desk.today.weather_at(step).rain
  live light = light_at(@hour, @rain)

  <div
    class="sky"
    aria-hidden="true"
    style.background-color="rgb({@light.top.red} {@light.top.green} {@light.top.blue})"
    style.color="rgb({@light.horizon.red} {@light.horizon.green} {@light.horizon.blue})"
  >
    <div class="stars" style.opacity="{((@hour - 20.4) * (1.0 - @rain)).clamp(0.0, 1.0)}"></div>
    <div
      class="sun"
      style.left="{24.0 + (@hour - 9.0) * 5.4}%"
      style.top="{122.0 - 100.0 * (pi * (@hour - 7.0) / 13.6).sin()}%"
      style.opacity="{min(1.0 - @rain, 21.0 - @hour)}"
    ></div>
    <Skyline/>
    if @rain > 0.0 {
      <div class="rain" class.thunder={@rain > 0.6} style.opacity="{@rain}"></div>
    }
  </div>
}

view Skyline() {
  <svg viewBox="0 0 1250 70" preserveAspectRatio="xMidYMax slice">
    <path
      class="mesas"
      d="M0 70V52l90-3 24-15h110l20 14 150 7 130-5 18-17h64l8 7h46l22 15 190 2 110-8 22-21h96l26 20 124 5v17z"
    />
    <g class="near">
      <path d="M452 70l5-28h2l-3 28zM478 70l-5-28h-2l3 28zM464 70V42h2v28zM453 42V29l12-7 12 7v13z"/>
      <path d="M735 70l9-22 9 22h-3l-6-15-6 15z"/>
      <path class="pump" d="M724 47l36 1v-4q7 5 3 13l-3-6-36-1z"/>
    </g>
    for i, unit in Generator.all key i {
      <Plant x={880 + 62 * i} stacks={i + 1} is_lost={desk.today.lost.has(unit)}/>
    }
  </svg>
}

view Plant(x: Int, stacks: Int, is_lost: Bool) {
  <g class="plant" class.lost={is_lost} transform="translate({x} 0)">
    for stack in 0..stacks {
      if not is_lost {
        <circle class="steam" cx={9 + 11 * stack} cy="28" r="4"/>
        <circle class="steam late" cx={9 + 11 * stack} cy="28" r="4"/>
      }
      <path class="near" d="M{5 + 11 * stack} 56l2-24h4l2 24z"/>
    }
    <rect class="near" y="54" width={20 + 11 * stacks} height="16"/>
    <rect class="lamp" x="5" y="59" width={10 + 11 * stacks} height="2.5"/>
  </g>
}

test "every step of the day has a light" (step: Step) {
  expect 0.0 <= light_at(clock.hour_of(step), 0.0).horizon.red <= 255.0
}
