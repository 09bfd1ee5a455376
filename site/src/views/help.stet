// The keyboard's shortcuts, and the dialog that explains the desk.
import widgets/dialog
import widgets/shortcuts

pub type Action = play | step | hour | undo | help

pub const commands: List<shortcuts.Command<Action>> = [
  shortcuts.Command { id: Action.play, label: "Play or pause", keys: "p" },
  shortcuts.Command { id: Action.step, label: "Go on ten minutes", keys: "m" },
  shortcuts.Command { id: Action.hour, label: "Go on an hour", keys: "h" },
  shortcuts.Command { id: Action.undo, label: "Undo the last change", keys: "u" },
  shortcuts.Command { id: Action.help, label: "Show this help", keys: "?" },
]

pub view Help(on.close) {
  <dialog.Dialog class="help dark" aria-labelledby="help-title" on.close={on.close()}>
    <header>
      <h2 id="help-title">"How the desk works"</h2>
      <button on.click={on.close()}>"Done"</button>
    </header>
    <p>
      "You forecast demand for a small Texas utility, and have to keep it under the supply until midnight. "
      "A called group holds its air conditioners to a quarter of their power. The houses warm up, and when "
      "they're released they run flat out to catch up. That's the rebound. Release everyone together, and "
      "it makes a worse peak than the one you were avoiding."
    </p>
    <h3>"The houses"</h3>
    <p>
      "Each one stands for hundreds, and fills with red as it nears its comfort limit. Its roof shows whether it's "
      <b class="easing">"easing"</b> ", has reached its limit and " <b class="resumed">"resumed"</b>
      " cooling, or is in its " <b class="rebounding">"rebound"</b>
      ". Point at the chart to see them at any time of day."
    </p>
    <h3>"Buying power"</h3>
    <p>
      "When the volunteers aren't enough, a neighbor sells blocks of 5 MW, over a line that carries 40 MW in all. "
      "Press Order or rush to buy them."
    </p>
    <ul>
      <li>
        <b>"Order ahead"</b>
        " at $600 a MWh, for any hour that starts from 2 PM to 11 PM. You can change it for free until half an hour before it starts."
      </li>
      <li>
        <b>"Rush"</b>
        " at $3,000 a MWh, from now to the end of the hour. You can take it back until the clock moves."
      </li>
      <li>
        "After that it's " <b>"firm,"</b>
        " and is paid for in full, needed or not. Firm power is solid in its lane, and the rest is hollow."
      </li>
    </ul>
    <p>
      "The desk plans its calls as if nothing were bought. Then it advises the fewest blocks that leave 5 MW spare "
      "with the calls that are scheduled. Take that advice, or let the desk buy power until you next buy by hand. "
      "Bought power adds to your supply, but it isn't a saving, and doesn't excuse a second peak."
    </p>
    <h3>"Undo"</h3>
    <p>
      "Each press undoes your latest change to calls or purchases, and there's no redo. Time that has passed and firm "
      "power stay as they are, so a late Undo puts back the rest, and says what's left. A call that's under way "
      "gets its old release back if it can, and otherwise stays whole. Release now, in its group's form, ends it. "
      "Letting the desk replan forgets your changes to calls, and letting it buy forgets those to purchases."
    </p>
    <h3>"Missing readings"</h3>
    <p>
      "A silent district is taken to move with those that reported. While the thermostats and the weather forecast "
      "suggest a rise, it isn't lowered just because another meter comes back under its estimate. "
      "Demand can still drop falsely when:"
    </p>
    <ul>
      <li>"A real reading replaces its own estimate, which was too high."</li>
      <li>"A meter that reported both times fell, though the rest of the town didn't."</li>
      <li>"The ten minutes before had no readings at all."</li>
      <li>"The thermostats and the weather forecast miss a rise."</li>
    </ul>
    <h3>"What the desk never does"</h3>
    <ul>
      <li>"Call a group beyond its agreed hours or its number of calls."</li>
      <li>"Hold back a home that has reached its comfort limit."</li>
      <li>"Report a saving without taking off the rebound, even the part still to come."</li>
      <li>"Take a silent meter for a fall in demand. Its reading is estimated, and labeled."</li>
    </ul>
    <h3>"Keys"</h3>
    <shortcuts.Sheet commands={commands}/>
  </dialog.Dialog>
}
